// The checks that a count, a release and a new crop share. Each refusal names the field that's at
// fault.
import calls
import time { Date }
import server/backend { User }
import ./state { State }

// A browser's date field makes it easy to type the year 0027, which would bend the bay's path.
const max_days_late = 366

// Whether one of those may be entered for this bay and day. Only claims use this.
pub spec fn is_open(db: State, bay_id: Str, day: Date, today: Date) -> Bool {
  db.saved_bay(bay_id)?.is_retired == false and 0 <= time.days_between(day, today) <= 366
}

pub fn check_day(day: Date, today: Date) {
  if day > today {
    fail calls.invalid("That day hasn't come yet in the greenhouse.", field: "day")
  }

  if time.days_between(day, today) > max_days_late {
    fail calls.invalid("That's more than a year ago. Check the date.", field: "day")
  }
}

pub fn check_in_use(user: User, db: State, bay_id: Str) {
  bay = db.bay(user, bay_id)
  if bay.is_retired {
    fail calls.invalid("{bay.name} has been retired, so nothing more can be entered for it.")
  }
}
