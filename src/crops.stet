// The grower's word on when each bay's current crop began.
import calls { Edit, Seen }
import time { Date }
import server/backend { Tx, User }
import ./entries
import ./records { Bay }
import ./roles { Role }
import ./state { check_grower, State }

// Sets the date or changes it, and returns the Monday that was saved.
export mutation begin(
  user: User,
  edit db: State,
  edit tx: Tx,
  bay_id: Text,
  day: Edit<Date?>,
) -> Date? {
  claim succeeds
    == (tx.role >= Role.grower.rank()
      and (old db).saved_bay(bay_id) is some(was)
      and day.over(was.crop_began) returns some(picked)
      and entries.is_open(old db, bay_id, picked, (old db).today(tx.now)))

  claim if succeeds {
    (old db).saved_bay(bay_id) is some(was)
      and day.over(was.crop_began) is some(picked)
      and result == picked.monday()
      and db.has_set_bay(old db, bay_id, Bay { ..was, crop_began: picked.monday() })
  }

  // `State.rules` needs this.
  claim if succeeds {
    db.saved_bay(bay_id) is some(bay)
      and not bay.is_retired
      and bay.crop_began is some(monday)
      and monday <= db.today(tx.now)
  }

  check_grower(tx, :date_crops)
  entries.check_in_use(user, db, bay_id)
  bay = db.bay(user, bay_id)
  picked = day.over(bay.crop_began) else fail calls.invalid("Choose a day.", field: "day")
  entries.check_day(picked, db.today(tx.now))
  db.put_bay(bay_id, Bay { ..bay, crop_began: picked.monday() })
  picked.monday()
}

// Like a wrong count or release, a wrong date can be taken back even if the bay is retired.
export mutation clear(user: User, edit db: State, edit tx: Tx, bay_id: Text, seen: Seen<Date?>) {
  claim succeeds
    == (tx.role >= Role.grower.rank()
      and (old db).saved_bay(bay_id) is some(was)
      and was.crop_began == seen.value)
  claim if succeeds {
    (old db).saved_bay(bay_id) is some(was)
      and db.has_set_bay(old db, bay_id, Bay { ..was, crop_began: none })
  }

  check_grower(tx, :date_crops)
  bay = db.bay(user, bay_id)
  seen.check_unchanged(bay.crop_began)
  db.put_bay(bay_id, Bay { ..bay, crop_began: none })
}
