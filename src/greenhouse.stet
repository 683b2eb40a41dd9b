// The grower's settings for the whole greenhouse.
import calls { Edit }
import text_search
import tzdata
import server/backend { Staff, Tx, User }
import ./state { check_grower, State }
import ./records

pub type Settings = records.Settings

export query settings(staff: Staff, db: State) -> Settings { db.settings(User.of_staff(staff)) }

// allow(mass-assignment): the grower sets every one of the settings.
export mutation change_settings(
  user: User,
  edit db: State,
  edit tx: Tx,
  change: Edit<Settings>,
) -> Settings {
  claim if succeeds {
    result == change.over((old db).saved_settings()) and db.has_set_settings(old db, result)
  }

  check_grower(tx, :change_settings)
  chosen = change.over(db.settings(user))
  if tzdata.load(chosen.zone) is none {
    fail calls.invalid("Choose a time zone from the list. Try typing a nearby city.", field: "zone")
  }

  db.put_settings(chosen)
  chosen
}

const zones_offered = 12

// The first few time zones that match what has been typed. Their names have _ in place of a space.
export query zones(_: Staff, typed: Text) -> List<Text> {
  var found = tzdata.names().filter(name => text_search.contains(name, typed.replace(" ", "_")))
  found.truncate(zones_offered)
  found
}
