// The grower's record of the predators that have been released.
import calls { Seen }
import fields
import time { Date }
import server/backend { Tx, User }
import ../share/lists { Lists }
import ../share/reports { Note }
import ./account
import ./entries
import ./insects
import ./records { Release }
import ./roles { Role }
import ./state { check_grower, State }

pub type Predators = records.Predators

pub data NewRelease { day: Date, predator_id: Int, predators: Predators, note: Note = "" }

// The bay that a release is for, with the id of the last one that was recorded there. The page
// passes back the one that it saw, so the same release isn't recorded from two screens.
pub data Target { bay_id: Text, last_release_id: Text? }

pub fn target(user: User, db: State, bay_id: Str) -> Target {
  Target { bay_id, last_release_id: db.releases_in(user, bay_id).last()?.0 }
}

pub data ListedRelease {
  key id: Text,
  day: Date,
  bay_id: Text,
  bay: Text,
  predator: Text,
  predators: Int,
  note: Text,
  author: Text,
}

pub ListedRelease is fields.Fields

// The releases in one bay, or else in all of them, latest first.
export query list(user: User, db: State, bay_id: Text?) -> List<ListedRelease> {
  rows = if bay_id is some(id) { db.releases_in(user, id) } else { db.all_releases(user) }
  lists = db.lists(user)
  listed = rows.map(((id, release)) => ListedRelease {
    id,
    day: release.day,
    bay_id: release.bay_id,
    bay: db.bay(user, release.bay_id).name,
    predator: lists.predators[release.predator_id].name,
    predators: release.predators,
    note: release.note,
    author: account.name_of(db, release.author_id),
  })

  listed.sorted_by(release => release.day).reversed()
}

// A release is a fact, so it's accepted whether or not it was recommended.
export mutation record(
  user: User,
  edit db: State,
  edit tx: Tx,
  seen: Seen<Target>,
  details: NewRelease,
) {
  spec asked = Release {
    bay_id: seen.value.bay_id,
    day: details.day,
    predator_id: details.predator_id,
    predators: details.predators,
    note: details.note,
    author_id: old tx.user_id,
  }

  claim succeeds
    == (tx.role >= Role.grower.rank()
      and entries.is_open(old db, asked.bay_id, asked.day, (old db).today(tx.now))
      and (old db).saved_lists().has_predator_in_use(asked.predator_id)
      and seen.value.last_release_id == (old db).saved_releases(asked.bay_id).last()?.0)
  claim if succeeds {
    any id: Text {
      (old db).saved_release(id) is none and db.has_set_release(old db, id, asked)
    }
  }

  check_grower(tx, :record_releases)
  bay_id = seen.value.bay_id
  entries.check_in_use(user, db, bay_id)
  entries.check_day(details.day, db.today(tx.now))
  check_predator(db.lists(user), details.predator_id)
  seen.check_unchanged(
    target(user, db, bay_id),
    message: "This bay's releases have just changed. Check that this one isn't already recorded.",
  )

  NewRelease { day, predator_id, predators, note } = details
  db.add_release(tx.new_id(), Release {
    bay_id,
    day,
    predator_id,
    predators,
    note,
    author_id: tx.user_id,
  })
}

fn check_predator(lists: Lists, id: Int) {
  predator = insects.predator_in(lists, id)
  if not lists.has_predator_in_use(id) {
    fail calls.invalid("{predator.name} is no longer in use.", field: "predator_id")
  }
}

// A release is never edited, so its id says all that the grower saw. Removing one that has already
// gone does nothing.
export mutation remove(_user: User, edit db: State, edit tx: Tx, id: Text) {
  claim succeeds == (tx.role >= Role.grower.rank())
  claim if succeeds { db.has_set_release(old db, id, none) }

  check_grower(tx, :record_releases)
  db.remove_release(id)
}
