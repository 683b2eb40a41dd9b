// The grower's list of bays.
import calls { Edit, Seen }
import extra/text_order
import server/backend { Tx, User }
import ./names { Holder }
import ./records { Bay }
import ./roles { Role }
import ./state { check_grower, State }

pub type BayName = records.BayName

pub data ListedBay { key id: Text, name: BayName, is_retired: Bool }

pub fn ListedBay.new(id: Str, bay: Bay) -> ListedBay {
  ListedBay { id, name: bay.name, is_retired: bay.is_retired }
}

pub spec fn ListedBay.is_saved_in(self, db: State) -> Bool {
  db.saved_bay(@id) is some(saved) and saved.name == @name and saved.is_retired == @is_retired
}

pub fn in_use(user: User, db: State) -> List<ListedBay> {
  claim every bay in result {
    db.saved_bay(bay.id) is some(saved)
      and saved.name == bay.name
      and not saved.is_retired
      and not bay.is_retired
  }

  claim every (id, saved) in db.saved_bays() {
    saved.is_retired or any bay in result { bay.id == id }
  }

  claim result.all_distinct(bay => bay.id)

  by_name(user, db).filter(bay => not bay.is_retired)
}

// Every bay, in the order of their names, where Bay 9 comes before Bay 10.
fn by_name(user: User, db: State) -> List<ListedBay> {
  claim is_permutation(result, db.saved_bays().map(((id, bay)) => ListedBay(id, bay)))

  var bays = db.all_bays(user).map(((id, bay)) => ListedBay(id, bay))
  spec unsorted = bays
  text_order.sort_by(edit bays, bay => bay.name)
  prove is_permutation(bays, unsorted)
  bays
}

export query list(user: User, db: State) -> List<ListedBay> { by_name(user, db) }

export mutation add(user: User, edit db: State, edit tx: Tx, name: BayName) -> Text {
  claim if succeeds {
    (old db).saved_bay(result) is none
      and db.saved_bay(result) is some(added)
      and not added.is_retired
      and added.crop_began is none
      and db.has_set_bay(old db, result, added)
  }

  check_grower(tx, :list_bays)
  id = tx.new_id()
  db.add_bay(id, Bay { name: names.accept(:bay, name, none, other_holder(user, db, id, name)) })
  id
}

export mutation rename(
  user: User,
  edit db: State,
  edit tx: Tx,
  id: Text,
  name: Edit<BayName>,
) -> BayName {
  claim if succeeds {
    (old db).saved_bay(id) is some(was)
      and name.over(was.name) returns _
      and db.has_set_bay(old db, id, Bay { ..was, name: result })
  }

  check_grower(tx, :list_bays)
  var bay = db.bay(user, id)
  typed = name.over(bay.name)
  bay.name = names.accept(:bay, typed, bay.name, other_holder(user, db, id, typed))
  db.put_bay(id, bay)
  bay.name
}

export mutation set_retired(
  user: User,
  edit db: State,
  edit tx: Tx,
  seen: Seen<ListedBay>,
  is_retired: Bool,
) {
  claim succeeds == (tx.role >= Role.grower.rank() and seen.value.is_saved_in(old db))
  claim if succeeds {
    (old db).saved_bay(seen.value.id) is some(was)
      and db.has_set_bay(old db, seen.value.id, Bay { ..was, is_retired })
  }

  check_grower(tx, :list_bays)
  id = seen.value.id
  bay = db.bay(user, id)
  seen.check_unchanged(ListedBay(id, bay))
  db.put_bay(id, Bay { ..bay, is_retired })
}

// A bay that has this name, apart from the one with this id.
fn other_holder(user: User, db: State, id: Str, name: Str) -> Holder? {
  (_, bay) = try db.bays_named(user, name).first_where(((other_id, _)) => other_id != id)
  Holder { name: bay.name, is_retired: bay.is_retired }
}
