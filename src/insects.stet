// The grower's changes to the lists of pests and predators.
import calls { Edit, Seen }
import server/backend { Staff, Tx, User }
import ../share/limits { Ratio }
import ../share/lists { InsectName, Lists, max_pests_in_use, Pest, Predator }
import ./records { name_key, visible_name }
import ./state { check_grower, State }

export query lists(staff: Staff, db: State) -> Lists { db.lists(User.of_staff(staff)) }

// A predator is only ever added along with a pest that it eats.
pub type EatenBy = listed(Int) | new(Predator)

// Returns the new pest's id.
export mutation add_pest(
  user: User,
  edit db: State,
  edit tx: Tx,
  name: InsectName,
  ratio: Ratio,
  eaten_by: EatenBy,
) -> Int {
  check_grower(tx, :list_insects)
  var lists = db.lists(user)
  check_room(lists)
  id = lists.pests.size
  pest_name = free_pest_name(lists, id, name)
  var predator_id = lists.predators.size
  match eaten_by {
    :listed(listed_id) => {
      _ = predator_in(lists, listed_id)
      predator_id = listed_id
    }
    :new(predator) => {
      free_name = free_predator_name(lists, predator_id, predator.name, field: "eaten_by.new.name")
      lists.predators.push(Predator { ..predator, name: free_name })
    }
  }

  lists.pests.push(Pest { name: pest_name, ratio, predator_id })
  db.put_lists(lists)
  id
}

// What can be edited about a pest, which leaves out its predator.
pub data PestDetails { name: InsectName, ratio: Ratio }

export mutation change_pest(
  user: User,
  edit db: State,
  edit tx: Tx,
  id: Int,
  change: Edit<PestDetails>,
) -> PestDetails {
  check_grower(tx, :list_insects)
  var lists = db.lists(user)
  pest = pest_in(lists, id)
  chosen = change.over(PestDetails { name: pest.name, ratio: pest.ratio })
  name = free_pest_name(lists, id, chosen.name)
  lists.pests[id] = Pest { ..pest, name, ratio: chosen.ratio }
  db.put_lists(lists)
  PestDetails { ..chosen, name }
}

export mutation change_predator(
  user: User,
  edit db: State,
  edit tx: Tx,
  id: Int,
  change: Edit<Predator>,
) -> Predator {
  check_grower(tx, :list_insects)
  var lists = db.lists(user)
  chosen = change.over(predator_in(lists, id))
  predator = Predator { ..chosen, name: free_predator_name(lists, id, chosen.name, field: "name") }
  lists.predators[id] = predator
  db.put_lists(lists)
  predator
}

export mutation set_retired(
  user: User,
  edit db: State,
  edit tx: Tx,
  id: Int,
  seen: Seen<Pest>,
  is_retired: Bool,
) {
  check_grower(tx, :list_insects)
  var lists = db.lists(user)
  pest = pest_in(lists, id)
  seen.check_unchanged(pest)
  if pest.is_retired and not is_retired { check_room(lists) }
  if is_retired and not pest.is_retired and lists.pests_in_use().size == 1 {
    fail calls.invalid("{pest.name} is the only pest in use, so it can't be retired.")
  }

  lists.pests[id] = Pest { ..pest, is_retired }
  db.put_lists(lists)
}

fn check_room(lists: Lists) {
  if lists.pests_in_use().size >= max_pests_in_use {
    fail calls.invalid("Only {max_pests_in_use} pests can be in use. Retire one first.")
  }
}

fn pest_in(lists: Lists, id: Int) -> Pest {
  lists.pests.get(id) else fail calls.not_found("There's no such pest.")
}

pub fn predator_in(lists: Lists, id: Int) -> Predator {
  lists.predators.get(id) else fail calls.not_found("There's no such predator.")
}

// Returns the name without the spaces around it, or fails if another pest has it.
fn free_pest_name(lists: Lists, id: Int, typed: InsectName) -> InsectName {
  name = visible_name(typed) else fail calls.invalid("Give the pest a name.", field: "name")
  for other_id, other in lists.pests {
    if other_id != id and name_key(other.name) == name_key(name) {
      kind = if other.is_retired { "a retired pest" } else { "a pest" }
      fail calls.invalid("There's already {kind} called {other.name}.", field: "name")
    }
  }

  name
}

// The same for a predator.
fn free_predator_name(lists: Lists, id: Int, typed: InsectName, field: Str) -> InsectName {
  name = visible_name(typed) else fail calls.invalid("Give the predator a name.", field)
  for other_id, other in lists.predators {
    if other_id != id and name_key(other.name) == name_key(name) {
      fail calls.invalid("There's already a predator called {other.name}.", field)
    }
  }

  name
}
