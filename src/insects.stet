// The grower's changes to the lists of pests and predators.
import calls { Edit }
import server/backend { Staff, Tx, User }
import ../share/limits { Ratio }
import ../share/lists { InsectName, Lists, Pest, Predator }
import ./records { name_key, visible_name }
import ./state { check_grower, State }

export query lists(staff: Staff, db: State) -> Lists { db.lists(User.of_staff(staff)) }

// What can be edited about a pest, which leaves out its predator.
pub data PestDetails { name: InsectName, ratio: Ratio }

export mutation change_pest(
  user: User,
  edit db: State,
  edit tx: Tx,
  id: Int,
  change: Edit<PestDetails>,
) -> PestDetails {
  check_grower(tx, :list_insects)
  var lists = db.lists(user)
  pest = pest_in(lists, id)
  chosen = change.over(PestDetails { name: pest.name, ratio: pest.ratio })
  name = free_pest_name(lists, id, chosen.name)
  lists.pests[id] = Pest { ..pest, name, ratio: chosen.ratio }
  db.put_lists(lists)
  PestDetails { ..chosen, name }
}

export mutation change_predator(
  user: User,
  edit db: State,
  edit tx: Tx,
  id: Int,
  change: Edit<Predator>,
) -> Predator {
  check_grower(tx, :list_insects)
  var lists = db.lists(user)
  chosen = change.over(predator_in(lists, id))
  predator = Predator { ..chosen, name: free_predator_name(lists, id, chosen.name, field: "name") }
  lists.predators[id] = predator
  db.put_lists(lists)
  predator
}

fn pest_in(lists: Lists, id: Int) -> Pest {
  lists.pests.get(id) else fail calls.not_found("There's no such pest.")
}

pub fn predator_in(lists: Lists, id: Int) -> Predator {
  lists.predators.get(id) else fail calls.not_found("There's no such predator.")
}

// Returns the name without the spaces around it, or fails if another pest has it.
fn free_pest_name(lists: Lists, id: Int, typed: InsectName) -> InsectName {
  name = visible_name(typed) else fail calls.invalid("Give the pest a name.", field: "name")
  for other_id, other in lists.pests {
    if other_id != id and name_key(other.name) == name_key(name) {
      kind = if other.is_retired { "a retired pest" } else { "a pest" }
      fail calls.invalid("There's already {kind} called {other.name}.", field: "name")
    }
  }

  name
}

// The same for a predator.
fn free_predator_name(lists: Lists, id: Int, typed: InsectName, field: Str) -> InsectName {
  name = visible_name(typed) else fail calls.invalid("Give the predator a name.", field)
  for other_id, other in lists.predators {
    if other_id != id and name_key(other.name) == name_key(name) {
      fail calls.invalid("There's already a predator called {other.name}.", field)
    }
  }

  name
}
