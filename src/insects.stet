// The grower's changes to the lists of pests and predators.
import calls { Edit, Seen }
import server/backend { Staff, Tx, User }
import ../share/limits { Ratio }
import ../share/lists { InsectName, Lists, max_pests_in_use, Pest, Predator }
import ./names { Holder }
import ./roles { Role }
import ./state { check_grower, State }

export query lists(staff: Staff, db: State) -> Lists { db.lists(User.of_staff(staff)) }

// A predator is only ever added along with a pest that it eats.
pub type EatenBy = listed(Int) | new(Predator)

// Returns the new pest's id.
export mutation add_pest(
  user: User,
  edit db: State,
  edit tx: Tx,
  name: InsectName,
  ratio: Ratio,
  eaten_by: EatenBy,
) -> Int {
  spec was = (old db).saved_lists()
  claim if succeeds {
    db.has_set_lists(old db, db.saved_lists())
      and result == was.pests.size
      and db.saved_lists().pests.size == result + 1
      and identical(db.saved_lists().pests[..result], was.pests)
      and db.saved_lists().pests[result]
        is Pest { ratio: saved_ratio, predator_id: saved_id, is_retired: false, .. }
      and saved_ratio == ratio
      and match eaten_by {
        :listed(listed_id) =>
          saved_id == listed_id and identical(db.saved_lists().predators, was.predators)
        :new(predator) => saved_id == was.predators.size
          and db.saved_lists().predators.size == saved_id + 1
          and identical(db.saved_lists().predators[..saved_id], was.predators)
          and db.saved_lists().predators[saved_id].waiting_days == predator.waiting_days
      }
  }

  check_grower(tx, :list_insects)
  var lists = db.lists(user)
  check_room(lists)
  id = lists.pests.size
  pest_name = names.accept_in_list(:pest, pest_holders(lists), id, name)
  var predator_id = lists.predators.size
  match eaten_by {
    :listed(listed_id) => {
      _ = predator_in(lists, listed_id)
      predator_id = listed_id
    }
    :new(predator) => {
      (listed, field) = (predator_holders(lists), "eaten_by.new.name")
      free_name = names.accept_in_list(:predator, listed, predator_id, predator.name, field)
      lists.predators.push(Predator { ..predator, name: free_name })
    }
  }

  lists.pests.push(Pest { name: pest_name, ratio, predator_id })
  db.put_lists(lists)
  id
}

// What can be edited about a pest, which leaves out its predator.
pub data PestDetails { name: InsectName, ratio: Ratio }

export mutation change_pest(
  user: User,
  edit db: State,
  edit tx: Tx,
  id: Int,
  change: Edit<PestDetails>,
) -> PestDetails {
  claim if succeeds {
    (old db).saved_lists().pests.get(id) is some(was)
      and result.ratio == change.over(PestDetails { name: was.name, ratio: was.ratio }).ratio
      and has_set_pest(db, old db, id, Pest { ..was, name: result.name, ratio: result.ratio })
  }

  check_grower(tx, :list_insects)
  var lists = db.lists(user)
  pest = pest_in(lists, id)
  chosen = change.over(PestDetails { name: pest.name, ratio: pest.ratio })
  name = names.accept_in_list(:pest, pest_holders(lists), id, chosen.name)
  lists.pests[id] = Pest { ..pest, name, ratio: chosen.ratio }
  db.put_lists(lists)
  PestDetails { ..chosen, name }
}

export mutation change_predator(
  user: User,
  edit db: State,
  edit tx: Tx,
  id: Int,
  change: Edit<Predator>,
) -> Predator {
  claim if succeeds {
    (old db).saved_lists().predators.get(id) is some(was)
      and result.waiting_days == change.over(was).waiting_days
      and has_set_predator(db, old db, id, result)
  }

  check_grower(tx, :list_insects)
  var lists = db.lists(user)
  chosen = change.over(predator_in(lists, id))
  name = names.accept_in_list(:predator, predator_holders(lists), id, chosen.name)
  predator = Predator { ..chosen, name }
  lists.predators[id] = predator
  db.put_lists(lists)
  predator
}

export mutation set_retired(
  user: User,
  edit db: State,
  edit tx: Tx,
  id: Int,
  seen: Seen<Pest>,
  is_retired: Bool,
) {
  spec in_use = (old db).saved_lists().pests.count(pest => not pest.is_retired)
  claim succeeds
    == (tx.role >= Role.grower.rank()
      and (old db).saved_lists().pests.get(id) == seen.value
      and (is_retired == seen.value.is_retired or if is_retired { in_use > 1 } else { in_use < 8 }))
  claim if succeeds {
    has_set_pest(db, old db, id, Pest { ..seen.value, is_retired })
  }

  check_grower(tx, :list_insects)
  var lists = db.lists(user)
  pest = pest_in(lists, id)
  seen.check_unchanged(pest)
  if pest.is_retired and not is_retired { check_room(lists) }
  if is_retired and not pest.is_retired and count_in_use(lists) == 1 {
    fail calls.invalid("{pest.name} is the only pest in use, so it can't be retired.")
  }

  lists.pests[id] = Pest { ..pest, is_retired }
  db.put_lists(lists)
}

// Whether `after` is `before`, but for one pest.
spec fn has_set_pest(after: State, before: State, id: Int, pest: Pest) -> Bool {
  (lists, was) = (after.saved_lists(), before.saved_lists())
  after.has_set_lists(before, lists)
    and identical(lists.predators, was.predators)
    and lists.pests.size == was.pests.size
    and every i in 0..was.pests.size {
      lists.pests[i] == if i == id { pest } else { was.pests[i] }
    }
}

// The same for one predator.
spec fn has_set_predator(after: State, before: State, id: Int, predator: Predator) -> Bool {
  (lists, was) = (after.saved_lists(), before.saved_lists())
  after.has_set_lists(before, lists)
    and identical(lists.pests, was.pests)
    and lists.predators.size == was.predators.size
    and every i in 0..was.predators.size {
      lists.predators[i] == if i == id { predator } else { was.predators[i] }
    }
}

fn count_in_use(lists: Lists) -> Int { lists.pests.count(pest => not pest.is_retired) }

fn check_room(lists: Lists) {
  if count_in_use(lists) >= max_pests_in_use {
    fail calls.invalid("Only {max_pests_in_use} pests can be in use. Retire one first.")
  }
}

fn pest_in(lists: Lists, id: Int) -> Pest {
  lists.pests.get(id) else fail calls.not_found("There's no such pest.")
}

pub fn predator_in(lists: Lists, id: Int) -> Predator {
  lists.predators.get(id) else fail calls.not_found("There's no such predator.")
}

fn pest_holders(lists: Lists) -> List<Holder> {
  lists.pests.map(pest => Holder { name: pest.name, is_retired: pest.is_retired })
}

fn predator_holders(lists: Lists) -> List<Holder> {
  lists.predators.map(predator => Holder { name: predator.name })
}
