// These tests break each rule in rules.stet on purpose. The mutations never do, so nothing else
// would notice if a rule were weakened or removed.
import ../share/lists { Predator }
import ../share/reports { Report }

const yesterday = Date { year: 2027, month: 2, day: 28 }
const today = Date { year: 2027, month: 3, day: 1 }
const tomorrow = Date { year: 2027, month: 3, day: 2 }

// Gus is the grower, and anyone else is a worker.
fn is_allowed(user_id: Str, make_edit: fn(edit State)) -> Bool {
  role: Role = if user_id == "gus" { :grower } else { :worker }
  before = sample_state()
  var after = copy before, tx = saved_state.fake_tx(user_id, today.start_of_day(), role.rank())
  make_edit(edit after)
  saved_state.run_rules(before, after, edit tx)
  tx.broken_rule is none
}

// Two people are called Di, as an earlier build allowed. This can't be in helpers/, since only this
// module can make a State.
pub fn sample_state() -> State {
  var sample = State {}
  for (id, name) in [("di", "Di"), ("other di", "Di"), ("ed", "Ed")] { sample.names.put(id, name) }
  sample.put_lists(Lists {
    pests: [
      Pest { name: "Whitefly", ratio: 10, predator_id: 0 },
      Pest { name: "Mites", ratio: 5, predator_id: 1, is_retired: true },
    ],
    predators: [
      Predator { name: "Macrolophus", waiting_days: 14 },
      Predator { name: "Phytoseiulus", waiting_days: 7 },
      Predator { name: "Encarsia", waiting_days: 7 },
    ],
  })

  sample.add_bay("north", Bay { name: "North" })
  sample.add_bay("old", Bay { name: "Old", is_retired: true })
  sample.add_bay("planted", Bay { name: "Planted", crop_began: yesterday.monday() })
  sample.add_count("anns", count_by("ann"))
  sample.add_release("first", release_by("gus"))
  sample.add_count("old count", count_by("ann", bay_id: "old"))
  sample.add_release("old release", release_by("gus", bay_id: "old"))
  sample
}

fn release_by(author_id: Str, bay_id: Str = "north", day: Date = today) -> Release {
  Release { bay_id, day, predators: 500, note: "", author_id }
}

fn count_by(author_id: Str, bay_id: Str = "north", day: Date = today, pests: Int = 5) -> Count {
  Count { report: Report { bay_id, day, leaves: 10, pests: [pests], predators: [1] }, author_id }
}

// ## Names

test "only a grower can set someone else's name" {
  expect is_allowed(each("ann", "gus"), db => db.names.put("ann", "Ann"))
  expect not is_allowed("bo", db => db.names.put("ann", "Ann"))
}

test "nobody is given a name that another person has" {
  expect is_allowed("ed", db => db.names.put("ed", "ED"))
  expect not is_allowed("gus", db => db.names.put(each("di", "new"), each("Ed", " ed\u{200b}")))
  expect not is_allowed("gus", db => {
    for id in ["new", "newer"] { db.names.put(id, "Flo") }
  })
}

test "people who already share a name keep it, and can carry on" {
  expect is_allowed("di", db => db.names.put("di", each("Di", "Diana")))
  expect is_allowed("di", db => db.add_count("new", count_by("di")))
  expect not is_allowed(each("di", "gus"), db => db.names.put("di", "DI"))
}

test "no bay is given another's name" {
  expect is_allowed("gus", db => db.put_bay("north", Bay { name: "NORTH" }))
  expect not is_allowed("gus", db => db.put_bay(each("north", "new"), Bay { name: "old\u{200b}" }))
}

test "no pest or predator is given another's name" {
  name: Text = each("WHITEFLY", "Macrolophus")
  expect is_allowed("gus", db => { db.chosen.lists.pests[0].name = name })
  expect not is_allowed("gus", db => { db.chosen.lists.pests[0].name = "mites\u{200b}" })
  expect not is_allowed("gus", db => { db.chosen.lists.predators[1].name = " macrolophus" })
}

test "a new name has something to see, and no hidden character" {
  (name, is_fit) = each(("Flo", true), ("Flo\u{2800}", false), ("\u{ad}", false))
  expect is_allowed("gus", db => db.names.put(each("ed", "new"), name)) == is_fit
  expect is_allowed("gus", db => db.put_bay(each("north", "new"), Bay { name })) == is_fit
  expect is_allowed("gus", db => { db.chosen.lists.pests[0].name = name }) == is_fit
  expect is_allowed("gus", db => { db.chosen.lists.predators[0].name = name }) == is_fit
}

// ## Invitations

test "no invitation outlasts its sender's time as a grower" {
  (role, is_disabled, place) = (each(Role.worker, Role.grower), each(false, true), each(0, 1, 2))
  var after = sample_state()
  var tx = saved_state.fake_tx("gus", today.start_of_day(), Role.grower.rank())
  permission = members.allowed_by_app()
  for i in 0..3 {
    sender = members.add_account(edit tx, "{i}@example.com", members.no_password(), database)
    rank = if i == place { role.rank() } else { Role.grower.rank() }
    members.set_role(edit tx, sender.id, rank, permission, database)
    if i == place and is_disabled { members.disable(edit tx, sender.id, permission, database) }
    for name in ["ivy", "jo"] { after.senders.put("{name} {i}", sender.id) }
  }

  saved_state.run_rules(after, after, edit tx)
  expect (tx.broken_rule is none) == (role is :grower and not is_disabled)
}

// ## The settings and the lists of insects

test "only a grower changes the settings" {
  lenient = Settings { min_leaves: 1 }
  expect is_allowed("gus", db => db.put_settings(lenient))
  expect not is_allowed("ann", db => db.put_settings(lenient))
}

test "only a grower changes the lists" {
  expect is_allowed("gus", db => { db.chosen.lists.pests[0].ratio = 50 })
  expect not is_allowed("ann", db => { db.chosen.lists.pests[0].ratio = 50 })
  expect not is_allowed("ann", db => { db.chosen.lists.predators[0].waiting_days = 1 })
}

test "the time zone is a real one" {
  expect is_allowed("gus", db => db.put_settings(Settings { zone: "Atlantic/Reykjavik" }))
  expect not is_allowed("gus", db => db.put_settings(Settings { zone: "Atlantis" }))
}

test "no insect is removed, and a pest keeps its predator" {
  expect is_allowed("gus", db => db.chosen.lists.pests.push(Pest {
    name: "Tuta",
    ratio: 2,
    predator_id: 0,
  }))

  expect not is_allowed("gus", db => { db.chosen.lists.pests[0].predator_id = 1 })
  expect not is_allowed("gus", db => db.chosen.lists.pests.truncate(1))
  expect not is_allowed("gus", db => db.chosen.lists.predators.truncate(2))
}

// ## Bays

test "only a grower changes a bay, and none is removed" {
  id = each("north", "new")
  expect is_allowed("gus", db => db.put_bay(id, Bay { name: "South" }))
  expect not is_allowed("ann", db => db.put_bay(id, Bay { name: "South" }))
  expect not is_allowed("gus", db => db.bays.remove("north"))
}

test "only a grower sets, changes or clears the beginning of a crop" {
  (id, crop_began) = each(("north", some(today)), ("planted", some(today)), ("planted", none))
  bay = Bay { ..sample_state().bays.get(id) else never, crop_began }
  expect is_allowed("gus", db => db.put_bay(id, bay))
  expect not is_allowed("ann", db => db.put_bay(id, bay))
}

test "no crop is begun in the future, or in a retired bay" {
  next_week = Bay { name: "North", crop_began: Date { year: 2027, month: 3, day: 8 } }
  expect not is_allowed("gus", db => db.put_bay("north", next_week))
  retired = Bay { name: "Old", is_retired: true, crop_began: today }
  expect not is_allowed("gus", db => db.put_bay("old", retired))
}

test "retiring a bay loses none of its history" {
  retired = Bay { name: "North", is_retired: true }
  expect is_allowed("gus", db => db.put_bay("north", retired))
  expect not is_allowed("gus", db => {
    db.put_bay("north", retired)
    db.remove_count("anns")
  })

  expect not is_allowed("gus", db => {
    db.put_bay("north", retired)
    db.remove_release("first")
  })
}

// ## Counts

test "only its author reports or corrects a count" {
  (id, other) = (each("anns", "new"), each("bo", "gus"))
  expect is_allowed("ann", db => db.counts.put(id, count_by("ann", pests: 6)))
  expect not is_allowed(other, db => db.counts.put(id, count_by("ann", pests: 6)))
  expect not is_allowed(other, db => db.counts.put("anns", count_by(other)))
  expect not is_allowed("ann", db => db.counts.put("anns", count_by(other)))
}

test "only its author or a grower removes a count" {
  expect is_allowed(each("ann", "gus"), db => db.counts.remove("anns"))
  expect not is_allowed("bo", db => db.counts.remove("anns"))
}

test "a count has pests with their predators, and no new tally of an insect that's out of use" {
  var count = count_by("ann")
  (count.report.pests, count.report.predators) =
    each(([], []), ([5], [none]), ([none], [1]), ([5, 5], [1, 1]), ([5, none, 5], [1]))
  expect not is_allowed("ann", db => db.counts.put(each("anns", "new"), count))
}

test "a count isn't dated in the future, or entered for a bay that isn't in use" {
  id = each("anns", "new")
  expect not is_allowed("ann", db => db.counts.put(id, count_by("ann", day: tomorrow)))
  expect not is_allowed("ann", db => db.counts.put(id, count_by("ann", bay_id: each("old", "?"))))
}

test "a retired bay's counts aren't corrected or moved, but a mistake can be removed" {
  corrected = count_by("ann", bay_id: each("old", "north"), pests: 6)
  expect not is_allowed("ann", db => db.put_count("old count", corrected))
  expect is_allowed("ann", db => db.remove_count("old count"))
  expect is_allowed("gus", db => db.remove_release("old release"))
}

// ## Releases

test "only a grower records a release, in their own name, or removes one" {
  expect is_allowed("gus", db => db.add_release("new", release_by("gus")))
  expect not is_allowed("gus", db => db.add_release("new", release_by("ann")))
  expect not is_allowed("ann", db => db.releases.put(each("first", "new"), release_by("ann")))
  expect not is_allowed("ann", db => db.add_release("new", release_by("gus")))
  expect is_allowed("gus", db => db.remove_release("first"))
  expect not is_allowed("ann", db => db.remove_release("first"))
}

test "a release is never edited, even by the grower who recorded it" {
  first = release_by("gus")
  edited = each(
    Release { ..first, day: yesterday },
    Release { ..first, predators: 501 },
    Release { ..first, note: "Batch 7" },
  )

  expect is_allowed("gus", db => db.releases.put("new", edited))
  expect not is_allowed("gus", db => db.releases.put("first", edited))
}

test "only a predator that's in use is released" {
  predator_id = each(-1, 1, 2, 3)
  expect not is_allowed("gus", db => db.add_release("new", Release {
    ..release_by("gus"),
    predator_id,
  }))
}

test "a release isn't dated in the future, or entered for a bay that isn't in use" {
  expect not is_allowed("gus", db => db.add_release("new", release_by("gus", day: tomorrow)))
  bay_id = each("old", "?")
  expect not is_allowed("gus", db => db.add_release("new", release_by("gus", bay_id)))
}
