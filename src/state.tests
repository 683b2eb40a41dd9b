// These tests break each rule in `State.rules` on purpose. The mutations never do, so nothing else
// would notice if a rule were weakened or removed.
import ../share/limits { Limits }

// Gus is the grower, and anyone else is a worker.
fn is_allowed(user_id: Str, make_edit: fn(edit State)) -> Bool {
  role: Role = if user_id == "gus" { :grower } else { :worker }
  before = sample_state()
  var after = copy before, tx = saved_state.fake_tx(user_id, Moment.epoch(), role.rank())
  make_edit(edit after)
  saved_state.run_rules(before, after, edit tx)
  tx.broken_rule is none
}

fn sample_state() -> State {
  var sample = State {}
  sample.add_bay("north", Bay { name: "North" })
  sample
}

test "only a grower can set someone else's name" {
  expect is_allowed(each("ann", "gus"), db => db.names.put("ann", "Ann"))
  expect not is_allowed("bo", db => db.names.put("ann", "Ann"))
}

test "only a grower changes the settings" {
  lenient = Settings { limits: Limits { pests_per_predator: 50 } }
  expect is_allowed("gus", db => db.put_settings(lenient))
  expect not is_allowed("ann", db => db.put_settings(lenient))
}

test "the time zone is a real one" {
  expect is_allowed("gus", db => db.put_settings(Settings { zone: "Atlantic/Reykjavik" }))
  expect not is_allowed("gus", db => db.put_settings(Settings { zone: "Atlantis" }))
}

test "only a grower changes a bay, and none is removed" {
  id = each("north", "new")
  expect is_allowed("gus", db => db.put_bay(id, Bay { name: "South" }))
  expect not is_allowed("ann", db => db.put_bay(id, Bay { name: "South" }))
  expect not is_allowed("gus", db => db.bays.remove("north"))
}
