import server/access_test { Customer }
import server/scenarios { anonymous }
import server/two_worlds
import ../share/limits { Limits }
import ../share/lists { Predator }
import ./bays
import ./counts
import ./insects
import ./main { play }
import ./people
import ./progress
import ./releases
import ./helpers/accounts { grower, id_of, invited, seen_as, worker }
import ./helpers/counting { release, report, report_all }
import ./helpers/fixtures { troubled_bay }
import ./helpers/setup { begin_crop, clear_crop, name_first, retire_pest, set_limits }

// The greenhouse's records are shared by all who work there. So this looks for a way in for a
// visitor or someone who has left, and for a worker's way into the grower's jobs. It finds each
// export by itself.
test "each route refuses those who may not use it" with scenarios {
  set_time_limit(5m)
  access_test.run(play, set_up_users, [:shared("/*")])
}

// This plays a scene twice, changing only a secret, and fails if any route then sends an outsider
// something different.
test "only a grower can tell what someone's email address is" with scenarios {
  set_time_limit(5m)
  two_worlds.run(play, worlds => {
    (inviter, bo) = (grower(), worker("bo"))
    _ = worlds.secretly_either(
      owner: inviter,
      outsiders: [bo, anonymous()],
      () => inviter.post_call(Server.people.invite("Ann", "ann@example.com", :worker)),
      () => inviter.post_call(Server.people.invite("Ann", "amy@example.com", :worker)),
    )
  })
}

test "a visitor can't read or report anything" with scenarios {
  play(() => {
    (bay_id, visitor) = (troubled_bay(grower()), anonymous())
    expect visitor.send(Server.progress.overview()) fails e and e.kind is :signed_out
    expect visitor.send(Server.progress.history(bay_id, :quarter)) fails e and e.kind is :signed_out
    expect visitor.send(Server.counts.round()) fails e and e.kind is :signed_out
    expect visitor.send(Server.releases.list(none)) fails e and e.kind is :signed_out
    expect report(visitor, bay_id, "2027-03-01", 10, 0, 9) fails e and e.kind is :signed_out
  })
}

// What a worker may use is listed after `except`, so that a route that's added later is refused
// too.
const only_for_growers = """
  /_calls/* except /_calls/account/* /_calls/reset/* /_calls/session /_calls/sign_out
  /_calls/bays/list /_calls/counts/* /_calls/progress/* /_calls/releases/list
  """

const only_when_signed_in = """
  /_calls/* except /_calls/account/join /_calls/account/sign_in /_calls/reset/* /_calls/session
  /_calls/sign_out
  """

// This is called for each of two workers, on one server.
fn set_up_users(name: Str) -> Customer {
  (boss, member, (leaver, leaver_id)) = (grower(), worker(name), invited("left-{name}"))
  _ = boss.send(Server.people.set_role(leaver_id, seen_as(:worker), :grower))
  _ = boss.send(Server.people.set_disabled(leaver_id, seen_as(:grower), true))
  boss.send(Server.people.invite("Nobody", "no-{name}@example.com", :worker))
  boss.send(Server.people.withdraw(id_of(boss, "no-{name}"), seen_as(:worker)))
  bay_id = boss.send(Server.bays.add("Bay of {name}"))
  report(member, bay_id, "2027-03-01", 10, 20, 1)
  predator = Predator { name: "Second predator of {name}", waiting_days: 7 }
  _ = boss.send(Server.insects.add_pest("Second pest of {name}", 5, :new(predator)))
  report_all(member, bay_id, "2027-03-01", 10, [20, 3], [1, 2])
  release(boss, bay_id, "2027-03-01")
  begin_crop(boss, bay_id, "2027-02-22")
  clear_crop(boss, bay_id)
  name_first(boss, "Pest of {name}", "Predator of {name}")
  retire_pest(boss, boss.send(Server.insects.add_pest("Old pest of {name}", 5, :listed(0))))
  set_limits(boss, Limits { pests_per_predator: 8, min_leaves: 8 })
  Customer {
    people: [copy member],
    staff: [boss],
    staff_only: ["/_calls/people/*"],
    refused: [(member, only_for_growers), (leaver, only_when_signed_in)],
  }
}
