// Every scene starts on Monday, March 1, 2027, just after 09:00 UTC.
import tasks
import server/scenarios { TestClient, kill, start, wait }
import ../share/pooling { day }
import ./account { grower, joined }
import ./bays { retire }
import ./greenhouse { choose, Settings }
import ./main { play }

with scenarios

pub fn report(who: TestClient, bay_id: Str, on: Str, leaves: Int, pests: Int, predators: Int) {
  who.send(Server.counts.add(Report { bay_id, day: day(on), leaves, pests, predators }))
}

// What the first bay has for this week, as its leaves, pests and predators.
fn pooled(client: TestClient) -> (Int, Int, Int)? {
  week = copy (try client.send(Server.counts.round()).stops[0].week)
  (week.leaves, week.pests, week.predators)
}

test "a week's counts of a bay are pooled, without other weeks' or other bays'" {
  play(() => {
    (boss, ann, bo) = (grower(), joined("ann"), joined("bo"))
    (north, south) = (boss.send(Server.bays.add("North")), boss.send(Server.bays.add("South")))
    report(ann, north, "2027-02-28", 7, 700, 7)
    expect pooled(ann) is none

    report(bo, north, "2027-03-01", 90, 90, 20)
    report(ann, north, "2027-03-01", 10, 50, 0)
    report(ann, north, "2027-03-01", 5, 1, 1)
    report(boss, south, "2027-03-01", 3, 300, 3)
    expect pooled(ann) == (105, 141, 21)
    expect ann.send(Server.counts.round()).stops[0].counters == ["ann", "bo"]
  })
}

test "four people report at the same moment, and every count is pooled" {
  play(() => {
    bay_id = grower().send(Server.bays.add("North"))
    workers = ["ann", "bo", "cy", "di"].map(name => joined(name))
    _ = tasks.map_index(workers.size, i => report(workers[i], bay_id, "2027-03-01", 10, 1 << i, 1))
    expect pooled(workers[0]) == (40, 15, 4)
  })
}

test "a count is saved once, even if the server crashes or its disk fails" {
  play(() => {
    bay_id = grower().send(Server.bays.add("North"))
    ann = joined("ann")
    same_call = ann.with_header("idempotency-key", "first-count")
    found = Report { bay_id, day: day("2027-03-01"), leaves: 10, pests: 4, predators: 1 }
    _ = simulate(() => same_call.post_call(Server.counts.add(found)))
    same_call.send(Server.counts.add(found))
    kill()
    start([])
    same_call.send(Server.counts.add(found))
    expect pooled(ann) == (10, 4, 1)
  })
}

test "a count can be up to a year late, but not early" {
  play(() => {
    boss = grower()
    bay_id = boss.send(Server.bays.add("North"))
    report(boss, bay_id, "2026-02-28", 10, 1, 1)
    expect report(boss, bay_id, each("2026-02-27", "0027-03-01"), 10, 1, 1) fails e
      and e.message == "That's more than a year ago. Check the date."
    expect report(boss, bay_id, "2027-03-02", 10, 1, 1) fails e
      and e.message == "That day hasn't come yet in the greenhouse."
  })
}

test "today is the greenhouse's, and not the server's" {
  play(() => {
    boss = grower()
    bay_id = boss.send(Server.bays.add("North"))
    choose(boss, Settings { zone: "Pacific/Honolulu" })
    expect boss.send(Server.counts.round()).today == day("2027-02-28")
    expect report(boss, bay_id, "2027-03-01", 10, 1, 1) fails e and e.kind is :invalid

    choose(boss, Settings { zone: "Pacific/Auckland" })
    wait(2h)
    report(boss, bay_id, "2027-03-02", 10, 1, 1)
  })
}

test "a bay that's retired or unknown takes no count" {
  play(() => {
    boss = grower()
    bay_id = boss.send(Server.bays.add("North"))
    retire(boss, bay_id)
    expect boss.send(Server.counts.round()).stops.is_empty()
    expect report(boss, bay_id, "2027-03-01", 10, 1, 1) fails e
      and e.message == "North has been retired, so nothing more can be entered for it."
    expect report(boss, "?", "2027-03-01", 10, 1, 1) fails e and e.message == "There's no such bay."
  })
}

test "the server refuses numbers that the form would have" {
  play(() => {
    boss = grower()
    bay_id = boss.send(Server.bays.add("North"))
    (leaves, pests, predators, status) =
      each((1, 0, 0, 200), (0, 1, 1, 400), (1, -1, 1, 400), (1, 1, -1, 400))
    body = """
      \{"report":\{"bay_id":"{bay_id}","day":"2027-03-01","note":"",
      "leaves":{leaves},"pests":{pests},"predators":{predators}}}
      """
    expect boss.with_header("idempotency-key", "k").post("/_calls/counts/add", body).status()
      == status
  })
}
