// Every scene starts on Monday, March 1, 2027, just after 09:00 UTC.
import tasks
import test_tabs { BrowserTab, css }
import server/scenarios { TestClient, becomes_true, kill, start, wait }
import ../share/dates { day }
import ../share/limits { Limits }
import ./greenhouse { Settings }
import ./main { play }
import ./helpers/accounts { grower, worker }
import ./helpers/counting { correct_count, first_status, latest_count, remove_count, report }
import ./helpers/fixtures { troubled_bay }
import ./helpers/screens { table_row }
import ./helpers/setup { choose, retire, set_limits }

with scenarios

// What the first bay has for this week, as its leaves, pests and predators.
fn pooled(client: TestClient) -> (Int, Int, Int)? {
  week = copy (try client.send(Server.counts.round()).stops[0].pests[0].week)
  (week.leaves, week.pests, week.predators)
}

test "a week's counts of a bay are pooled, without other weeks' or other bays'" {
  play(() => {
    (boss, ann, bo) = (grower(), worker("ann"), worker("bo"))
    (north, south) = (boss.send(Server.bays.add("North")), boss.send(Server.bays.add("South")))
    report(ann, north, "2027-02-28", 7, 700, 7)
    expect pooled(ann) is none

    report(bo, north, "2027-03-01", 90, 90, 20)
    report(ann, north, "2027-03-01", 10, 50, 0)
    report(ann, north, "2027-03-01", 5, 1, 1)
    report(boss, south, "2027-03-01", 3, 300, 3)
    expect pooled(ann) == (105, 141, 21)
    expect ann.send(Server.counts.round()).stops[0].pests[0].counters == ["ann", "bo"]
  })
}

test "four people report at the same moment, and every count is pooled" {
  play(() => {
    bay_id = grower().send(Server.bays.add("North"))
    workers = ["ann", "bo", "cy", "di"].map(name => worker(name))
    _ = tasks.map_index(workers.size, i => report(workers[i], bay_id, "2027-03-01", 10, 1 << i, 1))
    expect pooled(workers[0]) == (40, 15, 4)
  })
}

test "a count is saved once, even if the server crashes or its disk fails" {
  play(() => {
    bay_id = grower().send(Server.bays.add("North"))
    ann = worker("ann")
    same_call = ann.with_header("idempotency-key", "first-count")
    found = Report { bay_id, day: day("2027-03-01"), leaves: 10, pests: [4], predators: [1] }
    _ = simulate(() => same_call.post_call(Server.counts.add(found)))
    same_call.send(Server.counts.add(found))
    kill()
    start([])
    same_call.send(Server.counts.add(found))
    expect pooled(ann) == (10, 4, 1)
  })
}

test "a count can be up to a year late, but not early" {
  play(() => {
    boss = grower()
    bay_id = boss.send(Server.bays.add("North"))
    report(boss, bay_id, "2026-02-28", 10, 1, 1)
    expect report(boss, bay_id, each("2026-02-27", "0027-03-01"), 10, 1, 1) fails e
      and e.message == "That's more than a year ago. Check the date."
    expect report(boss, bay_id, "2027-03-02", 10, 1, 1) fails e
      and e.message == "That day hasn't come yet in the greenhouse."
  })
}

test "today is the greenhouse's, and not the server's" {
  play(() => {
    boss = grower()
    bay_id = boss.send(Server.bays.add("North"))
    choose(boss, Settings { zone: "Pacific/Honolulu" })
    expect boss.send(Server.counts.round()).today == day("2027-02-28")
    expect report(boss, bay_id, "2027-03-01", 10, 1, 1) fails e and e.kind is :invalid

    choose(boss, Settings { zone: "Pacific/Auckland" })
    wait(2h)
    report(boss, bay_id, "2027-03-02", 10, 1, 1)
  })
}

test "the round is still this week's if a new time zone puts a count in next week" {
  play(() => {
    boss = grower()
    _ = troubled_bay(boss)                               // It was counted on Sunday and on Monday.
    choose(boss, Settings { zone: "Pacific/Honolulu" })  // It's still Sunday there.
    expect pooled(boss) == (10, 20, 1)
  })
}

test "a bay that's retired or unknown takes no count" {
  play(() => {
    boss = grower()
    bay_id = boss.send(Server.bays.add("North"))
    retire(boss, bay_id)
    expect boss.send(Server.counts.round()).stops.is_empty()
    expect report(boss, bay_id, "2027-03-01", 10, 1, 1) fails e
      and e.message == "North has been retired, so nothing more can be entered for it."
    expect report(boss, "?", "2027-03-01", 10, 1, 1) fails e and e.message == "There's no such bay."
  })
}

test "the server refuses numbers that the form would have" {
  play(() => {
    boss = grower()
    bay_id = boss.send(Server.bays.add("North"))
    (leaves, pests, predators, status) =
      each((1, 0, 0, 200), (0, 1, 1, 400), (1, -1, 1, 400), (1, 1, -1, 400))
    body = """
      \{"report":\{"bay_id":"{bay_id}","day":"2027-03-01","note":"",
      "leaves":{leaves},"pests":[{pests}],"predators":[{predators}]}}
      """
    expect boss.with_header("idempotency-key", "k").post("/_calls/counts/add", body).status()
      == status
  })
}

// ## Through the page

fn fill_in(tab: BrowserTab, bay: Str, leaves: Str, pests: Str, predators: Str) {
  tab.type("Bay", bay)
  fill_figures(tab, leaves, pests, predators)
}

fn fill_figures(tab: BrowserTab, leaves: Str, pests: Str, predators: Str) {
  tab.type("Leaves examined", leaves)
  tab.type("Pests found", pests)
  tab.type("Predators found", predators)
}

test "two workers count a bay, and both see the pooled figures" with test_tabs {
  play(() => {
    for name in ["North", "South"] { _ = grower().send(Server.bays.add(name)) }
    (ann, bo) = (worker("ann").open_tab("/count"), worker("bo").open_tab("/count"))
    fill_in(ann, "North", "10", "50", "0")
    ann.click("Save count")
    expect ann.is_visible("Your count for North is saved.") and ann.value("Pests found") == ""
    fill_in(bo, "North", "90", "90", "20")
    bo.click("Save count")

    figures: List<Text> = ["1.40 pests per leaf", "0.20 predators per leaf"]
    expect becomes_true(5s, () => ann.texts(css(".found span")) == figures)
    expect ann.texts(css(".round small")) == ["Pests: 100 leaves, by ann and bo", "Not counted yet"]
    expect ann.is_visible("Week of Mar 1") and ann.is_visible("1 of 2 bays counted")
  })
}

test "the round, the card and the screen show how far a thin week has got" with test_tabs {
  play(() => {
    (boss, ann) = (grower(), worker("ann"))
    bay_id = boss.send(Server.bays.add("North"))
    report(ann, bay_id, "2027-02-28", 7, 0, 0)
    (round, overview, screen) =
      (ann.open_tab("/count"), ann.open_tab("/"), ann.open_tab("/bays/{bay_id}"))
    expect round.texts(css(".round small")) == ["Not counted yet"]
    for tab in [overview, screen] { expect not tab.has_text(css("main"), "so far") }

    for (leaves, so_far) in [(1, "1 of 10 leaves"), (8, "9 of 10 leaves")] {
      report(ann, bay_id, "2027-03-01", leaves, 0, 0)
      wait(5s)
      expect round.texts(css(".round small")) == ["Pests: {so_far}, by ann"]
      expect round.is_visible("0 of 1 bay counted") and round.count(css("li.done")) == 0
      expect overview.is_visible("Pests: This week has {so_far} so far.")
      expect screen.is_visible("This week has {so_far} so far.")
    }

    report(ann, bay_id, "2027-03-01", 1, 0, 0)
    wait(5s)
    expect round.texts(css(".round small")) == ["Pests: 10 leaves, by ann"]
    expect round.is_visible("1 of 1 bay counted") and round.count(css("li.done")) == 1
    for tab in [overview, screen] { expect not tab.has_text(css("main"), "so far") }

    set_limits(boss, Limits { min_leaves: 1_000 })
    wait(5s)
    expect round.texts(css(".round small")) == ["Pests: 10 of 1,000 leaves, by ann"]
    expect round.is_visible("0 of 1 bay counted")
  })
}

test "the next count doesn't go to the bay of the link that opened the form" with test_tabs {
  play(() => {
    for name in ["North", "South"] { _ = grower().send(Server.bays.add(name)) }
    tab = worker("ann").open_tab("/")
    tab.click("Count North")
    fill_in(tab, "South", "10", "4", "1")
    tab.click("Save count")
    expect tab.value("Bay") == ""
  })
}

// How a worker gets to the form for their next bay.
type Way = stay | by_menu | by_card | by_bay_screen | by_reload

fn go_to_count(tab: BrowserTab, way: Way, bay: Str) {
  if way is :by_menu | :by_card | :by_bay_screen { tab.click("Bays") }
  match way {
    :stay => {}
    :by_reload => tab.reload()
    :by_menu => tab.click(css("nav a", text: "Count"))
    :by_card => tab.click("Count {bay}")
    :by_bay_screen => {
      tab.click(css("h2 a", text: bay))
      tab.click("Report a count")
    }
  }
}

test "a count goes to the bay that was chosen for it, however the worker got there" with test_tabs {
  set_time_limit(2m)
  play(() => {
    (boss, names) = (grower(), ["North", "South"])
    for name in names { _ = boss.send(Server.bays.add(name)) }
    tab = worker("ann").open_tab("/count")
    for i, way in [each(Way.all), each(Way.all)] {
      go_to_count(tab, way, names[i])
      if way is not (:by_card | :by_bay_screen) {
        expect tab.value("Bay") == ""
        tab.type("Bay", names[i])
      }

      fill_figures(tab, "{i + 1}", "0", "0")
      tab.click("Save count")
    }

    expect boss.send(Server.counts.round()).stops.map(stop => stop.pests[0].week?.leaves else 0)
      == [1, 2]
  })
}

test "a count can be tallied with the buttons, and lasts through a reload" with test_tabs {
  play(() => {
    (bay_id, ann) = (grower().send(Server.bays.add("North")), worker("ann"))
    tab = ann.open_tab("/count?bay={bay_id}")
    tab.click("One leaf more")
    tab.double_click("One leaf more")
    for _ in 0..5 { tab.click("Pests: one more") }
    tab.click("Pests: one less")
    tab.click("Predators: one less")
    wait(2s)
    tab.reload()
    tab.click("Save count")
    expect pooled(ann) == (3, 4, 0)
  })
}

test "a tally isn't lost to a slip of the thumb" with test_tabs {
  play(() => {
    _ = grower().send(Server.bays.add("North"))
    tab = worker("ann").open_tab("/count")
    tab.type("Pests found", "137-")
    tab.click("Pests: one more")
    expect tab.value("Pests found") == "137-"
  })
}

test "each tally's buttons move its number by one, or else leave the field alone" with test_tabs {
  play(() => {
    _ = grower().send(Server.bays.add("North"))
    tab = worker("ann").open_tab("/count")
    (field, button, least, most) = each(
      ("Leaves examined", "One leaf", 1, 10_000),
      ("Pests found", "Pests: one", 0, 1_000_000),
      ("Predators found", "Predators: one", 0, 1_000_000),
    )

    (way, step) = each(("more", 1), ("less", -1))
    for number in [least, least + 1, 137, most - 1, most] {
      tab.type(field, "{number}")
      tab.click("{button} {way}")
      expect tab.value(field) == "{(number + step).clamp(least, most)}"
    }

    for typed in ["137-", "12+3", "13.7", "-5", "{most + 5}"] {
      tab.type(field, typed)
      tab.click("{button} {way}")
      expect tab.value(field) == typed
    }
  })
}

test "a count of no leaves is explained, and what was typed stays" with test_tabs {
  play(() => {
    _ = grower().send(Server.bays.add("North"))
    tab = worker("ann").open_tab("/count")
    fill_in(tab, "North", "0", "12", "1")
    tab.click("Save count")
    expect tab.is_visible("Enter the leaves examined, from 1 to 10,000.")
    expect tab.value("Pests found") == "12"
  })
}

test "a count is saved once, whatever the network does" with test_tabs {
  play(() => {
    (_, ann) = (grower().send(Server.bays.add("North")), worker("ann"))
    tab = ann.open_tab("/count")
    fill_in(tab, "North", "10", "4", "1")
    tab.set_network(each(:lost_request(1), :lost_reply(1), :repeat(5s)))
    tab.click("Save count")
    wait(45s)
    expect pooled(ann) == (10, 4, 1)
  })
}

test "a worker is told if the bay was retired while their count was on its way" with test_tabs {
  play(() => {
    boss = grower()
    (north, _) = (boss.send(Server.bays.add("North")), boss.send(Server.bays.add("South")))
    tab = worker("ann").open_tab("/count")
    fill_in(tab, "North", "10", "4", "1")
    tab.set_network(:late_request(2s))
    tab.click("Save count")
    retire(boss, north)
    refusal = "North has been retired, so nothing more can be entered for it."
    expect becomes_true(10s, () => tab.is_visible(refusal))
  })
}

test "a form that's left open overnight moves on to the new day" with test_tabs {
  play(() => {
    _ = grower().send(Server.bays.add("North"))
    tab = worker("ann").open_tab("/count")
    expect tab.value("Day") == "2027-03-01"
    tab.hide()
    wait(24h)
    tab.show()
    expect becomes_true(5s, () => tab.value("Day") == "2027-03-02")
  })
}

test "a form that was begun last week says that it's still dated then" with test_tabs {
  set_time_limit(2m)
  play(() => {
    _ = grower().send(Server.bays.add("North"))
    tab = worker("ann").open_tab("/count")
    tab.type("Bay", "North")
    tab.hide()
    wait(7 * 24h)
    tab.show()
    warning = "This count is dated 7 days ago. If you counted today, change the day."
    expect becomes_true(5s, () => tab.is_visible(warning))
  })
}

test "however a form was left, it warns exactly if its day isn't today" with test_tabs {
  set_time_limit(2m)
  play(() => {
    boss = grower()
    _ = boss.send(Server.bays.add("North"))
    choose(boss, Settings { zone: "Pacific/Honolulu" })  // It's 23:00 on Sunday there.
    tab = boss.open_tab("/count")
    (field, typed) = each(("Bay", "North"), ("Pests found", "4"), ("Day", "2027-02-27"))
    tab.type(field, typed)
    wait(2s)
    tab.hide()
    wait(each(10m, 2h))
    tab.show()
    if each(false, true) { tab.reload() }
    wait(5s)
    if tab.is_visible("Continue here") and each(false, true) { tab.click("Continue here") }

    is_today = tab.value("Day") == "{boss.send(Server.counts.round()).today}"
    expect tab.has_text(css("form"), "If you counted today, change the day.") != is_today
  })
}

// ## Correcting and removing

test "a count's author can correct and remove it, a grower can remove it, and that's all" {
  play(() => {
    (boss, ann, bo) = (grower(), worker("ann"), worker("bo"))
    bay_id = boss.send(Server.bays.add("North"))
    for (who, may_correct, may_remove) in [
      (copy ann, true, true),
      (boss, false, true),
      (bo, false, false),
    ] {
      report(ann, bay_id, "2027-03-01", 10, 4, 1)
      count = latest_count(who, bay_id)
      expect (count.may_correct, count.may_remove) == (may_correct, may_remove)
      expect may_correct
        != (correct_count(who, count, it => { it.pests = [5] }) fails e and e.kind is :forbidden)
      current = latest_count(who, bay_id)
      expect may_remove != (remove_count(who, current) fails e and e.kind is :forbidden)
    }

    expect pooled(ann) == (10, 4, 1)
  })
}

test "a count isn't overwritten or removed from a screen that's out of date" {
  play(() => {
    (boss, ann) = (grower(), worker("ann"))
    bay_id = boss.send(Server.bays.add("North"))
    report(ann, bay_id, "2027-03-01", 10, 400, 1)
    as_it_was = latest_count(boss, bay_id)
    correct_count(ann, as_it_was, it => { it.pests = [40] })
    expect correct_count(ann, as_it_was, it => { it.pests = [4] }) fails e
      and e.code == "changed_elsewhere"
    expect remove_count(boss, as_it_was) fails e and e.code == "changed_elsewhere"

    current = latest_count(ann, bay_id)
    remove_count(boss, current)
    expect correct_count(ann, current, it => { it.pests = [4] }) fails e
      and e.message == "That count has been removed."
  })
}

test "if a count is corrected and removed at the same moment, just one of those happens" {
  play(() => {
    (boss, ann) = (grower(), worker("ann"))
    bay_id = boss.send(Server.bays.add("North"))
    report(ann, bay_id, "2027-03-01", 10, 400, 1)
    count = latest_count(ann, bay_id)
    change = Edit.of(count.report, Report { ..count.report, pests: [40] })
    are_done = simulate(only: [], () => tasks.map_index(2, i => {
      if i == 0 {
        ann.post_call(Server.counts.correct(count.id, change)).status() == 200
      } else {
        boss.post_call(Server.counts.remove(count.id, Seen.of(count.report))).status() == 200
      }
    }))

    expect are_done[0] != are_done[1]
    expect pooled(ann) == if are_done[0] { some((10, 40, 1)) } else { none }
  })
}

test "a count that has become over a year old can still be corrected" {
  play(() => {
    boss = grower()
    bay_id = boss.send(Server.bays.add("North"))
    report(boss, bay_id, "2026-02-28", 10, 400, 1)
    wait(24h)
    correct_count(boss, latest_count(boss, bay_id), it => { it.pests = [40] })
    expect latest_count(boss, bay_id).report.pests == [40]
  })
}

test "a correction can't reach the future or a retired bay" {
  play(() => {
    boss = grower()
    (north, south) = (troubled_bay(boss), boss.send(Server.bays.add("South")))
    retire(boss, south)
    count = latest_count(boss, north)
    moved = each(
      Report { ..count.report, day: day("2027-03-02") },
      Report { ..count.report, bay_id: south },
    )
    expect correct_count(boss, count, it => { it = moved }) fails e and e.kind is :invalid

    retire(boss, north)
    expect not latest_count(boss, north).may_correct
    expect correct_count(boss, count, it => { it.pests = [4] }) fails e and e.kind is :forbidden
  })
}

test "correcting a slip, or removing the count, changes the advice" with test_tabs {
  play(() => {
    (boss, ann) = (grower(), worker("ann"))
    bay_id = troubled_bay(boss)
    report(ann, bay_id, "2027-03-01", 90, 900, 18)
    tab = ann.open_tab("/count")
    tab.click(css(".round a", text: "North"))
    expect tab.texts(css("tbody button")) == ["Correct", "Remove"]  // The grower's rows have none.

    tab.click("Correct ann's count of Mar 1")
    tab.type("Pests found", "90")
    tab.click("Save correction")
    expect table_row(tab, 1)[..5] == ["Mar 1, 2027", "ann", "90", "90", "18"]
    expect tab.texts(css("header .badge")) == ["Turning the corner"]

    tab.click("Remove ann's count of Mar 1")
    tab.click("Remove count")
    expect tab.texts(css("header .badge")) == ["Release recommended"]
  })
}

test "a count that was entered for the wrong bay can be moved" with test_tabs {
  play(() => {
    boss = grower()
    (north, south) = (troubled_bay(boss), boss.send(Server.bays.add("South")))
    tab = boss.open_tab("/bays/{north}?show=counts")
    tab.click("Correct Grower's count of Mar 1")
    tab.type("Bay", "South")
    tab.click("Save correction")
    expect tab.count(css("tbody tr")) == 1 and not tab.is_visible("Save correction")
    expect first_status(boss) == :watch and latest_count(boss, south).report.pests == [30]
  })
}
