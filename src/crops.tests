// Bays that have been replanted. Today is Monday, March 1, 2027, and a week needs 10 leaves.
import test_tabs { BrowserTab, css }
import server/scenarios { TestClient, kill, start, wait }
import ../share/dates { day }
import ./bays
import ./counts
import ./main { play }
import ./progress
import ./helpers/accounts { grower, invited, worker }
import ./helpers/counting {
  correct_count, first_status, history_of, release, remove_count, report, report_all,
}
import ./helpers/fixtures { bay_1, mites, name_whitefly, north_with, north_with_mites }
import ./helpers/screens { badge, first_column, reasons, table_row }
import ./helpers/setup { began, begin_crop, clear_crop, retire, retire_pest }

with scenarios

test "a crop begins on the Monday of any day that a new count could have" {
  play(() => {
    boss = grower()
    bay_id = boss.send(Server.bays.add("North"))
    expect began(boss, bay_id) is none
    for (picked, monday) in [
      ("2027-03-01", "2027-03-01"),
      ("2027-02-28", "2027-02-22"),
      ("2026-02-28", "2026-02-23"),
    ] {
      begin_crop(boss, bay_id, picked)
      expect began(boss, bay_id) == day(monday)
    }

    expect begin_crop(boss, bay_id, "2027-03-02") fails e
      and e.message == "That day hasn't come yet in the greenhouse."
    expect begin_crop(boss, bay_id, "2026-02-27") fails e
      and e.message == "That's more than a year ago. Check the date."
    expect boss.send(Server.crops.begin(bay_id, Edit.of(began(boss, bay_id), none))) fails e
      and e.message == "Choose a day."
    expect began(boss, bay_id) == day("2026-02-23")
    clear_crop(boss, bay_id)
    expect began(boss, bay_id) is none
  })
}

test "a worker can't set, change or clear the date" {
  play(() => {
    (boss, ann) = (grower(), worker("Ann"))
    bay_id = boss.send(Server.bays.add("North"))
    refusal = "Only the grower can say when a crop began."
    expect begin_crop(ann, bay_id, "2027-02-22") fails e and e.message == refusal
    expect began(ann, bay_id) is none
    begin_crop(boss, bay_id, "2027-02-22")
    expect begin_crop(ann, bay_id, "2027-02-15") fails e and e.message == refusal
    expect clear_crop(ann, bay_id) fails e and e.message == refusal
    expect began(ann, bay_id) == day("2027-02-22")
  })
}

test "a retired bay takes no date, though the one that it has can be cleared" {
  play(() => {
    boss = grower()
    bay_id = boss.send(Server.bays.add("North"))
    begin_crop(boss, bay_id, "2027-02-22")
    retire(boss, bay_id)
    refusal = "North has been retired, so nothing more can be entered for it."
    expect begin_crop(boss, bay_id, "2027-03-01") fails e and e.message == refusal
    expect began(boss, bay_id) == day("2027-02-22")
    clear_crop(boss, bay_id)
    expect begin_crop(boss, bay_id, "2027-03-01") fails e and e.message == refusal
    expect began(boss, bay_id) is none
  })
}

test "the date outlasts a restart, a new name, and retiring the bay and bringing it back" {
  play(() => {
    boss = grower()
    (bay_id, other_id) = (boss.send(Server.bays.add("North")), boss.send(Server.bays.add("South")))
    begin_crop(boss, bay_id, "2027-02-22")
    kill()
    start([])
    _ = boss.send(Server.bays.rename(bay_id, Edit.of("North", "Nursery")))
    retire(boss, bay_id)
    retire(boss, bay_id, is_retired: false)
    expect began(boss, bay_id) == day("2027-02-22") and began(boss, other_id) is none
  })
}

test "a date isn't changed or cleared from a screen that's out of date" {
  play(() => {
    boss = grower()
    bay_id = boss.send(Server.bays.add("North"))
    begin_crop(boss, bay_id, "2027-02-22")
    seen: Date? = each(none, some(day("2027-02-15")))
    expect boss.send(Server.crops.begin(bay_id, Edit.of(seen, some(day("2027-03-01"))))) fails e
      and e.code == "changed_elsewhere"
    expect boss.send(Server.crops.clear(bay_id, Seen.of(seen))) fails e
      and e.code == "changed_elsewhere"
    expect began(boss, bay_id) == day("2027-02-22")
  })
}

// ## The advice

test "young plants aren't compared with the crop that was pulled out" with test_tabs {
  play(() => {
    boss = grower()
    name_whitefly(boss)
    bay_id = north_with(boss, [("2026-08-03", 50, 900, 100), ("2027-03-01", 50, 200, 20)])
    tab = worker("Ann").open_tab("/")
    expect badge(tab) == "Turning the corner"
    begin_crop(boss, bay_id, "2027-02-24")
    expect badge(tab) == "Under control" and tab.count(css(".dot")) == 1
    expect reasons(tab, "North") == [
      "Whitefly are at 4.00 per leaf, in the first week counted.",
      "Whitefly per predator: 10, within the limit of 10.",
    ]

    clear_crop(boss, bay_id)
    expect badge(tab) == "Turning the corner" and tab.count(css(".step")) == 1
  })
}

test "a crop that ended badly doesn't keep asking for a release" with test_tabs {
  play(() => {
    boss = grower()
    name_whitefly(boss)
    bay_id = north_with(boss, [("2027-02-08", 50, 20, 1), ("2027-02-15", 50, 60, 2)])
    tab = boss.open_tab("/")
    expect badge(tab) == "Release recommended"
    begin_crop(boss, bay_id, "2027-02-22")
    expect badge(tab) == "Not counted yet" and tab.count(css(".dot")) == 0
    expect tab.texts(css("h1")) == ["Are the good bugs winning? It's too soon to say."]
    expect reasons(tab, "North") == ["Nobody has counted Whitefly in this crop yet."]
    report(boss, bay_id, "2027-03-01", 50, 90, 2)
    expect badge(tab) == "One to watch"
    begin_crop(boss, bay_id, "2027-02-15")
    expect badge(tab) == "Release recommended"
    expect reasons(tab, "North")[0] == "Whitefly rose from 1.20 to 1.80 per leaf."
  })
}

test "a count on the crop's Monday is part of it, and one on the Sunday before isn't"
    with test_tabs {
  play(() => {
    boss = grower()
    name_whitefly(boss)
    bay_id = north_with(boss, [
      ("2027-02-21", 50, 10, 5), ("2027-02-22", 50, 40, 5), ("2027-03-01", 50, 30, 5),
    ])
    begin_crop(boss, bay_id, "2027-02-28")
    tab = boss.open_tab("/")
    expect badge(tab) == "Turning the corner"
    expect reasons(tab, "North")[0] == "Whitefly fell from 0.80 to 0.60 per leaf."

    count = copy history_of(boss, bay_id).counts[1]
    correct_count(boss, count, it => { it.day = day("2027-02-21") })
    expect badge(tab) == "Under control"
    before = boss.send(Server.progress.overview())
    report(boss, bay_id, "2027-02-20", 50, 500, 0)
    expect boss.send(Server.progress.overview()) == before
    moved = history_of(boss, bay_id, :everything).counts.first_where(it => it.id == count.id)
    remove_count(boss, moved else never)
    expect boss.send(Server.progress.overview()) == before
  })
}

test "a crop that began midweek takes in that week's earlier counts" with test_tabs {
  play(() => {
    boss = grower()
    bay_id = north_with_mites(boss, [
      ("2027-02-22", (900, 100), (0, 0)), ("2027-03-01", (200, 20), (0, 0)),
    ])
    begin_crop(boss, bay_id, "2027-02-26")
    tab = boss.open_tab("/")
    expect badge(tab) == "Turning the corner"
    expect reasons(tab, "North")[0] == "Whitefly fell from 18.00 to 4.00 per leaf."
    begin_crop(boss, bay_id, "2027-03-01")
    expect badge(tab) == "Under control"
  })
}

test "every pest starts afresh, and only in that bay" {
  play(() => {
    boss = grower()
    (first, second) = (bay_1(boss), boss.send(Server.bays.add("Bay 2")))
    for bay_id in [copy first, second] {
      report_all(boss, bay_id, "2027-02-22", 50, [5, 10], [5, 4])
    }

    before = boss.send(Server.progress.overview()).bays
    expect before.map(bay => bay.status) == [:under_control, :under_control]
    begin_crop(boss, first, "2027-03-01")
    report_all(boss, first, "2027-03-01", 50, [5], [5])
    after = boss.send(Server.progress.overview()).bays
    expect after[0].pests.map(pest => pest.advice.status) == [:under_control, :uncounted]
    expect after[0].status == :needs_count and after[1] == before[1]
  })
}

test "a thin week in a new crop doesn't fall back on the old crop's full ones" {
  play(() => {
    boss = grower()
    bay_id = north_with(boss, [("2027-02-15", 50, 40, 10), ("2027-02-22", 50, 20, 10)])
    report(boss, bay_id, "2027-03-01", 3, 0, 0)
    expect first_status(boss) == :turning
    round = boss.send(Server.counts.round())
    begin_crop(boss, bay_id, "2027-03-01")
    expect first_status(boss) == :needs_count and boss.send(Server.counts.round()) == round
  })
}

// ## Releases

test "the reasons leave out an earlier crop's release once its wait ends, but the form doesn't"
    with test_tabs {
  play(() => {
    boss = grower()
    name_whitefly(boss)
    bay_id = north_with(boss, [("2027-03-01", 50, 90, 2)])
    release(boss, bay_id, "2027-02-15")
    begin_crop(boss, bay_id, "2027-02-22")
    (overview, screen) = (boss.open_tab("/"), boss.open_tab("/bays/{bay_id}"))
    expect badge(overview) == "One to watch" and reasons(overview, "North").size == 2
    expect screen.texts(css(".answer")) == ["Too soon", "Yes", "No"]
    expect screen.texts(css(".why"))[2] == "No Macrolophus have been released in this crop."
    screen.click("Record a release in North")
    expect screen.is_visible("The last release of Macrolophus was on Feb 15, 2027.")

    release(boss, bay_id, "2027-02-21")
    wait(5s)
    expect screen.texts(css("dialog .alert"))
      == ["Macrolophus released on Feb 21, so not recommended again before Mar 7."]

    release(boss, bay_id, "2027-02-22")
    wait(5s)
    expect reasons(overview, "North")[2..]
      == ["Macrolophus released on Feb 22, so not recommended again before Mar 8."]
  })
}

// The answer to "Is it in a waiting period?" on a bay's screen, and its reason.
fn waiting_answer(who: TestClient, bay_id: Str) -> List<Text> {
  tab = who.open_tab("/bays/{bay_id}")
  answer = tab.texts(css(".card dl > :last-child > *"))
  tab.close()
  expect answer.first() == "Is it in a waiting period?"
  answer[1..]
}

test "a wait from before the crop is owned up to until it ends, whatever the status"
    with test_tabs {
  play(() => {
    boss = grower()
    name_whitefly(boss)
    (found, status) = each(
      ([("2027-03-01", 50, 60, 2)], "One to watch"),
      ([("2027-03-01", 50, 5, 5)], "Under control"),
    )
    bay_id = north_with(boss, found)
    release(boss, bay_id, "2027-02-27")
    begin_crop(boss, bay_id, "2027-03-01")
    why = "Macrolophus released on Feb 27, so not recommended again before Mar 13. That was before this crop, but its wait still holds."
    expect waiting_answer(boss, bay_id) == ["Yes", why]
    overview = boss.open_tab("/")
    expect badge(overview) == status and reasons(overview, "North")[2..] == [why]
    overview.close()

    wait(11 * 24h)
    expect waiting_answer(boss, bay_id) == ["Yes", why]
    wait(24h)
    expect waiting_answer(boss, bay_id) == ["No", "No Macrolophus have been released in this crop."]
  })
}

test "a new crop that hasn't been counted shows a wait that's running" with test_tabs {
  play(() => {
    boss = grower()
    name_whitefly(boss)
    bay_id = north_with(boss, [])
    release(boss, bay_id, "2027-02-27")
    begin_crop(boss, bay_id, "2027-03-01")
    [answer, why] = waiting_answer(boss, bay_id) else never
    expect answer == "Yes" and why.contains("Feb 27") and why.contains("Mar 13")
    expect reasons(boss.open_tab("/"), "North")
      == ["Nobody has counted Whitefly in this crop yet.", why]
  })
}

test "a new crop doesn't get a release recommended during an earlier one's wait" with test_tabs {
  play(() => {
    boss = grower()
    name_whitefly(boss)
    bay_id = north_with(boss, [("2027-02-22", 50, 60, 2), ("2027-03-01", 50, 90, 2)])
    release(boss, bay_id, "2027-02-16")
    begin_crop(boss, bay_id, "2027-02-22")
    tab = boss.open_tab("/")
    expect badge(tab) == "Waiting after a release"
    expect reasons(tab, "North")[2..] == [
      "Macrolophus released on Feb 16, so not recommended again before Mar 2. That was before this crop, but its wait still holds.",
    ]

    wait(24h)
    tab.visit("/bays/{bay_id}")
    expect badge(tab) == "Release recommended"
    expect tab.texts(css(".why"))[2] == "No Macrolophus have been released in this crop."
  })
}

// ## A bay's own screen

test "only All goes back past the crop's beginning, and its path has a gap there" with test_tabs {
  play(() => {
    boss = grower()
    name_whitefly(boss)
    bay_id = north_with(boss, [("2027-02-08", 50, 20, 1), ("2027-02-15", 50, 60, 2)])
    release(boss, bay_id, "2026-11-02")
    begin_crop(boss, bay_id, "2027-02-22")
    tab = boss.open_tab("/bays/{bay_id}")
    for span in ["13 weeks", "26 weeks", "All"] {
      tab.click(span)
      is_all = span == "All"
      expect badge(tab) == "Not counted yet"
        and tab.count(css(".dot")) == if is_all { 2 } else { 0 }
      for (records, empty) in [
        ("Pooled weeks", "No week of this crop has been counted yet."),
        ("Counts", "Nobody has counted this crop yet."),
      ] {
        tab.click(records)
        expect tab.is_visible(empty) != is_all
        if is_all { expect first_column(tab) == ["Feb 15, 2027", "Feb 8, 2027"] }
      }

      tab.click(css("[role=tab]", text: "Releases"))
      expect first_column(tab) == ["Nov 2, 2026"]
    }

    report(boss, bay_id, "2027-03-01", 50, 90, 2)
    expect badge(tab) == "One to watch" and tab.is_visible("Week by week, since Feb 8, 2027")
    expect tab.count(css(".dot")) == 3 and tab.count(css(".step")) == 1

    // The line ends at February 15's 1.2 pests per leaf, on an axis that goes up to 2.
    expect tab.attribute(css(".step"), "y2") == "40.0%"
    why = tab.texts(css(".why"))
    expect why[0] == "Whitefly are at 1.80 per leaf, in the first week counted."
    tab.click("13 weeks")
    expect tab.count(css(".dot")) == 1 and tab.texts(css(".why")) == why
  })
}

test "an earlier crop's count is corrected from All" with test_tabs {
  play(() => {
    boss = grower()
    name_whitefly(boss)
    bay_id = north_with(boss, [("2027-02-15", 50, 60, 2)])
    begin_crop(boss, bay_id, "2027-02-22")
    tab = boss.open_tab("/bays/{bay_id}?span=everything&show=counts")
    tab.click("Correct Grower's count of Feb 15")
    tab.type("Whitefly found", "70")
    tab.click("Save correction")
    expect badge(tab) == "Not counted yet" and table_row(tab, 1)[2..5] == ["50", "70", "2"]
  })
}

test "a retired pest is still offered where only an earlier crop had it" with test_tabs {
  play(() => {
    boss = grower()
    bay_id = bay_1(boss)
    report_all(boss, bay_id, "2027-02-22", 50, [5, 10], [5, 4])
    retire_pest(boss, mites)
    begin_crop(boss, bay_id, "2027-03-01")
    tab = boss.open_tab("/bays/{bay_id}")
    tab.click("Mites Retired")
    tab.click("All")
    expect table_row(tab, 1)[..4] == ["Feb 22, 2027", "50", "10", "4"]
  })
}

// ## The form

fn crop_line(tab: BrowserTab) -> List<Text> {
  wait(5s)
  tab.texts(css(".crop > *"))
}

test "the grower sets, changes and clears the date, and a worker sees its Monday" with test_tabs {
  play(() => {
    boss = grower()
    bay_id = north_with(boss, [("2026-08-03", 50, 900, 100), ("2027-03-01", 50, 200, 20)])
    (tab, anns) = (boss.open_tab("/bays/{bay_id}"), worker("Ann").open_tab("/bays/{bay_id}"))
    expect crop_line(anns).is_empty()
    tab.click("Say when this crop began")
    expect tab.value("Day it began") == "2027-03-01"
    expect tab.is_visible("The crop begins on the Monday of that week, so that no week is split.")
    tab.type("Day it began", "2027-02-24")
    tab.click("Save date")
    expect crop_line(anns) == ["This crop began on Monday, Feb 22, 2027."]
    expect badge(anns) == "Under control"

    tab.click("Change the date")
    expect tab.value("Day it began") == "2027-02-22"
    tab.type("Day it began", "2026-02-27")
    tab.click("Save date")
    expect tab.is_visible("That's more than a year ago. Check the date.")
    tab.type("Day it began", "2026-02-28")
    tab.click("Save date")
    expect crop_line(tab)
      == ["This crop began on Monday, Feb 23, 2026.", "Change the date", "Clear the date"]

    tab.click("Clear the date")
    tab.click("Clear date")
    expect crop_line(tab) == ["Say when this crop began"] and crop_line(anns).is_empty()
    expect badge(anns) == "Turning the corner"
  })
}

test "the form can be saved as it opens, even if the reply is lost" with test_tabs {
  play(() => {
    boss = grower()
    tab = boss.open_tab("/bays/{north_with(boss, [])}")
    tab.click("Say when this crop began")
    tab.set_network(each(:ok, :lost_reply(1)))
    tab.click("Save date")
    expect crop_line(tab)[0] == "This crop began on Monday, Mar 1, 2027."
    expect not tab.is_visible("Save date")
  })
}

test "two growers' forms don't overwrite each other unseen" with test_tabs {
  play(() => {
    (boss, (other, _)) = (grower(), invited("Gus", :grower))
    bay_id = north_with(boss, [])
    (first, second) = (boss.open_tab("/bays/{bay_id}"), other.open_tab("/bays/{bay_id}"))
    for tab in [copy first, copy second] { tab.click("Say when this crop began") }
    first.type("Day it began", "2027-02-24")
    second.type("Day it began", "2027-02-17")
    first.click("Save date")
    second.click("Save date")
    expect began(boss, bay_id) == day("2027-02-22") and second.is_visible("Day it began")
  })
}

test "a retired bay's screen shows the date, and only offers to clear it" with test_tabs {
  play(() => {
    boss = grower()
    bay_id = north_with(boss, [])
    begin_crop(boss, bay_id, "2027-02-22")
    retire(boss, bay_id)
    expect crop_line(boss.open_tab("/bays/{bay_id}"))
      == ["This crop began on Monday, Feb 22, 2027.", "Clear the date"]
  })
}
