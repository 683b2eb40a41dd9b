// Counts of several insects. Today is Monday, March 1, 2027.
import test_tabs { BrowserTab, css }
import server/scenarios { TestClient, becomes_true, wait }
import ../share/reports { Insects }
import ./main { play }
import ./helpers/accounts { grower, worker }
import ./helpers/counting { correct_count, history_of, report_all }
import ./helpers/fixtures { add_tuta, bay_1, mites, north_with_mites, tuta }
import ./helpers/screens { first_column, pest_tab, table_row, tally_labels }
import ./helpers/setup { retire_pest }

with scenarios

fn saved_tallies(who: TestClient, bay_id: Str) -> List<(List<Insects?>, List<Insects?>)> {
  counts = copy history_of(who, bay_id).counts
  counts.map(count => (count.report.pests, count.report.predators))
}

fn enter(tab: BrowserTab, tallies: [(Str, Str)]) {
  for (insect, number) in tallies { tab.type("{insect} found", number) }
}

test "the form has each insect once, and the list tells a blank from a 0" with test_tabs {
  play(() => {
    boss = grower()
    bay_id = bay_1(boss)
    add_tuta(boss)
    report_all(boss, bay_id, "2027-02-28", 20, [7], [2])
    tab = worker("Ann").open_tab("/count?bay={bay_id}")
    expect tally_labels(tab) == ["Whitefly", "Tuta", "Macrolophus", "Mites", "Phytoseiulus"]
    expect tab.is_visible(
      "Leave an insect blank if you didn't look for it. Enter 0 if you looked and found none."
    )
    tab.type("Leaves examined", "10")
    enter(tab, [("Whitefly", "0"), ("Macrolophus", "3"), ("Mites", "12"), ("Phytoseiulus", "0")])
    tab.click("Save count")

    tab.visit("/bays/{bay_id}?show=counts")
    blank = "Not looked for"
    expect tab.texts(css("th"))[3..8]
      == ["Whitefly", "Tuta", "Macrolophus", "Mites", "Phytoseiulus"]
    expect table_row(tab, 1)[2..8] == ["10", "0", blank, "3", "12", "0"]
    expect table_row(tab, 2)[2..8] == ["20", "7", blank, "2", blank, blank]
  })
}

test "the list of counts sorts by the pest on show, and by no other" with test_tabs {
  play(() => {
    boss = grower()
    bay_id = north_with_mites(boss, [
      ("2027-02-15", (100, 5), (3, 1)),
      ("2027-02-22", (9, 5), (20, 1)),
      ("2027-03-01", (40, 5), (10, 1)),
    ])

    tab = boss.open_tab("/bays/{bay_id}?show=counts")
    (shown, other, days): (Str, Str, List<Text>) = each(
      ("Whitefly", "Mites", ["Feb 22, 2027", "Mar 1, 2027", "Feb 15, 2027"]),
      ("Mites", "Whitefly", ["Feb 15, 2027", "Mar 1, 2027", "Feb 22, 2027"]),
    )

    for name in [other, shown] { tab.click(pest_tab(name)) }
    expect table_row(tab, 1)[2..7] == ["50", "40", "5", "10", "1"]
    expect tab.count(css("th", text: other)) == 1 and tab.count(css("th button", text: other)) == 0
    tab.click(css("th button", text: shown))
    expect first_column(tab) == days
    tab.click(css("th button", text: shown))
    expect first_column(tab) == days.reversed()
  })
}

test "a count that lacks a pest or a predator says what's missing, and saves nothing"
    with test_tabs {
  play(() => {
    boss = grower()
    bay_id = bay_1(boss)
    add_tuta(boss)
    tab = boss.open_tab("/count?bay={bay_id}")
    tab.type("Leaves examined", "10")
    cases: List<(List<(Str, Str)>, Str)> = [
      ([], "Enter a number for at least one pest."),
      ([("Mites", "3")], "A count of Mites needs a number for Phytoseiulus too."),
      (
        [("Mites", ""), ("Whitefly", "1"), ("Macrolophus", "1"), ("Phytoseiulus", "3")],
        "A count of Phytoseiulus needs a number for Mites too.",
      ),
      (
        [("Mites", "0"), ("Whitefly", "")],
        "A count of Macrolophus needs a number for Whitefly or Tuta too.",
      ),
    ]

    for i, (tallies, message) in cases {
      enter(tab, tallies)
      tab.click("Save count")
      place = if i == 0 { css(".form-error") } else { css(".tally .field-error") }
      expect tab.texts(place) == ["{message} If you found none, enter 0."]
    }

    expect saved_tallies(boss, bay_id).is_empty()
  })
}

test "a count can't have an insect that isn't listed" {
  play(() => {
    boss = grower()
    bay_id = bay_1(boss)
    refusal = "This count has an insect that isn't listed."
    expect report_all(boss, bay_id, "2027-03-01", 10, [1, none, 1], [1]) fails e
      and e.message == refusal
    expect report_all(boss, bay_id, "2027-03-01", 10, [1], [1, none, 1]) fails e
      and e.message == refusal
  })
}

test "an open form with a retired pest is refused, and keeps what was typed" with test_tabs {
  play(() => {
    boss = grower()
    bay_id = bay_1(boss)
    tab = worker("Ann").open_tab("/count?bay={bay_id}")
    tab.type("Leaves examined", "10")
    enter(tab, [("Whitefly", "4"), ("Macrolophus", "1"), ("Mites", "3"), ("Phytoseiulus", "2")])
    retire_pest(boss, mites)
    wait(5s)
    if each(false, true) { tab.reload() }
    for (insect, typed) in [("Mites", "3"), ("Phytoseiulus", "2")] {
      tab.click("Save count")
      expect tab.texts(css(".tally .field-error"))
        == ["{insect} is no longer in use, so leave it blank."]
      expect tab.value("{insect} found") == typed and saved_tallies(boss, bay_id).is_empty()
      tab.type("{insect} found", "")
    }

    expect tally_labels(tab) == ["Whitefly", "Macrolophus"]
    tab.click("Save count")
    expect saved_tallies(boss, bay_id) == [([4, none], [1, none])]
  })
}

test "a form that has been begun gains a pest that's added" with test_tabs {
  play(() => {
    boss = grower()
    bay_id = bay_1(boss)
    tab = worker("Ann").open_tab("/count?bay={bay_id}")
    tab.type("Leaves examined", "10")
    enter(tab, [("Whitefly", "4"), ("Macrolophus", "1")])
    wait(2s)
    is_away = each(false, true)
    if is_away { tab.click("Bays") }
    add_tuta(boss)
    if is_away { tab.back() }
    wait(5s)
    if tab.is_visible("Continue here") { tab.click("Continue here") }
    enter(tab, [("Tuta", "2")])
    tab.click("Save count")
    expect saved_tallies(boss, bay_id) == [([4, none, 2], [1, none])]
  })
}

test "a form that gains a pest isn't taken to have been begun" with test_tabs {
  play(() => {
    boss = grower()
    tab = boss.open_tab("/count?bay={bay_1(boss)}")
    add_tuta(boss)
    expect becomes_true(5s, () => tally_labels(tab).has("Tuta"))
    tab.hide()
    wait(24h)
    tab.show()
    expect becomes_true(5s, () => tab.value("Day") == "2027-03-02")
  })
}

test "the round has a bay done once every pest's week is full, and says which aren't"
    with test_tabs {
  play(() => {
    (boss, ann, bo) = (grower(), worker("Ann"), worker("Bo"))
    bay_id = bay_1(boss)
    report_all(ann, bay_id, "2027-02-28", 50, [5, 5], [5, 5])
    tab = ann.open_tab("/count")
    expect round_lines(tab)
      == ["0 of 1 bay counted", "Not counted yet", "Still needs leaves for Whitefly and Mites"]

    report_all(ann, bay_id, "2027-03-01", 50, [5], [10])
    whitefly = "Whitefly: 50 leaves, by Ann"
    expect round_lines(tab) == ["0 of 1 bay counted", "Still needs leaves for Mites", whitefly]
    report_all(bo, bay_id, "2027-03-01", 6, [none, 0], [none, 3])
    expect round_lines(tab) == [
      "0 of 1 bay counted",
      "Still needs leaves for Mites",
      whitefly,
      "Mites: 6 of 10 leaves, by Bo",
    ]
    expect tab.texts(css(".found span")) == [
      "0.10 pests per leaf",
      "0.20 predators per leaf",
      "0.00 pests per leaf",
      "0.50 predators per leaf",
    ]

    report_all(ann, bay_id, "2027-03-01", 4, [none, 0], [none, 0])
    done: List<Text> = ["1 of 1 bay counted", whitefly, "Mites: 10 leaves, by Ann and Bo"]
    expect round_lines(tab) == done and tab.count(css("li.done")) == 1
    add_tuta(boss)
    expect round_lines(tab)[..2] == ["0 of 1 bay counted", "Still needs leaves for Tuta"]
    retire_pest(boss, tuta)
    expect round_lines(tab) == done
  })
}

// What the round says, once the page has caught up.
fn round_lines(tab: BrowserTab) -> List<Text> {
  wait(5s)
  tab.texts(css(".round hgroup p, .round small"))
}

// ## Corrections

test "a correction fills a tally or blanks it, by the same rules" with test_tabs {
  play(() => {
    boss = grower()
    bay_id = bay_1(boss)
    report_all(boss, bay_id, "2027-03-01", 10, [9], [3])
    tab = boss.open_tab("/bays/{bay_id}?show=counts")
    tab.click("Correct Grower's count of Mar 1")
    enter(tab, [("Mites", "0"), ("Phytoseiulus", "0")])
    tab.click("Save correction")
    expect saved_tallies(boss, bay_id) == [([9, 0], [3, 0])]

    tab.click("Correct Grower's count of Mar 1")
    enter(tab, [("Whitefly", "")])
    tab.click("Save correction")
    expect tab.has_text(
      css(".field-error"),
      "A count of Macrolophus needs a number for Whitefly too.",
    )
    enter(tab, [("Macrolophus", "")])
    tab.click("Save correction")
    expect saved_tallies(boss, bay_id) == [([none, 0], [none, 0])]
  })
}

test "a correction keeps a retired pest's figures" with test_tabs {
  play(() => {
    boss = grower()
    bay_id = bay_1(boss)
    report_all(boss, bay_id, "2027-03-01", 50, [40, 1_060], [20, 5])
    retire_pest(boss, mites)
    tab = boss.open_tab("/bays/{bay_id}?show=counts")
    tab.click("Correct Grower's count of Mar 1")
    expect tab.is_disabled("Mites found") and tab.is_disabled("Phytoseiulus: one more")
    enter(tab, [("Whitefly", "41")])
    tab.click("Save correction")
    expect table_row(tab, 1)[2..7] == ["50", "41", "20", "1,060", "5"]

    [count] = history_of(boss, bay_id).counts else never
    (changed, refusal) = each(
      (
        Report { ..count.report, pests: [41], predators: [20] },
        "Mites is no longer in use, so leave it at 1060.",
      ),
      (
        Report { ..count.report, predators: [20, 6] },
        "Phytoseiulus is no longer in use, so leave it at 5.",
      ),
    )
    expect correct_count(boss, count, it => { it = changed }) fails e and e.message == refusal
  })
}
