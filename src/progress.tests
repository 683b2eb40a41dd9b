import test_tabs { css }
import server/scenarios { becomes_true, kill, start, wait }
import ../share/dates { day }
import ../share/limits { Limits }
import ./main { play }
import ./helpers/accounts { grower, worker }
import ./helpers/counting { first_status, history_of, release, report }
import ./helpers/fixtures { busy_greenhouse, troubled_bay }
import ./helpers/screens { reasons, table_row }
import ./helpers/setup { retire, set_limits }

with scenarios

test "the advice goes by the pooled week, and not by anyone's own count" {
  play(() => {
    (boss, ann) = (grower(), worker("ann"))
    bay_id = troubled_bay(boss)
    expect first_status(ann) == :needs_release

    // That makes 1.2 a leaf, down from 2. The average of the two people's figures would be 2.
    report(ann, bay_id, "2027-03-01", 90, 90, 18)
    expect first_status(ann) == :turning
  })
}

test "a bay isn't recommended again until its waiting period is over, even after a restart" {
  play(() => {
    boss = grower()
    bay_id = troubled_bay(boss)
    release(boss, bay_id, "2027-03-01")
    release(boss, bay_id, "2027-01-05")
    kill()
    start([])
    expect first_status(boss) == :waiting
    wait(13 * 24h + 14h)
    expect first_status(boss) == :waiting  // It's 23:00 on March 14.
    wait(1h)
    expect first_status(boss) == :needs_release
  })
}

test "a release in one bay doesn't hold back another" {
  play(() => {
    boss = grower()
    _ = troubled_bay(boss)
    release(boss, boss.send(Server.bays.add("South")), "2027-03-01")
    expect first_status(boss) == :needs_release
  })
}

test "new limits apply at once" {
  play(() => {
    boss = grower()
    release(boss, troubled_bay(boss), "2027-02-22")
    set_limits(boss, Limits { waiting_days: 7 })
    expect first_status(boss) == :needs_release
    set_limits(boss, Limits { waiting_days: 7, pests_per_predator: 15 })
    expect first_status(boss) == :watch
  })
}

test "a bay's counts are listed by their day, and then by when they were reported" {
  play(() => {
    boss = grower()
    bay_id = boss.send(Server.bays.add("North"))
    for i, on in ["2027-02-26", "2027-03-01", "2027-02-23", "2027-02-26", "2027-02-01"] {
      report(boss, bay_id, on, i + 1, 0, 0)
    }

    history = history_of(boss, bay_id)
    expect history.counts.map(count => count.report.leaves) == [2, 4, 1, 3, 5]
  })
}

test "a retired bay isn't recommended" {
  play(() => {
    boss = grower()
    retire(boss, troubled_bay(boss))
    expect boss.send(Server.progress.overview()).bays.is_empty()
  })
}

// ## Through the page

test "the overview puts the bays that need help first, and says why" with test_tabs {
  play(() => {
    tab = busy_greenhouse().ann.open_tab("/")
    expect tab.texts(css("h1")) == ["Are the good bugs winning? In 2 of 8 bays."]
    expect tab.is_visible("A release of Macrolophus is recommended in Bay 2 and Bay 5.")
    expect tab.texts(css("article h2"))
      == ["Bay 2", "Bay 5", "Bay 3", "Bay 6", "Bay 7", "Bay 1", "Bay 4", "Nursery"]
    expect tab.texts(css("article .badge")) == [
      "Release recommended", "Release recommended", "Waiting after a release", "One to watch",
      "Needs a count", "Turning the corner", "Under control", "Not counted yet",
    ]

    expect reasons(tab, "Bay 2") == [
      "Whitefly rose from 1.20 to 2.40 per leaf.",
      "Whitefly per predator: 24, over the limit of 10.",
    ]
    expect reasons(tab, "Bay 5")
      == ["Whitefly rose from 0.08 to 0.26 per leaf.", "Whitefly were found, but no Macrolophus."]
    expect reasons(tab, "Bay 3")[2]
      == "Macrolophus released on Feb 24, so not recommended again before Mar 10."
    expect reasons(tab, "Bay 4") == [
      "Whitefly are level at 0.16 per leaf.",
      "Whitefly per predator: 1.3, within the limit of 10.",
    ]
    expect reasons(tab, "Bay 7") == [
      "Whitefly fell from 2.00 to 1.20 per leaf.",
      "Whitefly per predator: 3, within the limit of 10.",
      "Whitefly: Last counted 21 days ago. It needs a fresh count.",
    ]
    expect reasons(tab, "Nursery") == ["Nobody has counted Whitefly in this bay yet."]
  })
}

test "an open overview follows someone else's count" with test_tabs {
  play(() => {
    (boss, ann) = (grower(), worker("ann"))
    bay_id = troubled_bay(boss)
    tab = boss.open_tab("/")
    expect tab.texts(css("h1")) == ["Are the good bugs winning? Not yet."]
    report(ann, bay_id, "2027-03-01", 90, 90, 18)
    expect becomes_true(5s, () => tab.is_visible("North: Turning the corner"))
    expect tab.texts(css("h1")) == ["Are the good bugs winning? Yes, everywhere."]
  })
}

test "a recommendation that rests on counts from before the last release says so" with test_tabs {
  play(() => {
    boss = grower()
    bay_id = troubled_bay(boss)
    for on in ["2027-03-01", "2027-01-05"] { release(boss, bay_id, on) }
    set_limits(boss, Limits { waiting_days: 2 })
    wait(48h)
    tab = boss.open_tab("/")
    expect reasons(tab, "North")[2]
      == "Pests: Not counted since the last release. It needs a fresh count."
    report(boss, bay_id, "2027-03-02", 10, 30, 2)
    expect becomes_true(5s, () => reasons(tab, "North").size == 2)
    expect tab.texts(css("article .badge")) == ["Release recommended"]
  })
}

test "a bay is asked for a fresh count once it has missed a whole week" with test_tabs {
  play(() => {
    boss = grower()
    bay_id = boss.send(Server.bays.add("North"))
    report(boss, bay_id, "2027-02-21", 1_000, 1, 0)
    tab = boss.open_tab("/")
    expect reasons(tab, "North") == [
      "Pests are at <0.01 per leaf, in the first week counted.",
      "Pests were found, but no Predators.",
      "Pests: Last counted 8 days ago. It needs a fresh count.",
    ]

    report(boss, bay_id, "2027-02-22", 10, 0, 0)
    expect becomes_true(5s, () => reasons(tab, "North").last() == "No Pests were found.")
  })
}

test "rounding never makes the figures seem to contradict the advice" with test_tabs {
  play(() => {
    boss = grower()
    bay_id = boss.send(Server.bays.add("North"))
    report(boss, bay_id, "2027-02-28", 1_000, 1_000, 100)
    report(boss, bay_id, "2027-03-01", 1_000, 1_001, 100)
    expect reasons(boss.open_tab("/"), "North") == [
      "Pests rose by less than 0.01, to 1.00 per leaf.",
      "Pests per predator: just over 10, over the limit of 10.",
    ]
  })
}

test "a few pests aren't written as none, or their rise as a slight one" with test_tabs {
  play(() => {
    boss = grower()
    bay_id = boss.send(Server.bays.add("North"))
    report(boss, bay_id, "2027-02-28", 400, 2, 100)
    report(boss, bay_id, "2027-03-01", 400, 5, 120)
    expect reasons(boss.open_tab("/"), "North") == [
      "Pests rose by less than 0.01, to 0.01 per leaf.",
      "Pests per predator: <0.1, within the limit of 10.",
    ]
  })
}

test "a figure that's shown as a plain number agrees with the counts" with test_tabs {
  play(() => {
    (boss, limits) = (grower(), Limits { pests_per_predator: each(0.1, 2.5, 10) })
    set_limits(boss, limits)
    bay_id = boss.send(Server.bays.add("North"))
    var found = List<(Int, Int)>()
    for pests in [0, 1, 26, 251, 999] {
      for predators in [0, 1, 21, 100, 250] {
        on = day("2027-03-01").plus_days(-7 * found.size) else never
        report(boss, bay_id, "{on}", 900, pests, predators)
        found.push((pests, predators))
      }
    }

    (tab, tenths) =
      (boss.open_tab("/bays/{bay_id}?span=everything"), limits.pests_per_predator.units)
    for i, (pests, predators) in found {
      [.., pests_per_leaf, predators_per_leaf, ratio] = table_row(tab, i + 1) else never
      expect (pests_per_leaf == "0.00") == (pests == 0)
      expect (predators_per_leaf == "0.00") == (predators == 0)
      if ratio.to_float() is some(shown) {
        expect shown > 0.0
        expect (shown > F64(tenths) / 10.0) == (pests * 10 > predators * tenths)
      }
    }
  })
}

test "a bay's chart has a dot for each week, where its pooled figures put it" with test_tabs {
  play(() => {
    tab = busy_greenhouse().ann.open_tab("/")
    chart = "article[aria-label='Bay 3']"
    expect tab.texts(css("{chart} .tick.up")) == ["0", "1", "2", "3"]
    expect tab.texts(css("{chart} .tick.across")) == ["0", "0.05", "0.1", "0.15", "0.2"]
    expect tab.count(css("{chart} .dot")) == 5 and tab.count(css("{chart} .step")) == 4

    // That's 0.16 of 0.2 predators across, and 2.6 of 3 pests up.
    latest = css("{chart} .dot.latest")
    expect tab.attribute(latest, "cx") == "80.0%" and tab.attribute(latest, "cy") == "13.3%"
    expect tab.attribute(latest, "data-tip")
      == "Week of Mar 1: 2.60 Whitefly and 0.16 Macrolophus per leaf"

    // The release was in the week before, which had 0.06 predators and 2.1 pests.
    ring = css("{chart} .released")
    expect tab.attribute(ring, "cx") == "30.0%" and tab.attribute(ring, "cy") == "30.0%"

    // The last arrow starts there too, and points halfway to the latest week.
    arrow = css("{chart} .arrow[x1='30.0%']")
    expect tab.attribute(arrow, "x2") == "55.0%" and tab.attribute(arrow, "y2") == "21.7%"

    // The limit of 10 reaches the right edge at 2 pests, and all that's above it is too few.
    expect tab.attribute(css("{chart} .too-few"), "points") == "0,100 100.0,33.3 100.0,0 0,0"
    expect tab.count(css("article[aria-label='Bay 1'] .dot")) == 6  // It has seven weeks.
  })
}

// ## A bay's own screen

test "a bay's screen answers the three questions, and lists the figures behind them"
    with test_tabs {
  play(() => {
    tab = busy_greenhouse().ann.open_tab("/")
    tab.click("Bay 3: Waiting after a release")
    expect tab.texts(css(".answer")) == ["Yes", "Yes", "Yes"]
    expect tab.texts(css(".why")) == [
      "Whitefly rose from 2.10 to 2.60 per leaf. That's from the week of Feb 22 to that of Mar 1.",
      "Whitefly per predator: 16.3, over the limit of 10.",
      "Macrolophus released on Feb 24, so not recommended again before Mar 10.",
    ]

    expect table_row(tab, 1) == ["Mar 1, 2027", "50", "130", "8", "2.60", "0.16", "16.3"]
    expect table_row(tab, 5) == ["Feb 1, 2027", "50", "15", "0", "0.30", "0.00", "no predators"]
    tab.click("Counts")
    expect table_row(tab, 1)[..5] == ["Mar 1, 2027", "Bo", "30", "65", "6"]
    expect table_row(tab, 2)[..5] == ["Mar 1, 2027", "Ann", "20", "65", "2"]

    tab.visit("/")
    tab.click("Bay 6: One to watch")
    expect tab.texts(css(".answer")) == ["Yes", "No", "No"]
    expect tab.texts(css("td .badge")).is_empty()

    tab.visit("/")
    tab.click("Bay 1: Turning the corner")
    expect tab.texts(css(".answer")) == ["No", "No", "No"]
    expect tab.texts(css("td .badge")) == ["11.3", "16.7", "22.5", "22.5", "20"]
  })
}

test "each status has its own answers and conclusion on the bay's screen" with test_tabs {
  play(() => {
    ann = busy_greenhouse().ann
    tab = ann.open_tab("/")
    for (link, answers, conclusion) in [
      ("Bay 2: Release recommended", "Yes Yes No", "so this bay needs a release."),
      ("Bay 3: Waiting after a release", "Yes Yes Yes", "hasn't had time to work."),
      ("Bay 6: One to watch", "Yes No No", "but keep an eye on this bay."),
      ("Bay 7: Needs a count", "No No No", "there's no telling who's winning here."),
      ("Bay 1: Turning the corner", "No No No", "Macrolophus are winning here."),
      ("Bay 4: Under control", "No No No", "and haven't been seen to rise."),
    ] {
      tab.visit("/")
      tab.click(link)
      expect tab.texts(css(".answer")).join(" ") == answers
      expect tab.has_text(css(".conclusion"), conclusion)
    }
  })
}

test "a bay where nothing was found isn't said to have predators" with test_tabs {
  play(() => {
    boss = grower()
    bay_id = boss.send(Server.bays.add("North"))
    report(boss, bay_id, "2027-02-28", 10, each(0, 9), 0)
    report(boss, bay_id, "2027-03-01", 10, 0, 0)
    [conclusion] = boss.open_tab("/bays/{bay_id}").texts(css(".conclusion")) else never
    expect not conclusion.contains("enough predators")
  })
}

test "one week of pests with no predators is one to watch, and too soon to call a rise"
    with test_tabs {
  play(() => {
    boss = grower()
    bay_id = boss.send(Server.bays.add("North"))
    report(boss, bay_id, "2027-03-01", 100, 1, 0)
    tab = boss.open_tab("/bays/{bay_id}")
    expect tab.texts(css("header .badge")) == ["One to watch"]
    expect tab.texts(css(".answer")) == ["Too soon", "Yes", "No"]
  })
}

test "both screens show the wait on its last day, and not on the day after" with test_tabs {
  play(() => {
    boss = grower()
    bay_id = troubled_bay(boss)
    release(boss, bay_id, "2027-02-16")
    tab = boss.open_tab("/")
    expect reasons(tab, "North")[2..]
      == ["Predators released on Feb 16, so not recommended again before Mar 2."]
    tab.click("North: Waiting after a release")
    expect tab.texts(css(".answer")) == ["Yes", "Yes", "Yes"]

    wait(24h)
    tab.visit("/")
    expect reasons(tab, "North").size == 2
    tab.click("North: Release recommended")
    expect tab.texts(css(".answer")) == ["Yes", "Yes", "No"]
    expect tab.texts(css(".why"))[2] == "The last release of Predators was on Feb 16, 2027."
  })
}

test "a thin week is listed and charted, and is marked in both" with test_tabs {
  play(() => {
    boss = grower()
    bay_id = boss.send(Server.bays.add("North"))
    report(boss, bay_id, "2027-02-15", 9, 18, 9)
    report(boss, bay_id, "2027-02-22", 10, 10, 5)
    tab = boss.open_tab("/bays/{bay_id}")
    expect table_row(tab, 1)[..2] == ["Feb 22, 2027", "10"]
    expect table_row(tab, 2) == ["Feb 15, 2027 Thin", "9", "18", "9", "2.00", "1.00", "2"]
    expect tab.count(css(".dot")) == 2
    expect tab.attribute(css(".dot.thin"), "data-tip")
      == "Week of Feb 15: 2.00 Pests and 1.00 Predators per leaf. Thin, with 9 of 10 leaves"

    (min_leaves, thin_weeks) = each((9, 0), (11, 2))
    set_limits(boss, Limits { min_leaves })
    wait(5s)
    expect tab.count(css("td .badge")) == thin_weeks
    tab.visit("/")
    expect tab.count(css(".dot.thin")) == thin_weeks
  })
}

test "a longer span shows more of the path, in whole weeks" with test_tabs {
  play(() => {
    boss = grower()
    bay_id = boss.send(Server.bays.add("North"))
    for week in 0..27 {
      sunday = day("2027-02-28").plus_days(-7 * week) else never
      for on in [sunday, sunday.monday()] { report(boss, bay_id, "{on}", 10, week, 1) }
    }

    tab = boss.open_tab("/bays/{bay_id}")
    expect tab.count(css(".dot")) == 13 and tab.is_visible("Week by week, since Nov 30, 2026")
    expect table_row(tab, 13)[..3] == ["Nov 30, 2026", "20", "24"]
    expect tab.texts(css(".chart .date")) == ["Nov 30", "Feb 22"]
    tab.click("26 weeks")
    expect tab.count(css(".dot")) == 26
    tab.click("All")
    expect tab.count(css(".dot")) == 27
  })
}

test "a retired bay keeps its history, but gets no advice" with test_tabs {
  play(() => {
    boss = grower()
    bay_id = troubled_bay(boss)
    retire(boss, bay_id)
    tab = boss.open_tab("/bays/{bay_id}")
    expect tab.texts(css("header .badge")) == ["Retired"] and tab.count(css(".dot")) == 2
    expect tab.texts(css(".answer")).is_empty() and not tab.is_visible("Report a count")
  })
}

test "an uncounted bay and an unknown one each say so" with test_tabs {
  play(() => {
    boss = grower()
    tab = boss.open_tab("/bays/{boss.send(Server.bays.add("North"))}")
    expect tab.is_visible("There's no advice on Pests until they've been counted in this bay.")
    tab.visit("/bays/nowhere")
    expect tab.texts(css("h1")) == ["There's no such bay."]
  })
}

test "a new greenhouse tells the grower how to begin, and a worker to wait" with test_tabs {
  play(() => {
    (boss, ann) = (grower().open_tab("/"), worker("ann").open_tab("/"))
    expect boss.texts(css("h1")) == ["Are the good bugs winning? It's too soon to say."]
    boss.click("List your bays")
    expect boss.is_visible("There are no bays yet.")
    expect ann.is_visible("The grower hasn't listed any bays yet.")
    ann.visit("/count")
    expect ann.is_visible("There's nothing to count until the grower has listed the bays.")
  })
}
