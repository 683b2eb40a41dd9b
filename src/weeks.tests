// How thin weeks and old counts bear on the advice. Today is Monday, March 1, 2027.
import test_tabs { BrowserTab, css }
import server/scenarios { wait }
import ../share/limits { Limits }
import ./bays
import ./greenhouse { Settings }
import ./main { play }
import ./helpers/accounts { grower, worker }
import ./helpers/counting { first_status, release, report }
import ./helpers/fixtures { north_with }
import ./helpers/screens { badge, reasons }
import ./helpers/setup { choose, set_limits }

with scenarios

test "clean leaves don't withdraw a recommendation until they fill the week" with test_tabs {
  play(() => {
    (boss, ann, bo) = (grower(), worker("Ann"), worker("Bo"))
    bay_id = north_with(boss, [("2027-02-15", 100, 300, 0), ("2027-02-22", 100, 900, 0)])
    (overview, screen) = (boss.open_tab("/"), boss.open_tab("/bays/{bay_id}"))
    expect badge(overview) == "Release recommended"

    for (who, leaves, so_far) in [(ann, 1, 1), (copy bo, 8, 9)] {
      report(who, bay_id, "2027-03-01", leaves, 0, 0)
      expect badge(overview) == "Release recommended" and badge(screen) == "Release recommended"
      expect reasons(overview, "North") == [
        "Pests rose from 3.00 to 9.00 per leaf.",
        "Pests were found, but no Predators.",
        "Pests: This week has {so_far} of 10 leaves so far.",
      ]

      expect screen.texts(css(".why"))[..2] == [
        "Pests rose from 3.00 to 9.00 per leaf. That's from the week of Feb 15 to that of Feb 22.",
        "Pests were found, but no Predators.",
      ]
    }

    report(bo, bay_id, "2027-03-01", 1, 0, 0)
    expect badge(overview) == "Turning the corner" and badge(screen) == "Turning the corner"
    expect reasons(overview, "North")
      == ["Pests fell from 9.00 to 0.00 per leaf.", "No Pests were found."]
  })
}

test "a thin week warns, and says why, until it's corrected" with test_tabs {
  play(() => {
    (boss, ann) = (grower(), worker("Ann"))
    bay_id = north_with(boss, [("2027-02-15", 50, 40, 10), ("2027-02-22", 50, 20, 10)])
    (overview, screen) = (boss.open_tab("/"), ann.open_tab("/bays/{bay_id}?show=counts"))
    expect badge(overview) == "Turning the corner"

    report(ann, bay_id, "2027-03-01", 3, 2, 0)
    warning = "This week is thin, but it has Pests and no Predators."
    expect badge(overview) == "One to watch" and badge(screen) == "One to watch"
    expect reasons(overview, "North") == [
      "Pests fell from 0.80 to 0.40 per leaf.",
      "Pests per predator: 2, within the limit of 10.",
      "Pests: This week has 3 of 10 leaves so far.",
      warning,
    ]
    expect screen.is_visible(warning)

    screen.click("Correct Ann's count of Mar 1")
    screen.type("Predators found", "1")
    screen.click("Save correction")
    expect badge(overview) == "Turning the corner"
    expect not overview.is_visible(warning) and not screen.is_visible(warning)
  })
}

test "an earlier thin week's warning names the week, and gives its ratio" with test_tabs {
  play(() => {
    boss = grower()
    _ = north_with(boss, [("2027-02-15", 50, 20, 10), ("2027-02-23", 9, 25, 2)])
    expect reasons(boss.open_tab("/"), "North") == [
      "Pests are at 0.40 per leaf, in the only full week.",
      "Pests per predator: 2, within the limit of 10.",
      "The week of Feb 22 is thin, but it has 12.5 Pests per predator, over the limit of 10.",
      "Pests: Last had a full week 14 days ago. It needs a fresh count.",
    ]
  })
}

test "the advice goes by full weeks that are further back than the chart" with test_tabs {
  play(() => {
    boss = grower()
    thin_weeks = each(7, 14)  // The overview charts 6 weeks, and the bay's screen 13.
    (earlier, later) = if thin_weeks == 7 {
      ("2026-12-07", "2026-12-14")
    } else {
      ("2026-06-01", "2026-11-23")
    }

    bay_id = north_with(boss, [(earlier, 50, 10, 0), (later, 50, 30, 0)])
    for ago in 0..thin_weeks {
      monday = Date { year: 2027, month: 3, day: 1 }.plus_days(-7 * ago) else never
      report(boss, bay_id, "{monday}", 1, 0, 0)
    }

    (overview, screen) = (boss.open_tab("/"), boss.open_tab("/bays/{bay_id}"))
    for tab in [overview, screen] {
      expect badge(tab) == "Release recommended"
      expect tab.has_text(css("main"), "Pests rose from 0.20 to 0.60 per leaf.")
      expect tab.has_text(css("main"), "It needs a fresh count.")
    }

    expect overview.count(css(".dot")) == 6 and overview.count(css(".dot.thin")) == 6
    release(boss, bay_id, "2027-02-24")
    for tab in [overview, screen] { expect badge(tab) == "Waiting after a release" }
  })
}

test "a new minimum applies at once" {
  play(() => {
    boss = grower()
    _ = north_with(boss, [("2027-02-22", 50, 100, 2), ("2027-03-01", 20, 60, 1)])
    expect first_status(boss) == :needs_release
    set_limits(boss, Limits { min_leaves: 20 })
    expect first_status(boss) == :needs_release
    set_limits(boss, Limits { min_leaves: 21 })
    expect first_status(boss) == :watch
  })
}

test "with no full week, it's too soon to answer, but a thin one still warns" with test_tabs {
  play(() => {
    boss = grower()
    tab = boss.open_tab("/bays/{north_with(boss, [("2027-03-01", 5, 1, 0)])}")
    expect badge(tab) == "One to watch"
    expect tab.texts(css(".answer")) == ["Too soon", "Too soon", "No"]
    expect tab.texts(css(".why"))[..2]
      == ["No week has enough leaves to go by yet.", "A week needs 10 leaves to tell."]
    expect tab.is_visible("This week is thin, but it has Pests and no Predators.")
  })
}

test "a bay that's far over the ratio but not rising is only one to watch" {
  play(() => {
    boss = grower()
    _ = north_with(boss, [("2027-02-22", 50, 2_500, 0), ("2027-03-01", 50, 2_500, 0)])
    expect first_status(boss) == :watch
  })
}

// ## Old counts

fn verdict(tab: BrowserTab) -> Text {
  tab.texts(css("h1"))[0].replace("Are the good bugs winning? ", "")
}

test "a bay stops winning once it has missed a whole week, and one leaf doesn't help"
    with test_tabs {
  play(() => {
    boss = grower()
    choose(boss, Settings { zone: "Pacific/Honolulu" })  // It's 23:00 on February 28 there.
    bay_id = north_with(boss, [("2027-02-08", 50, 40, 10), ("2027-02-21", 50, 20, 10)])
    tab = boss.open_tab("/")
    expect badge(tab) == "Turning the corner" and verdict(tab) == "Yes, everywhere."

    wait(1h)
    tab.reload()
    expect badge(tab) == "Needs a count" and verdict(tab) == "It's too soon to say."
    expect reasons(tab, "North")[2..] == ["Pests: Last counted 8 days ago. It needs a fresh count."]

    report(boss, bay_id, "2027-03-01", 1, 0, 0)
    expect badge(tab) == "Needs a count" and verdict(tab) == "It's too soon to say."
    expect reasons(tab, "North")[2..] == [
      "Pests: This week has 1 of 10 leaves so far.",
      "Pests: Last had a full week 8 days ago. It needs a fresh count.",
    ]

    report(boss, boss.send(Server.bays.add("South")), "2027-03-01", 50, 5, 5)
    expect badge(tab) == "Needs a count, Under control" and verdict(tab) == "In 1 of 2 bays."
  })
}

test "a bay with only a thin week needs a count, unlike one with none" with test_tabs {
  play(() => {
    boss = grower()
    bay_id = north_with(boss, [])
    tab = boss.open_tab("/")
    expect badge(tab) == "Not counted yet"
    report(boss, bay_id, "2027-03-01", 5, 1, 1)
    expect badge(tab) == "Needs a count"
    expect reasons(tab, "North") == [
      "No week has enough leaves to go by yet.",
      "Pests: This week has 5 of 10 leaves so far.",
      "Pests: It needs a fresh count.",
    ]
  })
}

test "a thin week isn't the fresh count that's asked for after a release" with test_tabs {
  play(() => {
    boss = grower()
    set_limits(boss, Limits { waiting_days: 2 })
    bay_id = north_with(boss, [("2027-02-15", 10, 20, 0), ("2027-02-22", 10, 30, 0)])
    release(boss, bay_id, "2027-02-24")
    report(boss, bay_id, "2027-03-01", 9, 90, 0)
    tab = boss.open_tab("/")
    expect reasons(tab, "North")[2..] == [
      "Pests: This week has 9 of 10 leaves so far.",
      "Pests: Too few leaves counted since the last release. It needs a fresh count.",
    ]

    report(boss, bay_id, "2027-03-01", 1, 10, 0)
    expect badge(tab) == "Release recommended" and reasons(tab, "North").size == 2
  })
}
