// Bays with several pests. Today is Monday, March 1, 2027. Whitefly has a ratio of 10, and is eaten
// by Macrolophus, which has a wait of 14 days. Mites have 5, and Phytoseiulus has 7 days.
import test_tabs { BrowserTab, css }
import server/scenarios { TestClient, wait }
import ../share/advice { Status }
import ../share/reports { Insects }
import ./main { play }
import ./helpers/accounts { grower, worker }
import ./helpers/counting {
  correct_count, first_bay, first_status, history_of, latest_count, release, report_all,
}
import ./helpers/fixtures {
  add_tuta, bay_1, macrolophus, mites, north_with_mites, phytoseiulus, tuta, whitefly,
}
import ./helpers/screens { pest_tab, reasons, table_row, tally_labels }
import ./helpers/setup { begin_crop, edit_pest, retire, retire_pest }

with scenarios

// Whitefly is falling in this bay, and mites are rising.
fn mites_rising(boss: TestClient) -> Text {
  bay_id = bay_1(boss)
  report_all(boss, bay_id, "2027-02-22", 50, [100, 10], [16, 4])
  report_all(boss, bay_id, "2027-03-01", 50, [40, 60], [20, 5])
  bay_id
}

// Both whitefly and Tuta are rising in this one.
fn both_rising(boss: TestClient) -> Text {
  bay_id = bay_1(boss)
  add_tuta(boss)
  report_all(boss, bay_id, "2027-02-22", 50, [50, none, 5], [5])
  report_all(boss, bay_id, "2027-03-01", 50, [80, none, 15], [6])
  report_all(boss, bay_id, "2027-03-01", 30, [60], [4])
  bay_id
}

// The bay's status, and then each pest's.
fn statuses(who: TestClient) -> (Status, List<Status>) {
  bay = first_bay(who)
  (bay.status, bay.pests.map(pest => pest.advice.status))
}

// Each week's leaves, pests and predators.
fn weeks_of(who: TestClient, bay_id: Str, pest_id: Int) -> List<(Int, Int, Int)> {
  pest = copy history_of(who, bay_id).bay.pests[pest_id]
  pest.trail.weeks.map(week => (week.leaves, week.pests, week.predators))
}

test "a pest that's falling doesn't hide one that's rising, and each has its own ratio" {
  play(() => {
    boss = grower()
    _ = mites_rising(boss)
    expect statuses(boss) == (:needs_release, [:turning, :needs_release])
    expect first_bay(boss).recommended == [phytoseiulus]
    edit_pest(boss, mites, ratio: 12)
    expect statuses(boss) == (:watch, [:turning, :watch]) and first_bay(boss).recommended.is_empty()
  })
}

test "a release starts only its own predator's wait" {
  play(() => {
    boss = grower()
    bay_id = mites_rising(boss)
    expect release(
      worker("Ann"),
      bay_id,
      "2027-03-01",
      predator_id: each(macrolophus, phytoseiulus),
    ) fails e and e.kind is :forbidden
    release(boss, bay_id, "2027-03-01", predator_id: macrolophus)
    expect first_status(boss) == :needs_release
    release(boss, bay_id, "2027-02-23", predator_id: phytoseiulus)
    expect first_status(boss) == :waiting and first_bay(boss).recommended.is_empty()
    wait(24h)
    expect first_status(boss) == :needs_release
  })
}

test "a pest's week has just the counts that looked for it" {
  play(() => {
    (boss, ann, bo) = (grower(), worker("Ann"), worker("Bo"))
    bay_id = bay_1(boss)
    report_all(boss, bay_id, "2027-02-22", 20, [none, 20], [none, 2])
    report_all(ann, bay_id, "2027-03-01", 10, [5, 30], [1, 2])
    report_all(bo, bay_id, "2027-03-01", 90, [9], [3])
    expect weeks_of(boss, bay_id, whitefly) == [(100, 14, 4)]
    expect weeks_of(boss, bay_id, mites) == [(20, 20, 2), (10, 30, 2)]
    expect statuses(boss) == (:needs_release, [:under_control, :needs_release])

    correct_count(bo, latest_count(bo, bay_id), it => {
      (it.pests, it.predators) = ([9, 0], [3, 0])
    })

    expect weeks_of(boss, bay_id, mites) == [(20, 20, 2), (100, 30, 2)]
    expect statuses(boss) == (:watch, [:under_control, :watch])
  })
}

test "a shared predator counts in full for each of its pests, and one release serves both" {
  play(() => {
    boss = grower()
    bay_id = both_rising(boss)
    expect weeks_of(boss, bay_id, whitefly) == [(50, 50, 5), (80, 140, 10)]
    expect weeks_of(boss, bay_id, tuta) == [(50, 5, 5), (50, 15, 6)]
    expect statuses(boss) == (:needs_release, [:needs_release, :uncounted, :needs_release])
    expect first_bay(boss).recommended == [macrolophus]
    release(boss, bay_id, "2027-03-01", predator_id: macrolophus)
    expect statuses(boss) == (:waiting, [:waiting, :uncounted, :waiting])
  })
}

test "a bay isn't winning until every pest in use has been counted in full" {
  play(() => {
    boss = grower()
    bay_id = bay_1(boss)
    expect statuses(boss) == (:uncounted, [:uncounted, :uncounted])
    report_all(boss, bay_id, "2027-03-01", 50, [5], [5])
    expect statuses(boss) == (:needs_count, [:under_control, :uncounted])
    report_all(boss, bay_id, "2027-03-01", 6, [none, 0], [none, 0])
    expect statuses(boss) == (:needs_count, [:under_control, :needs_count])
    report_all(boss, bay_id, "2027-03-01", 4, [none, 0], [none, 0])
    expect first_status(boss) == :under_control
    add_tuta(boss)
    expect first_status(boss) == :needs_count
    retire_pest(boss, tuta)
    expect first_status(boss) == :under_control
  })
}

test "a retired pest has no say, and has its history when it's brought back" {
  play(() => {
    boss = grower()
    bay_id = mites_rising(boss)
    retire_pest(boss, mites)
    expect statuses(boss) == (:turning, [:turning])
    history = history_of(boss, bay_id)
    expect history.bay.status == :turning and history.bay.recommended.is_empty()
    expect weeks_of(boss, bay_id, mites) == [(50, 10, 4), (50, 60, 5)]

    correct_count(boss, latest_count(boss, bay_id), it => { it.pests[whitefly] = 41 })
    retire_pest(boss, mites, is_retired: false)
    expect first_status(boss) == :needs_release
    expect weeks_of(boss, bay_id, mites) == [(50, 10, 4), (50, 60, 5)]
  })
}

test "a pest is advised on its own weeks, however many later ones lack it" {
  play(() => {
    boss = grower()
    bay_id = bay_1(boss)
    report_all(boss, bay_id, "2026-06-01", 10, [none, 10], [none, 1])
    report_all(boss, bay_id, "2026-06-08", 10, [none, 20], [none, 1])
    for ago in 0..15 {
      monday = Date { year: 2027, month: 3, day: 1 }.plus_days(-7 * ago) else never
      report_all(boss, bay_id, "{monday}", 10, [0], [0])
    }

    expect statuses(boss) == (:needs_release, [:under_control, :needs_release])
    expect history_of(boss, bay_id).counts.size == 13 + 2
  })
}

// ## The overview

fn headline(tab: BrowserTab) -> Text { tab.texts(css(".headline strong")).join("") }

test "a card names each pest's status, and charts the most urgent" with test_tabs {
  play(() => {
    boss = grower()
    _ = mites_rising(boss)
    tab = boss.open_tab("/")
    expect headline(tab) == "A release of Phytoseiulus is recommended in Bay 1."
    expect tab.texts(css("article .badge")) == ["Release recommended"]
    expect tab.texts(css(".pests dt, .pests dd"))
      == ["Whitefly", "Turning the corner", "Mites", "Release recommended"]
    expect tab.texts(css(".axis-title")) == ["↑ Mites per leaf", "Phytoseiulus per leaf →"]
    expect tab.attribute(css(".dot.latest"), "data-tip")
      == "Week of Mar 1: 1.20 Mites and 0.10 Phytoseiulus per leaf"
    expect reasons(tab, "Bay 1")
      == ["Mites rose from 0.20 to 1.20 per leaf.", "Mites per predator: 12, over the limit of 5."]
    expect tab.texts(css(".key li"))[0] == "Too few predators"  // The two pests' ratios differ.
  })
}

test "the overview's key gives the ratio only if every pest in use has the same" with test_tabs {
  play(() => {
    boss = grower()
    _ = north_with_mites(boss, [("2027-03-01", (20, 2), (3, 1))])
    tab = boss.open_tab("/")
    expect tab.texts(css(".key li"))[0] == "Too few predators"
    edit_pest(boss, mites, ratio: 10)
    wait(5s)
    expect tab.texts(css(".key li"))[0] == "Over 10 pests per predator"
    edit_pest(boss, mites, ratio: 5)
    retire_pest(boss, whitefly)
    wait(5s)
    expect tab.texts(css(".key li"))[0] == "Over 5 pests per predator"
  })
}

test "the headline names each predator once, with its bays, and a tie goes to the first pest"
    with test_tabs {
  play(() => {
    boss = grower()
    _ = both_rising(boss)
    tab = boss.open_tab("/")
    expect headline(tab) == "A release of Macrolophus is recommended in Bay 1."
    expect reasons(tab, "Bay 1") == [
      "Whitefly rose from 1.00 to 1.75 per leaf.",
      "Whitefly per predator: 14, over the limit of 10.",
    ]

    bay_2 = boss.send(Server.bays.add("Bay 2"))
    report_all(boss, bay_2, "2027-02-22", 10, [none, 1, 1], [0, 0])
    report_all(boss, bay_2, "2027-03-01", 10, [none, 2, 2], [0, 0])
    wait(5s)
    expect headline(tab)
      == "A release of Macrolophus is recommended in Bay 1 and Bay 2. A release of Phytoseiulus is recommended in Bay 2."
  })
}

test "the headline gives the all-clear only once every pest has been counted" with test_tabs {
  play(() => {
    boss = grower()
    bay_id = bay_1(boss)
    report_all(boss, bay_id, "2027-03-01", 50, [5], [5])
    tab = boss.open_tab("/")
    expect tab.has_text(css("h1"), "It's too soon to say.")
    expect tab.texts(css("article .badge, .pests dd"))
      == ["Needs a count", "Under control", "Not counted yet"]
    expect reasons(tab, "Bay 1") == ["Nobody has counted Mites in this bay yet."]

    report_all(boss, bay_id, "2027-03-01", 6, [none, 0], [none, 0])
    wait(5s)
    expect reasons(tab, "Bay 1").has("Mites: This week has 6 of 10 leaves so far.")
    report_all(boss, bay_id, "2027-03-01", 4, [none, 0], [none, 0])
    wait(5s)
    expect tab.has_text(css("h1"), "Yes, everywhere.")
  })
}

// The most urgent pest in this bay is whitefly, whatever is then counted of the others.
fn whitefly_rising(boss: TestClient) -> Text {
  bay_id = bay_1(boss)
  report_all(boss, bay_id, "2027-02-22", 50, [20], [1])
  report_all(boss, bay_id, "2027-03-01", 50, [60], [2])
  bay_id
}

// What Bay 1's card says after its two reasons about whitefly, once the page has caught up.
fn notices(tab: BrowserTab) -> List<Text> {
  wait(5s)
  expect tab.texts(css(".axis-title"))[0] == "↑ Whitefly per leaf"
  lines = reasons(tab, "Bay 1")
  expect lines[..2] == [
    "Whitefly rose from 0.40 to 1.20 per leaf.",
    "Whitefly per predator: 30, over the limit of 10.",
  ]
  lines[2..]
}

const both_recommended = "A release of Macrolophus is recommended in Bay 1. A release of Phytoseiulus is recommended in Bay 1."

test "a card warns of last summer's counts of a pest that it doesn't chart" with test_tabs {
  play(() => {
    boss = grower()
    bay_id = whitefly_rising(boss)
    report_all(boss, bay_id, "2026-08-24", 50, [none, 10], [none, 1])
    report_all(boss, bay_id, "2026-08-31", 50, [none, 60], [none, 1])
    tab = boss.open_tab("/")
    expect headline(tab) == both_recommended
    expect notices(tab) == ["Mites: Last counted 182 days ago. It needs a fresh count."]

    report_all(boss, bay_id, "2027-03-01", 6, [none, 0], [none, 0])
    expect notices(tab) == [
      "Mites: This week has 6 of 10 leaves so far.",
      "Mites: Last had a full week 182 days ago. It needs a fresh count.",
    ]

    report_all(boss, bay_id, "2027-03-01", 4, [none, 0], [none, 0])
    expect notices(tab).is_empty() and tab.texts(css(".pests dd"))[1] == "Turning the corner"
    expect headline(tab) == "A release of Macrolophus is recommended in Bay 1."
  })
}

test "a card says that a pest hasn't been counted since its release, until it's retired"
    with test_tabs {
  play(() => {
    boss = grower()
    bay_id = whitefly_rising(boss)
    report_all(boss, bay_id, "2027-02-15", 50, [none, 10], [none, 1])
    report_all(boss, bay_id, "2027-02-22", 50, [none, 60], [none, 1])
    release(boss, bay_id, "2027-02-22", predator_id: phytoseiulus)
    tab = boss.open_tab("/")
    expect headline(tab) == both_recommended
    expect notices(tab) == ["Mites: Not counted since the last release. It needs a fresh count."]
    retire_pest(boss, mites)
    expect notices(tab).is_empty() and not tab.has_text(css("article"), "Mites")
  })
}

test "pests with the same message share a line" with test_tabs {
  play(() => {
    boss = grower()
    bay_id = whitefly_rising(boss)
    add_tuta(boss)
    report_all(boss, bay_id, "2027-02-15", 50, [none, 0, 0], [0, 0])
    report_all(boss, bay_id, "2027-03-01", 6, [none, 0], [none, 0])
    report_all(boss, bay_id, "2027-03-01", 7, [none, none, 0], [0])
    expect notices(boss.open_tab("/")) == [
      "Mites: This week has 6 of 10 leaves so far.",
      "Tuta: This week has 7 of 10 leaves so far.",
      "Mites and Tuta: Last had a full week 14 days ago. It needs a fresh count.",
    ]
  })
}

table When  | day: Str {
  today     | "2027-03-01"
  last_week | "2027-02-22"
  lately    | "2027-02-15"
  long_ago  | "2026-08-31"
}

type PestId = Int where 0 <= it <= 2

type Event =
  | count(When, pests: List<PestId>, is_thin: Bool, found: u8)
  | release(When, is_first: Bool)

type Events = List<Event> where it.size <= 10

fn happen(boss: TestClient, bay_id: Str, event: Event) {
  match event {
    :count(when, ids, is_thin, found) => if not ids.is_empty() {
      pests = List<Insects?>.filled_by(3, id => if ids.has(id) { some(found) } else { none })
      predators: List<Insects?> = [
        if ids.has(whitefly) or ids.has(tuta) { 1 } else { none },
        if ids.has(mites) { 1 } else { none },
      ]
      report_all(boss, bay_id, when.day, if is_thin { 3 } else { 50 }, pests, predators)
    }
    :release(when, is_first) => release(
      boss,
      bay_id,
      when.day,
      predator_id: if is_first { macrolophus } else { phytoseiulus },
    )
  }
}

fn is_about_counting(line: Str) -> Bool {
  line.contains("fresh count") or line.contains("leaves so far")
}

test "a card says all that each pest's own tab does about counting it, and no more" (
  events: Events,
  retired: PestId?,
) with test_tabs {
  set_time_limit(2m)
  play(() => {
    boss = grower()
    bay_id = bay_1(boss)
    add_tuta(boss)
    for event in events { happen(boss, bay_id, event) }
    if retired is some(id) { retire_pest(boss, id) }

    tab = boss.open_tab("/")
    lines = reasons(tab, "Bay 1").filter(line => is_about_counting(line))
    for id, name in ["Whitefly", "Mites", "Tuta"] {
      on_card = lines.filter_map(line => {
        (names, message) = line.cut_text(": ")
        if names.contains(name) { Text(try message) } else { none }
      })

      if id == retired {
        expect on_card.is_empty()
      } else {
        tab.visit("/bays/{bay_id}?pest={id}")
        expect on_card == tab.texts(css(".summary p")).filter(line => is_about_counting(line))
      }
    }
  })
}

// ## A bay's own screen

test "a bay's screen opens on the most urgent pest, and offers the others" with test_tabs {
  play(() => {
    boss = grower()
    bay_id = mites_rising(boss)
    release(boss, bay_id, "2027-02-22", predator_id: macrolophus)
    tab = boss.open_tab("/bays/{bay_id}")
    expect tab.texts(css(".pest-label"))
      == ["Whitefly Turning the corner", "Mites Release recommended"]
    expect tab.texts(css(".conclusion"))
      == ["Mites are rising and Phytoseiulus are too few, so this bay needs a release."]
    expect tab.texts(css(".why"))[2] == "No Phytoseiulus have been released here."
    expect tab.texts(css("th"))[2..]
      == ["Mites", "Phytoseiulus", "Mites per leaf", "Phytoseiulus per leaf", "Mites per predator"]
    expect table_row(tab, 1) == ["Mar 1, 2027", "50", "60", "5", "1.20", "0.10", "12"]
    expect tab.count(css(".chart .released")) == 0

    tab.click(pest_tab("Whitefly"))
    if each(false, true) { tab.reload() }
    expect tab.texts(css("header .badge")) == ["Release recommended"]
    expect tab.texts(css("dt"))
      == ["Are Whitefly rising?", "Are Macrolophus too few?", "Is it in a waiting period?"]
    expect tab.texts(css(".answer")) == ["No", "No", "Yes"]
    expect tab.texts(css(".key li"))[0] == "Over 10 pests per predator"
    expect table_row(tab, 1) == ["Mar 1, 2027", "50", "40", "20", "0.80", "0.40", "2"]
    expect tab.count(css(".chart .released")) == 1
  })
}

test "a pest's tab says Yes about a waiting period exactly while one runs" (
  events: Events,
  crop: When?,
  is_retired: Bool,
) with test_tabs {
  set_time_limit(2m)
  play(() => {
    boss = grower()
    bay_id = bay_1(boss)
    add_tuta(boss)
    for event in events { happen(boss, bay_id, event) }
    if crop is some(when) { begin_crop(boss, bay_id, when.day) }
    if is_retired { retire(boss, bay_id) }

    // Macrolophus has 14 days, so a release last week still holds. Phytoseiulus's 7 ended today.
    first_waits = events.any(it => it is :release(:today | :last_week, true))
    second_waits = events.any(it => it is :release(:today, false))
    for id, is_waiting in [first_waits, second_waits, first_waits] {
      tab = boss.open_tab("/bays/{bay_id}?pest={id}")
      expect (tab.texts(css(".answer")).last() == "Yes") == is_waiting
      expect tab.has_text(css(".summary"), "not recommended again before") == is_waiting
    }
  })
}

test "a retired pest's weeks can still be seen, but it isn't counted" with test_tabs {
  play(() => {
    boss = grower()
    bay_id = mites_rising(boss)
    add_tuta(boss)
    for id in [mites, tuta] { retire_pest(boss, id) }
    tab = boss.open_tab("/bays/{bay_id}")
    expect tab.texts(css("header .badge")) == ["Turning the corner"]
    expect tab.texts(css(".pest-label")) == ["Whitefly Turning the corner", "Mites Retired"]
    tab.click(pest_tab("Mites"))
    expect tab.is_visible("This pest is retired, so it gets no advice. Its history is kept.")
    expect tab.count(css(".dot")) == 2 and tab.texts(css(".answer")).is_empty()
    expect table_row(tab, 2)[..4] == ["Feb 22, 2027", "50", "10", "4"]

    tab.click("Report a count")
    expect tally_labels(tab) == ["Whitefly", "Macrolophus"]
  })
}

test "a retired pest's tab asks about a wait, and nothing else, until that ends" with test_tabs {
  play(() => {
    boss = grower()
    bay_id = north_with_mites(boss, [("2027-02-22", (20, 5), (10, 1))])
    release(boss, bay_id, "2027-02-27", predator_id: phytoseiulus)
    retire_pest(boss, mites)
    question: List<Text> = [
      "Is it in a waiting period?",
      "Yes",
      "Phytoseiulus released on Feb 27, so not recommended again before Mar 6.",
    ]

    // That's on March 1, 5 and 6.
    for (days_later, expected) in [(0, copy question), (4, question), (1, [])] {
      wait(days_later * 24h)
      tab = boss.open_tab("/bays/{bay_id}?pest={mites}")
      expect tab.is_visible("This pest is retired, so it gets no advice. Its history is kept.")
      expect tab.texts(css(".summary dt, .summary dd")) == expected
      tab.close()
    }
  })
}

test "a retired bay opens on a pest that it offers" with test_tabs {
  play(() => {
    boss = grower()
    bay_id = bay_1(boss)
    report_all(boss, bay_id, "2027-03-01", 10, [none, 3], [none, 1])
    retire_pest(boss, whitefly)
    retire(boss, bay_id)
    tab = boss.open_tab("/bays/{bay_id}?pest={each(0, 9)}")
    expect tab.texts(css(".axis-title"))[0] == "↑ Mites per leaf"
    expect tab.is_visible("This bay is retired, so it gets no advice. Its history is kept.")
  })
}

test "the release form starts on the recommended predator, if there's just one" with test_tabs {
  play(() => {
    boss = grower()
    bay_id = mites_rising(boss)
    tab = boss.open_tab(each("/", "/bays/{bay_id}"))
    tab.click("Record a release in Bay 1")
    expect tab.value("Predator") == "{phytoseiulus}"

    // Whitefly is recommended too now, which changes the next form but not this one.
    report_all(boss, bay_id, "2027-03-01", 10, [900], [0])
    wait(5s)
    expect tab.value("Predator") == "{phytoseiulus}"
    tab.click("Cancel")
    tab.click("Record a release in Bay 1")
    expect tab.value("Predator") == ""

    tab.type("Predator", "Macrolophus")
    tab.type("Predators released", "500")
    tab.click("Save release")
    tab.click("Record a release in Bay 1")
    expect tab.value("Predator") == "{phytoseiulus}" and tab.count(css("dialog .alert")) == 0
    tab.type("Predator", "Macrolophus")
    expect tab.texts(css("dialog .alert"))
      == ["Macrolophus released on Mar 1, so not recommended again before Mar 15."]
  })
}
