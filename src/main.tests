// Scenes run the real main on a simulated network, disk and clock.
import test_tabs { css, open_tab }
import server/scenarios
import ../share/reports { Insects }
import ./bays
import ./helpers/accounts { grower, sign_in_by_form }
import ./helpers/counting { report, report_all }
import ./helpers/fixtures { add_tuta, busy_greenhouse, crowded_bay }
import ./helpers/screens { badge, reasons }
import ./helpers/setup { begin_crop }

// Starts the server and runs a scene. Put any settings that the server needs here, as in "LIMIT=5".
pub fn play(scene: fn()) {
  settings: [Str] = [
    "ADMIN_EMAIL=grower@example.com",
    "ADMIN_PASSWORD=a-password",
    "SMTP={scenarios.mail_relay_address("smtp")}",
    "MAIL_FROM=app@example.com",
    "SITE_URL=https://app.example",
  ]

  scenarios.run(main, settings: settings, scene)
}

// These are the steps of the example in README.md.
test "a new greenhouse goes from signing in to a recommendation and its release"
    with scenarios, test_tabs {
  play(() => {
    tab = open_tab("/")
    sign_in_by_form(tab, "grower", "a-password")
    tab.click("Settings")
    tab.type("New bay", "North")
    tab.click("Add bay")

    tab.click(css("nav a", text: "Count"))
    for (on, pests, predators) in [(some("2027-02-22"), "20", "1"), (none, "60", "2")] {
      tab.type("Bay", "North")
      if on is some(earlier) { tab.type("Day", earlier) }
      tab.type("Leaves examined", "50")
      tab.type("Pests found", pests)
      tab.type("Predators found", predators)
      tab.click("Save count")
    }

    tab.click("Bays")
    expect tab.is_visible("A release of Predators is recommended in North.")
    expect reasons(tab, "North")[0] == "Pests rose from 0.40 to 1.20 per leaf."

    tab.click("Record a release in North")
    tab.type("Predators released", "500")
    tab.click("Save release")
    expect badge(tab) == "Waiting after a release"
    expect tab.texts(css(".headline p")) == ["Week of Mar 1. No release is recommended."]
  })
}

test "every screen fits a phone, even with long names" with scenarios, test_tabs {
  set_time_limit(3m)
  play(() => {
    boss = busy_greenhouse().boss
    bay_id = boss.send(Server.bays.add("W".repeat(40)))
    report(boss, bay_id, "2027-02-22", 10_000, 1, 0)
    report(boss, bay_id, "2027-03-01", 1, 1_000_000, 0)
    tab = boss.open_tab("/")
    tab.resize(360, 740)
    for path in ["/", "/count", "/releases", "/settings", "/people", "/account", "/bays/{bay_id}"] {
      tab.visit(path)
      expect not tab.overflows_horizontally(css("html"))
    }
  })
}

test "every screen fits a phone with eight pests, eight predators and long names"
    with scenarios, test_tabs {
  set_time_limit(3m)
  play(() => {
    boss = grower()
    bay_id = crowded_bay(boss)
    begin_crop(boss, bay_id, "2027-02-22")
    tab = boss.open_tab("/")
    tab.resize(360, 740)
    bay = "/bays/{bay_id}"
    screens: List<(Text, Text?)> = [
      ("/", some("Record a release in {"W".repeat(40)}")),
      ("/count", some("Save count")),
      ("/releases", none),
      ("/settings", some("Add a pest")),
      (copy bay, some("Change the date")),
      ("{bay}?show=counts&pest=7", some("Correct Grower's count of Mar 1")),
      ("{bay}?show=releases", none),
    ]

    for (path, button) in screens {
      tab.visit(path)
      for box in ["html", ".pest-tabs", "table", ":has(> table)", ".card"] {
        if tab.count(css(box)) == 1 { expect not tab.overflows_horizontally(css(box)) }
      }

      tab.click(button else continue)
      if tab.count(css("dialog")) == 1 { expect not tab.overflows_horizontally(css("dialog")) }
      expect not tab.overflows_horizontally(css("html"))
    }
  })
}

test "a card asks for a fresh count of each of eight pests, and fits a phone"
    with scenarios, test_tabs {
  set_time_limit(3m)
  play(() => {
    boss = grower()
    _ = crowded_bay(boss)
    bay_id = boss.send(Server.bays.add("North"))
    var requests = List<Text>()
    for id in 0..8 {
      found = List<Insects?>.filled_by(8, at => if at == id { some(1) } else { none })
      report_all(boss, bay_id, "2027-01-1{id}", 50, found, found)
      requests.push(
        "{"W".repeat(39)}{id}: Last counted {50 - id} days ago. It needs a fresh count."
      )
    }

    tab = boss.open_tab("/")
    tab.resize(360, 740)
    expect reasons(tab, "North")[2..] == requests
    for box in ["html", "article[aria-label=North]"] {
      expect not tab.overflows_horizontally(css(box))
    }
  })
}

test "the strip shows each of many bays' names whole, in a quarter of a phone"
    with scenarios, test_tabs {
  set_time_limit(3m)
  play(() => {
    boss = grower()
    var names = List<Text>.filled_by(30, i => "North house {i + 10}")
    if each(false, true) { names.push("W".repeat(40)) }
    for name in names { _ = boss.send(Server.bays.add(name)) }

    tab = boss.open_tab("/")
    for (width, height, is_phone) in [(1280, 800, false), (360, 740, true), (740, 360, true)] {
      tab.resize(width, height)
      expect tab.texts(css(".houses span")) == names
      expect not tab.overflows_horizontally(css(".houses"))
      tiles = tab.bounding_boxes(css(".houses a"))
      for i, label in tab.bounding_boxes(css(".houses span")) {
        expect not tab.overflows_horizontally(css(".houses li:nth-child({i + 1}) span"))
        expect label.width <= tiles[i].width
        expect label.y + label.height <= tiles[i].y + tiles[i].height
      }

      if is_phone {
        expect tab.bounding_box(css(".houses")).height <= F64(height) / 4.0
      }

      for name in ["North house 10", "North house 25", "North house 39"] {
        tab.click("{name}: Not counted yet")
        expect tab.texts(css("h1")) == [name]
        tab.back()
      }
    }
  })
}

test "no screen breaks under random clicks and typing" with scenarios, test_tabs {
  set_time_limit(3m)
  play(() => {
    crew = busy_greenhouse()
    add_tuta(crew.boss)
    each(crew.boss, crew.ann).open_tab(each("/", "/count")).run_random_steps(60)
  })
}

test "the server starts with no settings and no data" with scenarios, test_tabs {
  scenarios.run(main, () => { expect open_tab("/").is_visible("Sign in") })
}
