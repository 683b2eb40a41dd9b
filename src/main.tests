// Scenes run the real main on a simulated network, disk and clock.
import test_tabs { css, open_tab }
import server/scenarios
import ./account { grower, joined }  // so that stet eval has them
import ./counts { report }
import ./fixtures { busy_greenhouse }
import ./bays

// Starts the server and runs a scene. Put any settings that the server needs here, as in "LIMIT=5".
pub fn play(scene: fn()) {
  settings: [Str] = [
    "ADMIN_EMAIL=grower@example.com",
    "ADMIN_PASSWORD=a-password",
    "SMTP={scenarios.mail_relay_address("smtp")}",
    "MAIL_FROM=app@example.com",
    "SITE_URL=https://app.example",
  ]

  scenarios.run(main, settings: settings, scene)
}

test "every screen fits a phone, even with long names" with scenarios, test_tabs {
  set_time_limit(3m)
  play(() => {
    boss = busy_greenhouse().boss
    bay_id = boss.send(Server.bays.add("W".repeat(40)))
    report(boss, bay_id, "2027-02-22", 10_000, 1, 0)
    report(boss, bay_id, "2027-03-01", 1, 1_000_000, 0)
    tab = boss.open_tab("/")
    tab.resize(360, 740)
    for path in ["/", "/count", "/releases", "/settings", "/people", "/account", "/bays/{bay_id}"] {
      tab.visit(path)
      expect not tab.overflows_horizontally(css("html"))
    }
  })
}

test "no screen breaks under random clicks and typing" with scenarios, test_tabs {
  set_time_limit(3m)
  play(() => {
    crew = busy_greenhouse()
    each(crew.boss, crew.ann).open_tab(each("/", "/count")).run_random_steps(60)
  })
}

test "the server starts with no settings and no data" with scenarios, test_tabs {
  scenarios.run(main, () => { expect open_tab("/").is_visible("Sign in") })
}
