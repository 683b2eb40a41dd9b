import test_tabs { css, open_blank_tab }
import server/scenarios
import ./main { play }
import ./helpers/accounts { grower, sign_in_by_form, worker }
import ./helpers/setup { choose }

with scenarios

test "the grower sets the minimum of leaves and the time zone" with test_tabs {
  play(() => {
    boss = grower()
    tab = boss.open_tab("/settings")
    tab.type("Fewest leaves in a week", "25")
    tab.type("Time zone", "reykj")
    tab.click(css("[role=option]", text: "Atlantic/Reykjavik"))
    tab.click("Save settings")

    expect boss.send(Server.greenhouse.settings())
      == Settings { min_leaves: 25, zone: "Atlantic/Reykjavik" }
  })
}

test "the settings offer the device's own time zone" with test_tabs {
  play(() => {
    tab = open_blank_tab()
    tab.set_time_zone("Pacific/Auckland")
    tab.visit("/settings")
    sign_in_by_form(tab, "grower", "a-password")
    tab.click("Use Pacific/Auckland")
    expect tab.value("Time zone") == "Pacific/Auckland"
  })
}

test "a setting that makes no sense is explained, and isn't saved" with test_tabs {
  play(() => {
    boss = grower()
    tab = boss.open_tab("/settings")
    (field, typed, message) = each(
      ("Fewest leaves in a week", "0", "Enter a number of leaves from 1 to 1,000."),
      ("Fewest leaves in a week", "1001", "Enter a number of leaves from 1 to 1,000."),
      ("Time zone", "Atlantis", "Choose a time zone from the list. Try typing a nearby city."),
    )

    tab.type(field, typed)
    tab.click("Save settings")
    expect tab.texts(css(".field-error")) == [message]
    expect boss.send(Server.greenhouse.settings()) == Settings {}
  })
}

test "the server takes a minimum of 1 to 1,000 leaves, and no other" {
  play(() => {
    (min_leaves, status) = each((0, 400), (1, 200), (1_000, 200), (1_001, 400))
    body = """
      \{"change":\{"was":\{},"now":\{"min_leaves":{min_leaves}}}}
      """
    boss = grower().with_header("idempotency-key", "k")
    expect boss.post("/_calls/greenhouse/change_settings", body).status() == status
    expect grower().send(Server.greenhouse.settings()).min_leaves
      == if status == 200 { min_leaves } else { 10 }
  })
}

test "a worker can't open or change the settings" with test_tabs {
  play(() => {
    ann = worker("ann")
    expect ann.open_tab("/settings").texts(css("h1")) == ["Only the grower can open this page."]
    change =
      Edit.of(Settings {}, each(Settings { zone: "Europe/Oslo" }, Settings { min_leaves: 1 }))
    expect ann.send(Server.greenhouse.change_settings(change)) fails e
      and e.message == "Only the grower can change the greenhouse's settings."
  })
}

test "settings from an old screen don't overwrite newer ones" {
  play(() => {
    boss = grower()
    choose(boss, Settings { min_leaves: 7 })
    change = Edit.of(Settings {}, Settings { min_leaves: 30 })
    expect boss.send(Server.greenhouse.change_settings(change)) fails e
      and e.code == "changed_elsewhere"
  })
}
