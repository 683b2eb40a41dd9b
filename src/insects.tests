import test_tabs { css }
import server/scenarios { TestClient }
import ../share/limits { Limits }
import ./account { grower, joined }
import ./greenhouse { choose, Settings }
import ./main { play }

with scenarios

pub fn edit_pest(boss: TestClient, id: Int, name: Str? = none, ratio: Ratio? = none) {
  pest = copy boss.send(Server.insects.lists()).pests[id]
  was = PestDetails { name: pest.name, ratio: pest.ratio }
  chosen = PestDetails { name: name else was.name, ratio: ratio else was.ratio }
  _ = boss.send(Server.insects.change_pest(id, Edit.of(was, chosen)))
}

fn edit_predator(boss: TestClient, id: Int, name: Str? = none, waiting_days: Int? = none) {
  was = copy boss.send(Server.insects.lists()).predators[id]
  chosen = Predator { name: name else was.name, waiting_days: waiting_days else was.waiting_days }
  _ = boss.send(Server.insects.change_predator(id, Edit.of(was, chosen)))
}

pub fn name_first(boss: TestClient, pest: Str, predator: Str) {
  edit_pest(boss, 0, name: pest)
  edit_predator(boss, 0, name: predator)
}

// Sets the limits that the first pest is advised by.
pub fn set_limits(boss: TestClient, limits: Limits) {
  edit_pest(boss, 0, ratio: limits.pests_per_predator)
  edit_predator(boss, 0, waiting_days: limits.waiting_days)
  choose(boss, Settings { min_leaves: limits.min_leaves })
}

test "the grower renames a pest and a predator, and sets their limits" with test_tabs {
  play(() => {
    tab = grower().open_tab("/settings")
    tab.click("Edit the pest Pests")
    tab.type("Pest's name", " Whitefly ")
    tab.type("Acceptable pests per predator", "7.5")
    tab.click("Save pest")
    tab.click("Edit the predator Predators")
    tab.type("Predator's name", "Macrolophus")
    tab.type("Days to wait after a release", "21")
    tab.click("Save predator")

    expect tab.texts(css(".pest-list li > div > *"))
      == ["Whitefly", "Eaten by Macrolophus, with up to 7.5 per predator"]
    expect tab.texts(css(".predator-list li > div > *"))
      == ["Macrolophus", "Wait 21 days after a release"]
    expect grower().send(Server.insects.lists()).pests[0].name == "Whitefly"
  })
}

test "a name or a limit that makes no sense is explained, and isn't saved" with test_tabs {
  play(() => {
    boss = grower()
    (before, tab) = (boss.send(Server.insects.lists()), boss.open_tab("/settings"))
    (kind, field, typed, message) = each(
      ("pest", "Acceptable pests per predator", "0", "Enter a number from 0.1 to 1,000."),
      ("pest", "Pest's name", "\u{200e}", "Give the pest a name."),
      (
        "pest",
        "Pest's name",
        "Whitefly, whitefly, whitefly and whitefly",
        "Enter a name of up to 40 characters.",
      ),
      ("predator", "Days to wait after a release", "-1", "Enter a number of days from 0 to 365."),
      ("predator", "Predator's name", "\u{ad}", "Give the predator a name."),
    )

    tab.click(css(".{kind}-list button", text: "Edit"))
    tab.type(field, typed)
    tab.click("Save {kind}")
    expect tab.texts(css(".field-error")) == [message]
    expect boss.send(Server.insects.lists()) == before
  })
}

test "a pest or a predator isn't changed from a screen that's out of date" {
  play(() => {
    boss = grower()
    set_limits(boss, Limits { pests_per_predator: 5, waiting_days: 7 })
    (pest, predator) =
      (PestDetails { name: "Pests", ratio: 10 }, Predator { name: "Predators", waiting_days: 14 })
    expect boss.send(Server.insects.change_pest(0, Edit.of(pest, PestDetails {
      ..pest,
      ratio: 2,
    }))) fails e and e.code == "changed_elsewhere"

    expect boss.send(Server.insects.change_predator(0, Edit.of(predator, Predator {
      ..predator,
      waiting_days: 30,
    }))) fails e and e.code == "changed_elsewhere"
  })
}

test "a worker can't change the lists" {
  play(() => {
    ann = joined("ann")
    (pest, predator) =
      (PestDetails { name: "Pests", ratio: 10 }, Predator { name: "Predators", waiting_days: 14 })
    refusal = "Only the grower can change the lists of pests and predators."
    expect ann.send(Server.insects.change_pest(0, Edit.of(pest, PestDetails {
      ..pest,
      name: "Dragons",
    }))) fails e and e.message == refusal

    expect ann.send(Server.insects.change_predator(0, Edit.of(predator, Predator {
      ..predator,
      waiting_days: 0,
    }))) fails e and e.message == refusal
  })
}
