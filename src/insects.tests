import tasks
import test_tabs { css }
import server/scenarios
import ../share/limits { Limits }
import ./main { play }
import ./helpers/accounts { grower, worker }
import ./helpers/fixtures { add_tuta, name_whitefly, whitefly_and_mites }
import ./helpers/setup { retire_pest, set_limits }

with scenarios

test "the grower adds pests, with a new predator or a shared one, and retires them" with test_tabs {
  play(() => {
    boss = grower()
    name_whitefly(boss)
    tab = boss.open_tab("/settings")
    for (name, ratio, predator) in [
      (" Mites", "5", "A new predator…"), ("Tuta", "2", "Macrolophus"),
    ] {
      tab.click("Add a pest")
      tab.type("Pest's name", name)
      tab.type("Acceptable pests per predator", ratio)
      expect tab.value("Eaten by") == ""
      tab.type("Eaten by", predator)
      if predator != "Macrolophus" {
        tab.type("Predator's name", "macrolophus")
        tab.type("Days to wait after a release", "7")
        tab.click("Add pest")
        expect tab.texts(css(".field-error")) == ["There's already a predator called Macrolophus."]
        tab.type("Predator's name", "Phytoseiulus ")
      }

      tab.click("Add pest")
    }

    expect tab.texts(css(".pest-list li > div > *")) == [
      "Whitefly",
      "Eaten by Macrolophus, with up to 10 per predator",
      "Mites",
      "Eaten by Phytoseiulus, with up to 5 per predator",
      "Tuta",
      "Eaten by Macrolophus, with up to 2 per predator",
    ]

    for name in ["Whitefly", "Mites"] { tab.click("Retire the pest {name}") }
    expect tab.texts(css(".predator-list li > div > *")) == [
      "Macrolophus", "Wait 14 days after a release",
      "Phytoseiulus", "Not in use", "Wait 7 days after a release",
    ]

    tab.click("Retire the pest Tuta")
    expect tab.is_visible("Tuta is the only pest in use, so it can't be retired.")
    tab.click("Bring back the pest Mites")
    expect tab.count(css(".pest-list small", text: "Retired")) == 1
      and not tab.is_visible("Not in use")
  })
}

test "an insect that isn't listed can't be chosen or changed" {
  play(() => {
    (boss, id) = (grower(), each(-1, 1))
    pest = PestDetails { name: "Pests", ratio: 10 }
    expect boss.send(Server.insects.add_pest("Tuta", 2, :listed(id))) fails e
      and e.message == "There's no such predator."
    expect boss.send(Server.insects.change_pest(id, Edit.of(pest, pest))) fails e
      and e.message == "There's no such pest."
  })
}

test "a ninth pest can't be put in use, whether it's added or brought back" {
  play(() => {
    boss = grower()
    for i in 1..8 {
      _ = boss.send(Server.insects.add_pest("Pest {i}", 5, :listed(0)))
    }

    refusal = "Only 8 pests can be in use. Retire one first."
    expect add_tuta(boss) fails e and e.message == refusal
    retire_pest(boss, 3)
    add_tuta(boss)
    expect retire_pest(boss, 3, is_retired: false) fails e and e.message == refusal
    expect boss.send(Server.insects.lists()).pests.size == 9
  })
}

test "if the last two pests are retired at the same moment, one stays in use" {
  play(() => {
    boss = grower()
    whitefly_and_mites(boss)
    pests = copy boss.send(Server.insects.lists()).pests
    statuses = simulate(only: [], () => tasks.map_index(2, id => {
      boss.post_call(Server.insects.set_retired(id, Seen.of(pests[id]), true)).status()
    }))

    expect statuses.sorted() == [200, 400]
    expect boss.send(Server.insects.lists()).pests_in_use().size == 1
  })
}

test "the grower renames a pest and a predator, and sets their limits" with test_tabs {
  play(() => {
    tab = grower().open_tab("/settings")
    tab.click("Edit the pest Pests")
    tab.type("Pest's name", " Whitefly ")
    tab.type("Acceptable pests per predator", "7.5")
    tab.click("Save pest")
    tab.click("Edit the predator Predators")
    tab.type("Predator's name", "Macrolophus")
    tab.type("Days to wait after a release", "21")
    tab.click("Save predator")

    expect tab.texts(css(".pest-list li > div > *"))
      == ["Whitefly", "Eaten by Macrolophus, with up to 7.5 per predator"]
    expect tab.texts(css(".predator-list li > div > *"))
      == ["Macrolophus", "Wait 21 days after a release"]
    expect grower().send(Server.insects.lists()).pests[0].name == "Whitefly"
  })
}

test "a name or a limit that makes no sense is explained, and isn't saved" with test_tabs {
  play(() => {
    boss = grower()
    (before, tab) = (boss.send(Server.insects.lists()), boss.open_tab("/settings"))
    (kind, field, typed, message) = each(
      ("pest", "Acceptable pests per predator", "0", "Enter a number from 0.1 to 1,000."),
      ("pest", "Pest's name", "\u{200e}", "Give the pest a name."),
      (
        "pest",
        "Pest's name",
        "Whitefly, whitefly, whitefly and whitefly",
        "Enter a name of up to 40 characters.",
      ),
      ("predator", "Days to wait after a release", "-1", "Enter a number of days from 0 to 365."),
      ("predator", "Predator's name", "\u{ad}", "Give the predator a name."),
    )

    tab.click(css(".{kind}-list button", text: "Edit"))
    tab.type(field, typed)
    tab.click("Save {kind}")
    expect tab.texts(css(".field-error")) == [message]
    expect boss.send(Server.insects.lists()) == before
  })
}

test "a pest or a predator isn't changed from a screen that's out of date" {
  play(() => {
    boss = grower()
    add_tuta(boss)
    as_it_was = Seen.of(boss.send(Server.insects.lists()).pests[0])
    set_limits(boss, Limits { pests_per_predator: 5, waiting_days: 7 })
    expect boss.send(Server.insects.set_retired(0, as_it_was, true)) fails e
      and e.code == "changed_elsewhere"
    (pest, predator) =
      (PestDetails { name: "Pests", ratio: 10 }, Predator { name: "Predators", waiting_days: 14 })
    expect boss.send(Server.insects.change_pest(0, Edit.of(pest, PestDetails {
      ..pest,
      ratio: 2,
    }))) fails e and e.code == "changed_elsewhere"

    expect boss.send(Server.insects.change_predator(0, Edit.of(predator, Predator {
      ..predator,
      waiting_days: 30,
    }))) fails e and e.code == "changed_elsewhere"
  })
}

test "a worker can't change the lists" {
  play(() => {
    ann = worker("ann")
    (pest, predator) =
      (PestDetails { name: "Pests", ratio: 10 }, Predator { name: "Predators", waiting_days: 14 })
    refusal = "Only the grower can change the lists of pests and predators."
    expect add_tuta(ann) fails e and e.message == refusal
    add_tuta(grower())
    seen = Seen.of(grower().send(Server.insects.lists()).pests[0])
    expect ann.send(Server.insects.set_retired(0, seen, true)) fails e and e.message == refusal
    expect ann.send(Server.insects.change_pest(0, Edit.of(pest, PestDetails {
      ..pest,
      name: "Dragons",
    }))) fails e and e.message == refusal

    expect ann.send(Server.insects.change_predator(0, Edit.of(predator, Predator {
      ..predator,
      waiting_days: 0,
    }))) fails e and e.message == refusal
  })
}
