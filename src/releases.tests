import tasks
import test_tabs { css }
import server/scenarios { becomes_true, wait }
import ../share/dates { day }
import ./bays
import ./main { play }
import ./people
import ./helpers/accounts { grower, invited, seen_as, worker }
import ./helpers/counting { release }
import ./helpers/fixtures { busy_greenhouse, mites, phytoseiulus, troubled_bay, whitefly_and_mites }
import ./helpers/screens { reasons, table_row }
import ./helpers/setup { retire, retire_pest }

with scenarios

test "only the grower records or removes a release, and a worker can see it" {
  play(() => {
    (boss, ann) = (grower(), worker("ann"))
    bay_id = boss.send(Server.bays.add("North"))
    refusal = "Only the grower can record or remove a release."
    expect release(ann, bay_id, "2027-03-01") fails e and e.message == refusal

    release(boss, bay_id, "2027-03-01")
    [listed] = ann.send(Server.releases.list(none)) else never
    expect ann.send(Server.releases.remove(listed.id)) fails e and e.message == refusal
    boss.send(Server.releases.remove(listed.id))
    expect ann.send(Server.releases.list(none)).is_empty()
  })
}

test "a grower who has been made a worker can no longer record a release" {
  play(() => {
    (boss, (deputy, deputy_id)) = (grower(), invited("di", :grower))
    bay_id = boss.send(Server.bays.add("North"))
    release(deputy, bay_id, "2027-02-01")
    _ = boss.send(Server.people.set_role(deputy_id, seen_as(:grower), :worker))
    expect release(deputy, bay_id, "2027-03-01") fails e and e.kind is :forbidden
  })
}

test "of two growers who record the same release at once, just one does" {
  play(() => {
    growers = [grower(), invited("di", :grower).0]
    bay_id = growers[0].send(Server.bays.add("North"))
    seen = Seen.of(Target { bay_id, last_release_id: none })
    call = Server.releases.record(seen, NewRelease {
      day: day("2027-03-01"),
      predator_id: 0,
      predators: 500,
    })

    replies = tasks.map_index(2, i => growers[i].post_call(call))
    expect replies.count(reply => reply.status() == 200) == 1
    expect replies.count(reply => reply.contains("isn't already recorded")) == 1
    expect growers[0].send(Server.releases.list(none)).size == 1
  })
}

test "releases are listed by their day, and not by when they were recorded" {
  play(() => {
    boss = grower()
    bay_id = boss.send(Server.bays.add("North"))
    for on in ["2027-02-10", "2027-03-01", "2027-01-05"] { release(boss, bay_id, on) }
    expect boss.send(Server.releases.list(none)).map(listed => "{listed.day}")
      == ["2027-03-01", "2027-02-10", "2027-01-05"]
  })
}

test "a release can't be recorded ahead of time, or for a retired bay" {
  play(() => {
    boss = grower()
    bay_id = boss.send(Server.bays.add("North"))
    expect release(boss, bay_id, "2027-03-02") fails e
      and e.message == "That day hasn't come yet in the greenhouse."
    retire(boss, bay_id)
    expect release(boss, bay_id, "2027-03-01") fails e and e.message.contains("has been retired")
  })
}

test "a release can't be recorded for a predator that's unknown or out of use" {
  play(() => {
    boss = grower()
    whitefly_and_mites(boss)
    retire_pest(boss, mites)
    bay_id = boss.send(Server.bays.add("North"))
    expect release(boss, bay_id, "2027-03-01", predator_id: phytoseiulus) fails e
      and e.message == "Phytoseiulus is no longer in use."
    expect release(boss, bay_id, "2027-03-01", predator_id: each(-1, 2)) fails e
      and e.message == "There's no such predator."
  })
}

// ## Through the page

test "with several predators in use, the grower chooses one, and the lists name it" with test_tabs {
  play(() => {
    boss = grower()
    whitefly_and_mites(boss)
    tab = boss.open_tab("/bays/{boss.send(Server.bays.add("North"))}?show=releases")
    tab.click("Record a release in North")
    tab.type("Predators released", "500")
    tab.click("Save release")
    expect tab.count(css(".field-error")) == 1 and boss.send(Server.releases.list(none)).is_empty()

    tab.type("Predator", "Phytoseiulus")
    tab.click("Save release")
    expect table_row(tab, 1)[..3] == ["Mar 1, 2027", "Phytoseiulus", "500"]
  })
}

test "a form whose predator has gone out of use is refused, and the next doesn't offer it"
    with test_tabs {
  play(() => {
    boss = grower()
    whitefly_and_mites(boss)
    _ = boss.send(Server.bays.add("North"))
    tab = boss.open_tab("/")
    tab.click("Record a release in North")
    tab.type("Predator", "Phytoseiulus")
    tab.type("Predators released", "500")
    retire_pest(boss, mites)
    wait(5s)
    tab.click("Save release")
    expect tab.texts(css(".field-error")) == ["Phytoseiulus is no longer in use."]
    expect boss.send(Server.releases.list(none)).is_empty()

    tab.click("Cancel")
    tab.click("Record a release in North")
    expect tab.texts(css("option")) == ["Choose a predator", "Macrolophus"]
    expect tab.value("Predator") == "0"
  })
}

test "recording a release starts the wait, and removing it ends that" with test_tabs {
  play(() => {
    boss = grower()
    bay_id = troubled_bay(boss)
    tab = boss.open_tab("/")
    tab.click("Record a release in North")
    tab.type("Predators released", "1500")
    tab.type("Note (optional)", "Batch 7")
    tab.click("Save release")
    expect tab.is_visible("The release in North is recorded.")
    expect tab.texts(css("article .badge")) == ["Waiting after a release"]
    expect reasons(tab, "North")[2]
      == "Predators released on Mar 1, so not recommended again before Mar 15."

    tab.visit("/bays/{bay_id}?show=releases")
    expect table_row(tab, 1) == ["Mar 1, 2027", "Predators", "1,500", "Grower", "Batch 7", "Remove"]
    tab.click("Remove the release of Predators on Mar 1 in North")
    tab.click("Remove release")
    expect tab.texts(css("header .badge")) == ["Release recommended"]
  })
}

test "a release's form that was begun yesterday moves on to the new day" with test_tabs {
  play(() => {
    boss = grower()
    tab = boss.open_tab("/bays/{troubled_bay(boss)}")
    tab.click("Record a release in North")
    tab.type("Predators released", "500")
    tab.hide()
    wait(24h)
    tab.show()
    expect becomes_true(5s, () => tab.value("Day") == "2027-03-02")
  })
}

test "a worker sees the releases, with no way to record or remove one" with test_tabs {
  play(() => {
    tab = busy_greenhouse().ann.open_tab("/releases")
    expect table_row(tab, 1)[..5] == ["Feb 24, 2027", "Bay 3", "Macrolophus", "2,000", "Grower"]
    expect table_row(tab, 2)[..5] == ["Feb 3, 2027", "Bay 1", "Macrolophus", "1,500", "Grower"]
    expect tab.count(css("tbody tr")) == 2 and tab.count(css("tbody button")) == 0

    tab.click("Bay 3")
    tab.click(css("[role=tab]", text: "Releases"))
    expect tab.count(css("tbody tr")) == 1 and tab.count(css("tbody button")) == 0
    expect not tab.is_visible("Record a release in Bay 3")
    tab.visit("/")
    expect not tab.is_visible("Record a release in Bay 2")
  })
}

test "a grower is stopped once if another records a release while their form is open"
    with test_tabs {
  play(() => {
    (boss, (deputy, _)) = (grower(), invited("di", :grower))
    bay_id = troubled_bay(boss)
    tab = boss.open_tab("/")
    tab.click("Record a release in North")
    tab.type("Predators released", "500")
    release(deputy, bay_id, "2027-03-01")
    expect becomes_true(5s, () => tab.count(css("dialog .alert")) == 1)
    wait(1s)

    tab.click("Save release")
    expect boss.send(Server.releases.list(none)).size == 1
    expect tab.has_text(css("dialog"), "has changed since")
    tab.click("Save release")
    expect boss.send(Server.releases.list(none)).size == 2
  })
}

test "a release is recorded once, whatever the network does" with test_tabs {
  play(() => {
    boss = grower()
    tab = boss.open_tab("/bays/{troubled_bay(boss)}")
    tab.click("Record a release in North")
    tab.type("Predators released", "500")
    tab.set_network(each(:lost_request(1), :lost_reply(1), :repeat(5s)))
    tab.click("Save release")
    wait(45s)
    expect boss.send(Server.releases.list(none)).size == 1 and not tab.is_visible("Save release")
  })
}
