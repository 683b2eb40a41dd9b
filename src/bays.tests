import test_tabs { css }
import server/scenarios
import ./main { play }
import ./helpers/accounts { grower, worker }
import ./helpers/setup { listed, retire }

with scenarios

test "the grower lists, renames, retires and brings back bays" with test_tabs {
  play(() => {
    tab = grower().open_tab("/settings")
    for name in ["Bay 10", " Bay 9 ", "Annex"] {
      tab.type("New bay", name)
      tab.click("Add bay")
    }

    expect tab.texts(css(".bay-list li > div")) == ["Annex", "Bay 9", "Bay 10"]
    tab.click("Rename Annex")
    tab.type("Name", "Nursery")
    tab.click("Save name")
    expect tab.texts(css(".bay-list li > div")) == ["Bay 9", "Bay 10", "Nursery"]
    tab.click("Retire Bay 9")
    expect tab.is_visible("Retired")
    tab.click("Bring back Bay 9")
    expect not tab.is_visible("Retired")
  })
}

test "a bay isn't renamed or retired from a screen that's out of date" {
  play(() => {
    boss = grower()
    id = boss.send(Server.bays.add("North"))
    as_it_was = listed(boss, id)
    _ = boss.send(Server.bays.rename(id, Edit.of("North", "Nursery")))
    expect boss.send(Server.bays.rename(id, Edit.of("North", "N"))) fails e
      and e.code == "changed_elsewhere"
    expect boss.send(Server.bays.set_retired(Seen.of(as_it_was), true)) fails e
      and e.code == "changed_elsewhere"
  })
}

test "a worker can't change the list of bays" {
  play(() => {
    (id, ann) = (grower().send(Server.bays.add("North")), worker("ann"))
    refusal = "Only the grower can change the list of bays."
    expect ann.send(Server.bays.add("Mine")) fails e and e.message == refusal
    expect ann.send(Server.bays.rename(id, Edit.of("North", "Mine"))) fails e
      and e.message == refusal
    expect retire(ann, id) fails e and e.message == refusal
  })
}
