import test_tabs { css }
import unicode
import server/scenarios
import ./main { play }
import ./helpers/accounts { grower, worker }
import ./helpers/setup { listed, retire }

with scenarios

test "the grower lists, renames, retires and brings back bays" with test_tabs {
  play(() => {
    tab = grower().open_tab("/settings")
    for name in ["Bay 10", " Bay 9 ", "Annex"] {
      tab.type("New bay", name)
      tab.click("Add bay")
    }

    expect tab.texts(css(".bay-list li > div")) == ["Annex", "Bay 9", "Bay 10"]
    tab.click("Rename Annex")
    tab.type("Name", "Nursery")
    tab.click("Save name")
    expect tab.texts(css(".bay-list li > div")) == ["Bay 9", "Bay 10", "Nursery"]
    tab.click("Retire Bay 9")
    expect tab.is_visible("Retired")
    tab.click("Bring back Bay 9")
    expect not tab.is_visible("Retired")
  })
}

test "no two bays have the same name, however it's typed" {
  play(() => {
    boss = grower()
    (north, south) = (boss.send(Server.bays.add("North")), boss.send(Server.bays.add("South")))
    expect boss.send(Server.bays.add(" NORTH")) fails e
      and e.message == "There's already a bay called North."
    retire(boss, north)
    expect boss.send(Server.bays.rename(south, Edit.of("South", "north"))) fails e
      and e.message == "There's already a retired bay called North."
    expect boss.send(Server.bays.rename(south, Edit.of("South", "SOUTH"))) == "SOUTH"
  })
}

test "a second space doesn't make a second bay" {
  play(() => {
    boss = grower()
    _ = boss.send(Server.bays.add("Bay 1"))
    expect boss.send(Server.bays.add("Bay  1")) fails e
      and e.message == "There's already a bay called Bay 1."
  })
}

// What a keyboard or a paste can put in a name, and nobody can tell from one space or from nothing.
table Gap  | text: Str {
  space    | " "
  spaces   | "  "
  tab      | "\t"
  new_line | "\n"
  no_break | "\u{a0}"
}

table Unseen  | text: Str {
  nothing     | ""
  zero_width  | "\u{200b}"
  joiner      | "\u{2060}"
  object      | "\u{fffc}"
  soft_hyphen | "\u{ad}"
}

type Spelling { is_upper: Bool, gap: Gap, margin: Gap?, unseen: Unseen }

fn Spelling.of(self, first: Str, second: Str) -> BayName {
  (margin, unseen) = (@margin?.text else "", @unseen.text)
  name = "{unseen}{margin}{first}{unseen}{@gap.text}{second}{margin}{unseen}"
  if @is_upper { unicode.upper(name) } else { name }
}

test "a name is taken exactly if another bay's reads the same" (saved: Spelling, typed: Spelling) {
  set_time_limit(2m)
  play(() => {
    boss = grower()
    _ = boss.send(Server.bays.add(saved.of("Hús", "1")))
    other = listed(boss, boss.send(Server.bays.add(typed.of("Hús", "2"))))
    same = typed.of("Hús", "1")
    expect boss.send(Server.bays.add(same)) fails e and e.field == "name"
    expect boss.send(Server.bays.rename(other.id, Edit.of(other.name, same))) fails e
      and e.field == "name"
  })
}

test "a bay's name has something to see" {
  play(() => {
    name = each("\u{200e}", "\u{ad} \u{ad}")
    expect grower().send(Server.bays.add(name)) fails e and e.message == "Give the bay a name."
  })
}

test "a bay isn't renamed or retired from a screen that's out of date" {
  play(() => {
    boss = grower()
    id = boss.send(Server.bays.add("North"))
    as_it_was = listed(boss, id)
    _ = boss.send(Server.bays.rename(id, Edit.of("North", "Nursery")))
    expect boss.send(Server.bays.rename(id, Edit.of("North", "N"))) fails e
      and e.code == "changed_elsewhere"
    expect boss.send(Server.bays.set_retired(Seen.of(as_it_was), true)) fails e
      and e.code == "changed_elsewhere"
  })
}

test "a worker can't change the list of bays" {
  play(() => {
    (id, ann) = (grower().send(Server.bays.add("North")), worker("ann"))
    refusal = "Only the grower can change the list of bays."
    expect ann.send(Server.bays.add("Mine")) fails e and e.message == refusal
    expect ann.send(Server.bays.rename(id, Edit.of("North", "Mine"))) fails e
      and e.message == refusal
    expect retire(ann, id) fails e and e.message == refusal
  })
}
