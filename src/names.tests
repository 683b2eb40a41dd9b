// The characters that a new name may have, for people, bays, pests and predators alike.
import calls { Edit }
import test_tabs { css }
import server/scenarios { TestClient }
import ../share/lists { Predator }
import ./account { grower, joined }
import ./insects { edit_pest, edit_predator }
import ./main { play }
import ./people { everyones_names, rename }
import ./bays

with scenarios

// Each way to give something a name, and its refusal of one that has nothing to see.
table Naming       | if_blank: Str {
  own_name         | "Enter a name that can be seen."
  invitation       | "Enter a name that can be seen."
  new_bay          | "Give the bay a name."
  renamed_bay      | "Give the bay a name."
  new_pest         | "Give the pest a name."
  renamed_pest     | "Give the pest a name."
  new_predator     | "Give the predator a name."
  renamed_predator | "Give the predator a name."
}

fn give(boss: TestClient, ann: TestClient, naming: Naming, name: Str) {
  match naming {
    :own_name => rename(ann, name)
    :invitation => boss.send(Server.people.invite(name, "new@example.com", :worker))
    :new_bay => { _ = boss.send(Server.bays.add(name)) }
    :renamed_bay => {
      bay = copy boss.send(Server.bays.list())[0]
      _ = boss.send(Server.bays.rename(bay.id, Edit.of(bay.name, name)))
    }
    :new_pest => { _ = boss.send(Server.insects.add_pest(name, 5, :listed(0))) }
    :renamed_pest => edit_pest(boss, 0, name: name)
    :new_predator => {
      _ = boss.send(Server.insects.add_pest("Mites", 5, :new(Predator { name, waiting_days: 7 })))
    }
    :renamed_predator => edit_predator(boss, 0, name: name)
  }
}

fn every_name(boss: TestClient) -> List<Text> {
  lists = boss.send(Server.insects.lists())
  everyones_names(boss)
    + boss.send(Server.bays.list()).map(bay => Text(bay.name))
    + lists.pests.map(pest => Text(pest.name))
    + lists.predators.map(predator => Text(predator.name))
}

// Returns the grower and Ann.
fn with_bo_and_north() -> (TestClient, TestClient) {
  (boss, ann, _) = (grower(), joined("Ann"), joined("Bo"))
  for name in ["Annex", "North"] { _ = boss.send(Server.bays.add(name)) }
  (boss, ann)
}

test "a name with a hidden character, or with nothing to see, is refused and says why" {
  play(() => {
    (boss, ann) = with_bo_and_north()
    before = every_name(boss)
    for naming in Naming.all {
      for (name, code) in [
        ("Bo\u{2800}", "2800"), ("Bo\u{1}", "0001"), ("Bo\u{7f}", "007F"), ("\u{202e}oB", "202E"),
        ("North\u{2800}", "2800"), ("\u{202e}htroN", "202E"), ("\u{2800}", "2800"),
      ] {
        expect give(boss, ann, naming, name) fails e
          and e.message
            == "That name has a hidden character (U+{code}). Clear it and type it again."
      }

      for name in ["\u{ad}", "\u{3164}", "\u{fe0f}", "\u{fffc}"] {
        expect give(boss, ann, naming, name) fails e and e.message == naming.if_blank
      }
    }

    expect every_name(boss) == before
  })
}

test "a name may be in any script, or have an emoji" {
  play(() => {
    (boss, ann) = with_bo_and_north()
    name = each("Þórunn", "李明", "مريم", "Ann \u{1f469}\u{200d}\u{1f33e}")
    namings: List<Naming> = each(
      [:own_name, :new_bay, :new_pest, :new_predator],
      [:invitation, :renamed_bay, :renamed_pest, :renamed_predator],
    )
    for naming in namings { give(boss, ann, naming, name) }
    expect every_name(boss).count(it => it == name) == 4
  })
}

test "the form says why a name is refused, beside its field" with test_tabs {
  play(() => {
    tab = with_bo_and_north().1.open_tab("/account")
    tab.type("Your name", "Bo\u{2800}")
    tab.click("Change name")
    expect tab.texts(css(".field-error"))
      == ["That name has a hidden character (U+2800). Clear it and type it again."]
  })
}
