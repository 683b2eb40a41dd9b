// The characters that a new name may have, for people, bays, pests and predators alike.
import calls { Edit }
import test_tabs { css }
import server/scenarios { TestClient }
import ../share/lists { Predator }
import ./account
import ./bays
import ./insects
import ./main { play }
import ./people
import ./helpers/accounts { change_own_name, everyones_names, grower, worker }
import ./helpers/fixtures { mites, whitefly_and_mites }
import ./helpers/setup { edit_pest, edit_predator, retire_pest }

with scenarios

// Each way to give something a name, and its refusal of one that has nothing to see.
table Naming       | if_blank: Str {
  own_name         | "Enter a name that can be seen."
  invitation       | "Enter a name that can be seen."
  new_bay          | "Give the bay a name."
  renamed_bay      | "Give the bay a name."
  new_pest         | "Give the pest a name."
  renamed_pest     | "Give the pest a name."
  new_predator     | "Give the predator a name."
  renamed_predator | "Give the predator a name."
}

fn give(boss: TestClient, ann: TestClient, naming: Naming, name: Str) {
  match naming {
    :own_name => change_own_name(ann, name)
    :invitation => boss.send(Server.people.invite(name, "new@example.com", :worker))
    :new_bay => { _ = boss.send(Server.bays.add(name)) }
    :renamed_bay => {
      bay = copy boss.send(Server.bays.list())[0]
      _ = boss.send(Server.bays.rename(bay.id, Edit.of(bay.name, name)))
    }
    :new_pest => { _ = boss.send(Server.insects.add_pest(name, 5, :listed(0))) }
    :renamed_pest => edit_pest(boss, 0, name: name)
    :new_predator => {
      _ = boss.send(Server.insects.add_pest("Thrips", 5, :new(Predator { name, waiting_days: 7 })))
    }
    :renamed_predator => edit_predator(boss, 0, name: name)
  }
}

fn every_name(boss: TestClient) -> List<Text> {
  lists = boss.send(Server.insects.lists())
  everyones_names(boss)
    + boss.send(Server.bays.list()).map(bay => Text(bay.name))
    + lists.pests.map(pest => Text(pest.name))
    + lists.predators.map(predator => Text(predator.name))
}

// Returns the grower and Ann.
fn with_bo_and_north() -> (TestClient, TestClient) {
  (boss, ann, _) = (grower(), worker("Ann"), worker("Bo"))
  for name in ["Annex", "North"] { _ = boss.send(Server.bays.add(name)) }
  (boss, ann)
}

test "a name with a hidden character, or with nothing to see, is refused and says why" {
  play(() => {
    (boss, ann) = with_bo_and_north()
    before = every_name(boss)
    for naming in Naming.all {
      for (name, code) in [
        ("Bo\u{2800}", "2800"), ("Bo\u{1}", "0001"), ("Bo\u{7f}", "007F"), ("\u{202e}oB", "202E"),
        ("North\u{2800}", "2800"), ("\u{202e}htroN", "202E"), ("\u{2800}", "2800"),
      ] {
        expect give(boss, ann, naming, name) fails e
          and e.message
            == "That name has a hidden character (U+{code}). Clear it and type it again."
      }

      for name in ["\u{ad}", "\u{3164}", "\u{fe0f}", "\u{fffc}"] {
        expect give(boss, ann, naming, name) fails e and e.message == naming.if_blank
      }
    }

    expect every_name(boss) == before
  })
}

test "a name may be in any script, or have an emoji" {
  play(() => {
    (boss, ann) = with_bo_and_north()
    name = each("Þórunn", "李明", "مريم", "Ann \u{1f469}\u{200d}\u{1f33e}")
    namings: List<Naming> = each(
      [:own_name, :new_bay, :new_pest, :new_predator],
      [:invitation, :renamed_bay, :renamed_pest, :renamed_predator],
    )
    for naming in namings { give(boss, ann, naming, name) }
    expect every_name(boss).count(it => it == name) == 4
  })
}

test "an unseen character doesn't make a taken name free, and a hidden one is pointed out first" {
  play(() => {
    (boss, ann) = with_bo_and_north()
    whitefly_and_mites(boss)
    retire_pest(boss, mites)
    hidden = "That name has a hidden character (U+200E). Clear it and type it again."
    for (naming, name, field, taken) in [
      (Naming.new_bay, "North", "name", "There's already a bay called North."),
      (:new_pest, "Mites", "name", "There's already a retired pest called Mites."),
      (
        :new_predator,
        "Phytoseiulus",
        "eaten_by.new.name",
        "There's already a predator called Phytoseiulus.",
      ),
      (
        :renamed_predator,
        "Phytoseiulus",
        "name",
        "There's already a predator called Phytoseiulus.",
      ),
      (:own_name, "Bo", "name", "Someone else already has that name."),
    ] {
      expect give(boss, ann, naming, "{name}\u{fffc}") fails e
        and e.message == taken
        and e.field == field
      expect give(boss, ann, naming, "{name}\u{200e}") fails e
        and e.message == hidden
        and e.field == field
    }
  })
}

test "only a person's name keeps the spaces around it" {
  play(() => {
    (boss, ann) = with_bo_and_north()
    for naming in Naming.all {
      (bare, spaced) = ("A {naming.name}", " A {naming.name} ")
      give(boss, ann, naming, spaced)
      expect every_name(boss).has(if naming is :own_name | :invitation { spaced } else { bare })
    }

    give(boss, ann, :new_bay, " Bay 1 ")
    give(boss, ann, :own_name, " Ann B ")
    expect every_name(boss).has("Bay 1") and ann.send(Server.account.me()).name == " Ann B "
  })
}

test "the form says why a name is refused" with test_tabs {
  play(() => {
    tab = with_bo_and_north().1.open_tab("/account")
    tab.type("Your name", "Bo\u{2800}")
    tab.click("Change name")
    expect tab.texts(css(".form-error"))
      == ["That name has a hidden character (U+2800). Clear it and type it again."]
  })
}

// ## Every character

// Whether a character is in one of these ranges, each of which is its first and last code point.
fn is_among(ranges: [Int], code: Int) -> Bool {
  ranges.chunks(2).any(range => range[0] <= code <= range[1])
}

fn with_property(name: Str) -> List<Int> {
  unicode.property_ranges(name) else panic("no such property")
}

test "each character is refused or allowed as Unicode's own lists say" {
  (spaces, controls) = (with_property("White_Space"), with_property("Cc"))
  directions = with_property("Bidi_Control")

  // Chromium also draws nothing for U+FFF9 to U+FFFC.
  unseen = spaces + with_property("Default_Ignorable_Code_Point") + [0xfff9, 0xfffc]
  for (first, last) in [(0, 0x33ff), (0xfe00, 0xffff), (0x1bc00, 0x1f3ff), (0xe0000, 0xe1000)] {
    for code in first..=last {
      c = Char.of(u32(code)) else never
      is_refused = code == 0x2800
        or is_among(directions, code)
        or (is_among(controls, code) and not is_among(spaces, code))
      expect is_legible("B{c}o") != is_refused
      expect is_legible("{c}") != (is_refused or is_among(unseen, code))
    }
  }
}

table Piece | text: Str {
  bo        | "Bo"
  north     | "North"
  pests     | "Pests"
  space     | " "
  tab       | "\t"
  joiner    | "\u{200d}"
  filler    | "\u{3164}"
  object    | "\u{fffc}"
  braille   | "\u{2800}"
  control   | "\u{1f}"
  reversal  | "\u{202e}"
  isolate   | "\u{2067}"
}

type Pieces = List<Piece> where it.size <= 4

test "a name is saved exactly if it hides nothing, and reads as no other of its kind does" (
  naming: Naming,
  first: Piece,
  rest: Pieces,
) {
  set_time_limit(2m)
  play(() => {
    (boss, ann) = with_bo_and_north()
    pieces = [first] + rest
    name = pieces.map(piece => piece.text).join("")
    if name.is_blank() { return }  // Its type refuses that before it's sent.

    words = pieces.filter(piece => piece is :bo | :north | :pests)
    is_taken = match naming {
      :own_name | :invitation => words == [:bo]
      :new_bay | :renamed_bay => words == [:north]
      :new_pest => words == [:pests]
      else => false
    }

    hides = pieces.any(piece => piece is :braille | :control | :reversal | :isolate)
    if hides or words.is_empty() or is_taken {
      before = every_name(boss)
      expect give(boss, ann, naming, name) fails e and e.kind is :invalid
      expect every_name(boss) == before
    } else {
      give(boss, ann, naming, name)
    }
  })
}
