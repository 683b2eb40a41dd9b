// Giving names to people, bays, pests and predators.
import calls { Edit }
import tasks
import test_tabs { css }
import server/scenarios { TestClient, checkpoint, kill, start, wait }
import ../share/lists { Predator }
import ./account
import ./bays
import ./insects
import ./main { play }
import ./people
import ./state
import ./helpers/accounts {
  change_own_name, everyones_names, follow_link, grower, id_of, invited, seen_as, send_invitation,
  signed_in, worker,
}
import ./helpers/fixtures { macrolophus, mites, phytoseiulus, whitefly, whitefly_and_mites }
import ./helpers/setup { edit_pest, edit_predator, listed, retire, retire_pest }

with scenarios

// ## Every kind alike

// Each way to give something a name, and its refusal of one that has nothing to see.
table Naming       | if_blank: Str {
  own_name         | "Enter a name that can be seen."
  invitation       | "Enter a name that can be seen."
  new_bay          | "Give the bay a name."
  renamed_bay      | "Give the bay a name."
  new_pest         | "Give the pest a name."
  renamed_pest     | "Give the pest a name."
  new_predator     | "Give the predator a name."
  renamed_predator | "Give the predator a name."
}

fn give(boss: TestClient, ann: TestClient, naming: Naming, name: Str) {
  match naming {
    :own_name => change_own_name(ann, name)
    :invitation => boss.send(Server.people.invite(name, "new@example.com", :worker))
    :new_bay => { _ = boss.send(Server.bays.add(name)) }
    :renamed_bay => {
      bay = copy boss.send(Server.bays.list())[0]
      _ = boss.send(Server.bays.rename(bay.id, Edit.of(bay.name, name)))
    }
    :new_pest => { _ = boss.send(Server.insects.add_pest(name, 5, :listed(0))) }
    :renamed_pest => edit_pest(boss, 0, name: name)
    :new_predator => {
      _ = boss.send(Server.insects.add_pest("Thrips", 5, :new(Predator { name, waiting_days: 7 })))
    }
    :renamed_predator => edit_predator(boss, 0, name: name)
  }
}

fn every_name(boss: TestClient) -> List<Text> {
  lists = boss.send(Server.insects.lists())
  everyones_names(boss)
    + boss.send(Server.bays.list()).map(bay => Text(bay.name))
    + lists.pests.map(pest => Text(pest.name))
    + lists.predators.map(predator => Text(predator.name))
}

// Returns the grower and Ann.
fn with_bo_and_north() -> (TestClient, TestClient) {
  (boss, ann, _) = (grower(), worker("Ann"), worker("Bo"))
  for name in ["Annex", "North"] { _ = boss.send(Server.bays.add(name)) }
  (boss, ann)
}

test "a name with a hidden character, or with nothing to see, is refused and says why" {
  play(() => {
    (boss, ann) = with_bo_and_north()
    before = every_name(boss)
    for naming in Naming.all {
      for (name, code) in [
        ("Bo\u{2800}", "2800"), ("Bo\u{1}", "0001"), ("Bo\u{7f}", "007F"), ("\u{202e}oB", "202E"),
        ("North\u{2800}", "2800"), ("\u{202e}htroN", "202E"), ("\u{2800}", "2800"),
      ] {
        expect give(boss, ann, naming, name) fails e
          and e.message
            == "That name has a hidden character (U+{code}). Clear it and type it again."
      }

      for name in ["\u{ad}", "\u{3164}", "\u{fe0f}", "\u{fffc}"] {
        expect give(boss, ann, naming, name) fails e and e.message == naming.if_blank
      }
    }

    expect every_name(boss) == before
  })
}

test "a name may be in any script, or have an emoji" {
  play(() => {
    (boss, ann) = with_bo_and_north()
    name = each("Þórunn", "李明", "مريم", "Ann \u{1f469}\u{200d}\u{1f33e}")
    namings: List<Naming> = each(
      [:own_name, :new_bay, :new_pest, :new_predator],
      [:invitation, :renamed_bay, :renamed_pest, :renamed_predator],
    )
    for naming in namings { give(boss, ann, naming, name) }
    expect every_name(boss).count(it => it == name) == 4
  })
}

test "an unseen character doesn't make a taken name free, and a hidden one is pointed out first" {
  play(() => {
    (boss, ann) = with_bo_and_north()
    whitefly_and_mites(boss)
    retire_pest(boss, mites)
    hidden = "That name has a hidden character (U+200E). Clear it and type it again."
    for (naming, name, field, taken) in [
      (Naming.new_bay, "North", "name", "There's already a bay called North."),
      (:new_pest, "Mites", "name", "There's already a retired pest called Mites."),
      (
        :new_predator,
        "Phytoseiulus",
        "eaten_by.new.name",
        "There's already a predator called Phytoseiulus.",
      ),
      (
        :renamed_predator,
        "Phytoseiulus",
        "name",
        "There's already a predator called Phytoseiulus.",
      ),
      (:own_name, "Bo", "name", "Someone else already has that name."),
    ] {
      expect give(boss, ann, naming, "{name}\u{fffc}") fails e
        and e.message == taken
        and e.field == field
      expect give(boss, ann, naming, "{name}\u{200e}") fails e
        and e.message == hidden
        and e.field == field
    }
  })
}

test "only a person's name keeps the spaces around it" {
  play(() => {
    (boss, ann) = with_bo_and_north()
    for naming in Naming.all {
      (bare, spaced) = ("A {naming.name}", " A {naming.name} ")
      give(boss, ann, naming, spaced)
      expect every_name(boss).has(if naming is :own_name | :invitation { spaced } else { bare })
    }

    give(boss, ann, :new_bay, " Bay 1 ")
    give(boss, ann, :own_name, " Ann B ")
    expect every_name(boss).has("Bay 1") and ann.send(Server.account.me()).name == " Ann B "
  })
}

test "the form says why a name is refused" with test_tabs {
  play(() => {
    tab = with_bo_and_north().1.open_tab("/account")
    tab.type("Your name", "Bo\u{2800}")
    tab.click("Change name")
    expect tab.texts(css(".form-error"))
      == ["That name has a hidden character (U+2800). Clear it and type it again."]
  })
}

// ## Bays and insects

test "no two bays have the same name, however it's typed" {
  play(() => {
    boss = grower()
    (north, south) = (boss.send(Server.bays.add("North")), boss.send(Server.bays.add("South")))
    expect boss.send(Server.bays.add(" NORTH")) fails e
      and e.message == "There's already a bay called North."
    retire(boss, north)
    expect boss.send(Server.bays.rename(south, Edit.of("South", "north"))) fails e
      and e.message == "There's already a retired bay called North."
    expect boss.send(Server.bays.rename(south, Edit.of("South", "SOUTH"))) == "SOUTH"
  })
}

test "a second space doesn't make a second bay" {
  play(() => {
    boss = grower()
    _ = boss.send(Server.bays.add("Bay 1"))
    expect boss.send(Server.bays.add("Bay  1")) fails e
      and e.message == "There's already a bay called Bay 1."
  })
}

test "a bay's name has something to see" {
  play(() => {
    name = each("\u{200e}", "\u{ad} \u{ad}")
    expect grower().send(Server.bays.add(name)) fails e and e.message == "Give the bay a name."
  })
}

test "no two pests have the same name, and nor do two predators" {
  play(() => {
    boss = grower()
    whitefly_and_mites(boss)
    retire_pest(boss, mites)
    before = boss.send(Server.insects.lists())
    encarsia = Predator { name: "Encarsia", waiting_days: 7 }
    expect boss.send(Server.insects.add_pest(" WHITEFLY ", 5, :new(encarsia))) fails e
      and e.message == "There's already a pest called Whitefly."
    expect edit_pest(boss, whitefly, name: "mi\u{ad}tes") fails e
      and e.message == "There's already a retired pest called Mites."
    expect edit_predator(boss, macrolophus, name: "phytoseiulus") fails e
      and e.message == "There's already a predator called Phytoseiulus."
    expect boss.send(Server.insects.lists()) == before

    edit_pest(boss, whitefly, name: "WHITEFLY")
    edit_predator(boss, phytoseiulus, name: "Mites")
  })
}

// ## People

const name_refusal = "Someone else already has that name."

test "nobody can take another's name, even once they've left" {
  play(() => {
    (boss, (ann, _), (_, bo_id)) = (grower(), invited("Ann"), invited("Bo"))
    if each(false, true) {
      _ = boss.send(Server.people.set_disabled(bo_id, seen_as(:worker), true))
    }

    for name in ["Grower", " bo ", "B\u{200b}O"] {
      expect change_own_name(ann, name) fails e and e.message == name_refusal
    }

    change_own_name(ann, "ANN")
    expect everyones_names(boss) == ["ANN", "Bo", "Grower"]
  })
}

test "an invitation under another's name is refused, and sends no mail" {
  play(() => {
    (boss, _, since) = (grower(), invited("Bo"), checkpoint())
    expect boss.send(Server.people.invite("Bo", "new@example.com", :worker)) fails e
      and e.message == name_refusal
    wait(1m)
    expect since.outgoing_calls("MAIL").is_empty() and everyones_names(boss) == ["Bo", "Grower"]
  })
}

test "an invitation holds its name until it's deleted" {
  play(() => {
    (boss, (ann, _)) = (grower(), invited("Ann"))
    for email in ["cy@example.com", "cy@example.com", "CY@example.com"] {
      boss.send(Server.people.invite("Cy", email, :worker))
    }

    expect change_own_name(ann, "Cy") fails e and e.message == name_refusal
    boss.send(Server.people.withdraw(id_of(boss, "cy"), seen_as(:worker)))
    change_own_name(ann, "Cy")
    expect everyones_names(boss) == ["Cy", "Grower"]
  })
}

test "a second invitation that's refused leaves the first as it was" {
  play(() => {
    boss = grower()
    code = send_invitation(boss, "Cy")
    expect boss.send(Server.people.invite("grower", "cy@example.com", :grower)) fails e
      and e.message == name_refusal
    follow_link(code)
    expect signed_in("cy").send(Server.account.me()) == account.Me { name: "Cy", is_grower: false }
  })
}

test "of three who go for one name at once, one gets it" {
  play(() => {
    (boss, names) = (grower(), ["Ann", "Bo"])
    workers = names.map(name => worker(name))
    statuses = simulate(only: [], () => tasks.map_index(3, i => {
      if i == 2 {
        boss.post_call(Server.people.invite("Cy", "cy@example.com", :worker)).status()
      } else {
        workers[i].post_call(Server.account.rename(Edit.of(names[i], "Cy"))).status()
      }
    }))

    expect statuses.sorted() == [200, 400, 400]
    expect everyones_names(boss).count(name => name == "Cy") == 1
  })
}

test "a grower who's added at startup gets in, whatever names are taken" {
  play(() => {
    change_own_name(worker("Ann"), "grower  3")
    for (email, name) in [("second", "Grower 2"), ("third", "Grower 4")] {
      kill()
      start(["ADMIN_EMAIL={email}@example.com"])
      expect signed_in(email).send(Server.account.me()) == account.Me { name, is_grower: true }
    }
  })
}

test "both forms say when a name is taken, and keep what was typed" with test_tabs {
  play(() => {
    _ = invited("Bo")
    tab = grower().open_tab("/account")
    tab.type("Your name", "bo")
    tab.click("Change name")
    expect tab.is_visible(name_refusal) and tab.value("Your name") == "bo"

    tab.visit("/people")
    tab.type("Their name", "Bo")
    tab.type("Their email", "new@example.com")
    tab.click("Invite")
    expect tab.texts(css(".field-error")) == [name_refusal]
    expect tab.value("Their email") == "new@example.com"
  })
}

test "two people whom an earlier build let share a name can each keep it, or choose a free one" {
  var db = state.sample_state()
  (one, other) = each(("di", "other di"), ("other di", "di"))
  account.set_name(edit db, one, "Di")
  expect account.set_name(edit db, one, "DI") fails _
  account.set_name(edit db, one, "Di B")
  account.set_name(edit db, other, "DI")
  expect account.name_of(db, one) == "Di B" and account.name_of(db, other) == "DI"
}

// ## Odd characters

// Whether a character is in one of these ranges, each of which is its first and last code point.
fn is_among(ranges: [Int], code: Int) -> Bool {
  ranges.chunks(2).any(range => range[0] <= code <= range[1])
}

fn with_property(name: Str) -> List<Int> {
  unicode.property_ranges(name) else panic("no such property")
}

test "each character is refused or allowed as Unicode's own lists say" {
  (spaces, controls) = (with_property("White_Space"), with_property("Cc"))
  directions = with_property("Bidi_Control")

  // Chromium also draws nothing for U+FFF9 to U+FFFC.
  unseen = spaces + with_property("Default_Ignorable_Code_Point") + [0xfff9, 0xfffc]
  for (first, last) in [(0, 0x33ff), (0xfe00, 0xffff), (0x1bc00, 0x1f3ff), (0xe0000, 0xe1000)] {
    for code in first..=last {
      c = Char.of(u32(code)) else never
      is_refused = code == 0x2800
        or is_among(directions, code)
        or (is_among(controls, code) and not is_among(spaces, code))
      expect is_legible("B{c}o") != is_refused
      expect is_legible("{c}") != (is_refused or is_among(unseen, code))
    }
  }
}

// What a keyboard or a paste can put in a name. A gap reads as one space, and what's unseen reads
// as nothing. No new name may have what's hidden.
type Effect = gap | unseen | hidden

table Odd     | text: Str  | effect: Effect {
  space       | " "        | :gap
  spaces      | "  "       | :gap
  tab         | "\t"       | :gap
  new_line    | "\n"       | :gap
  no_break    | "\u{a0}"   | :gap
  soft_hyphen | "\u{ad}"   | :unseen
  zero_width  | "\u{200b}" | :unseen
  joiner      | "\u{200d}" | :unseen
  word_joiner | "\u{2060}" | :unseen
  filler      | "\u{3164}" | :unseen
  object      | "\u{fffc}" | :unseen
  control     | "\u{1f}"   | :hidden
  reversal    | "\u{202e}" | :hidden
  isolate     | "\u{2067}" | :hidden
  braille     | "\u{2800}" | :hidden
}

type Gap = Odd where it.effect is :gap
type Unseen = Odd where it.effect is :unseen
type Hidden = Odd where it.effect is :hidden

type Spelling { is_upper: Bool, gap: Gap, margin: Gap?, unseen: Unseen? }

fn Spelling.of(self, first: Str, second: Str) -> Text {
  (margin, unseen) = (@margin?.text else "", @unseen?.text else "")
  name = "{unseen}{margin}{first}{unseen}{@gap.text}{second}{margin}{unseen}"
  if @is_upper { unicode.upper(name) } else { name }
}

test "a name is taken exactly if another bay's reads the same" (saved: Spelling, typed: Spelling) {
  set_time_limit(2m)
  play(() => {
    boss = grower()
    _ = boss.send(Server.bays.add(saved.of("Hús", "1")))
    other = listed(boss, boss.send(Server.bays.add(typed.of("Hús", "2"))))
    same = typed.of("Hús", "1")
    expect boss.send(Server.bays.add(same)) fails e and e.field == "name"
    expect boss.send(Server.bays.rename(other.id, Edit.of(other.name, same))) fails e
      and e.field == "name"
  })
}

// These are the names of a person, a bay and a pest in `with_bo_and_north`.
table Word | text: Str {
  bo       | "Bo"
  north    | "North"
  pests    | "Pests"
}

type Piece = word(Word) | gap(Gap) | unseen(Unseen) | hidden(Hidden)
type Pieces = List<Piece> where it.size <= 4

fn Piece.text(self) -> Str {
  match self {
    :word(word) => word.text
    :gap(odd) => odd.text
    :unseen(odd) => odd.text
    :hidden(odd) => odd.text
  }
}

test "a name is saved exactly if it hides nothing, and reads as no other of its kind does" (
  naming: Naming,
  first: Piece,
  rest: Pieces,
) {
  set_time_limit(2m)
  play(() => {
    (boss, ann) = with_bo_and_north()
    pieces = [first] + rest
    name = pieces.map(piece => piece.text()).join("")
    if name.is_blank() { return }  // Its type refuses that before it's sent.

    words = pieces.filter(piece => piece is :word(_))
    is_taken = match naming {
      :own_name | :invitation => words == [:word(:bo)]
      :new_bay | :renamed_bay => words == [:word(:north)]
      :new_pest => words == [:word(:pests)]
      else => false
    }

    hides = pieces.any(piece => piece is :hidden(_))
    if hides or words.is_empty() or is_taken {
      before = every_name(boss)
      expect give(boss, ann, naming, name) fails e and e.kind is :invalid
      expect every_name(boss) == before
    } else {
      give(boss, ann, naming, name)
    }
  })
}
