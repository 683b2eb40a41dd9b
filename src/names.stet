// Giving a name to a person, a bay, a pest or a predator. These checks aren't on the names' types,
// since a name that an earlier build saved may be kept.
import calls
import unicode

// This table and `if_taken` have all that differs between them.
pub table Kind | keeps_spaces: Bool | if_blank: Str {
  person       | true               | "Enter a name that can be seen."
  bay          | false              | "Give the bay a name."
  pest         | false              | "Give the pest a name."
  predator     | false              | "Give the predator a name."
}

fn Kind.if_taken(self, holder: Holder) -> Text {
  if self is :person { return "Someone else already has that name." }
  adjective = if holder.is_retired { "retired " } else { "" }
  "There's already a {adjective}{@name} called {holder.name}."
}

// Someone or something that has a name already.
pub data Holder { name: Text, is_retired: Bool = false }

// Returns the name to save for what was typed, or refuses it at the form's `field`. `saved` is the
// name that it has now, which it can always keep. `holder` is another of its kind whose name has
// the same key as the typed one, if there is one.
pub fn accept(kind: Kind, typed: Str, saved: Str?, holder: Holder?, field: Str = "name") -> Text {
  name = if kind.keeps_spaces { typed } else { unicode.trim(typed) }
  if saved == name { return name }
  check_legible(typed, kind.if_blank, field)
  if holder is some(other) { fail calls.invalid(kind.if_taken(other), field) }
  name
}

// The same for the one at `place` in a list, which has no index to find the holder with. One that's
// being added has a place past the end.
pub fn accept_in_list(
  kind: Kind,
  listed: [Holder],
  place: Int,
  typed: Str,
  field: Str = "name",
) -> Text {
  key = name_key(typed)
  var holder: Holder? = none
  for other_place, other in listed {
    if other_place != place and name_key(other.name) == key {
      holder = other
      break
    }
  }

  accept(kind, typed, listed.get(place)?.name, holder, field)
}

// ## Which names are the same

// Names that read the same have the same key, whatever their case, spaces and invisible marks.
pub fn name_key(name: Str) -> Text {
  // Unicode doesn't list these as ignorable, but a browser draws nothing for them.
  unicode_key(unicode.split_where(name, c => c is '\u{fff9}'..='\u{fffc}').join(""))
}

// Converting an earlier build's settings goes by this too, so it mustn't change.
pub fn unicode_key(name: Str) -> Text {
  visible = unicode.split_where(name, unicode.is_default_ignorable).join("")
  unicode.name_key(unicode.words(visible).join(" "))
}

// ## Which characters a new name may have

pub fn is_legible(name: Str) -> Bool {
  not name_key(name).is_empty() and hidden_character(name) is none
}

fn check_legible(name: Str, if_blank: Str, field: Str) {
  claim succeeds == is_legible(name)

  if name_key(name).is_empty() { fail calls.invalid(if_blank, field) }
  if hidden_character(name) is some(c) {
    code = Int(c).hex(4).upper_ascii()
    fail calls.invalid(
      "That name has a hidden character (U+{code}). Clear it and type it again.",
      field,
    )
  }
}

// The first character that no new name may have. Other invisible ones, such as the joiner in an
// emoji, are allowed, and are left out of the name's key.
fn hidden_character(name: Str) -> Char? {
  for c in name.chars {
    is_control = unicode.category(c) is :control and not c.is_space()
    if c == braille_blank or is_control or sets_direction(c) { return c }
  }

  none
}

const braille_blank: Char = '\u{2800}'

// Unicode's Bidi_Control.
fn sets_direction(c: Char) -> Bool {
  c is '\u{61c}' | '\u{200e}' | '\u{200f}' | '\u{202a}'..='\u{202e}' | '\u{2066}'..='\u{2069}'
}
