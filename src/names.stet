// Which characters a new name may have, whether it's a person's, a bay's, a pest's or a predator's.
// This isn't on their types, since a name that an earlier build saved may be kept.
import calls
import unicode
import ./records { name_key }

pub fn is_legible(name: Str) -> Bool {
  not name_key(name).is_empty() and hidden_character(name) is none
}

// `if_blank` is the refusal of a name that has nothing to see.
pub fn check_legible(name: Str, if_blank: Str, field: Str = "name") {
  claim succeeds == is_legible(name)

  if name_key(name).is_empty() { fail calls.invalid(if_blank, field) }
  if hidden_character(name) is some(c) {
    code = Int(c).hex(4).upper_ascii()
    fail calls.invalid(
      "That name has a hidden character (U+{code}). Clear it and type it again.",
      field,
    )
  }
}

// The first character that no new name may have. Other invisible ones, such as the joiner in an
// emoji, are allowed, and are left out of the name's key.
fn hidden_character(name: Str) -> Char? {
  for c in name.chars {
    is_control = unicode.category(c) is :control and not c.is_space()
    if c == braille_blank or is_control or sets_direction(c) { return c }
  }

  none
}

const braille_blank: Char = '\u{2800}'

// Unicode's Bidi_Control.
fn sets_direction(c: Char) -> Bool {
  c is '\u{61c}' | '\u{200e}' | '\u{200f}' | '\u{202a}'..='\u{202e}' | '\u{2066}'..='\u{2069}'
}
