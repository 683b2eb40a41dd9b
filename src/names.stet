// Which characters a new name may have, whether it's a person's, a bay's, a pest's or a predator's.
// This isn't on their types, since a name that an earlier build saved may be kept.
import unicode
import ./records { name_key }

pub fn is_legible(name: Str) -> Bool {
  not name_key(name).is_empty() and hidden_character(name) is none
}

// The first character that could make a name pass for another, and isn't just left out of its key.
fn hidden_character(name: Str) -> Char? {
  for c in name.chars {
    is_control = unicode.category(c) is :control and not c.is_space()
    if c == braille_blank or is_control or sets_direction(c) { return c }
  }

  none
}

const braille_blank: Char = '\u{2800}'

// Unicode's Bidi_Control.
fn sets_direction(c: Char) -> Bool {
  c is '\u{61c}' | '\u{200e}' | '\u{200f}' | '\u{202a}'..='\u{202e}' | '\u{2066}'..='\u{2069}'
}
