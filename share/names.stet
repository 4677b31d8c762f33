// How the names of people and of businesses are compared.
import text_search
import unicode

// ## Three ways to simplify a name
//
// They differ on purpose. `as_read` decides that a name is refused, so it only drops what a reader
// wouldn't notice. `squeezed` only leads to a warning, so it drops the most. `spelled_plainly`
// keeps the words apart, since a search looks for each of them.
//
//                    as_read          squeezed       spelled_plainly
//     is for         the same name    lookalikes     a search
//     capitals       dropped          dropped        dropped
//     accents        kept             dropped        dropped
//     ' and ’        both become '    dropped        dropped
//     ‘ and ʼ        kept             dropped        dropped
//     &              kept             "and"          " and "
//     - . ,          kept             dropped        kept
//     spaces         one at a time    dropped        one at a time
//     invisibles     dropped          dropped        mostly kept

pub fn as_read(name: Str) -> Text {
  unicode.name_key(unicode.words(visible(name)).join(" ").replace("’", "'"))
}

pub fn squeezed(name: Str) -> List<u8> {
  // `fold` turns ‘ and ʼ into ', which goes with the other punctuation.
  folded = text_search.fold(visible(name).replace("&", "and").replace("’", ""))
  folded.bytes.filter(byte => byte is not ' ' | '\'' | '-' | '.' | ',')
}

pub fn spelled_plainly(text: Str) -> Text {
  var plain = text_search.fold(text).replace("&", " and ")
  for apostrophe in ["'", "’", "‘", "ʼ"] { plain = plain.replace(apostrophe, "") }
  plain.words().list().join(" ")
}

// ## What a reader sees

// Unicode counts this as a symbol, but it's drawn as a space.
const empty_braille_cell = '\u{2800}'

pub fn visible(name: Str) -> Text {
  unicode.split_where(name, is_invisible).join("").replace("{empty_braille_cell}", " ")
}

// The words that a reader sees. Each is as it was typed, since a joiner can shape its letters.
pub fn words(name: Str) -> List<Str> {
  unicode
    .split_where(name, char => char.is_space() or char == empty_braille_cell)
    .filter(word => not visible(word).is_empty())
}

pub fn looks_blank(text: Str) -> Bool { as_read(text).is_empty() }

// Whether it has a control that can't just be ignored, since it changes what a reader sees. One for
// direction can draw "neB" as "Ben". A separator of lines is a space in one font, and nothing in
// another.
pub fn has_layout_control(name: Str) -> Bool {
  for char in name.chars {
    is_for_direction = char is '\u{61c}' | '\u{200e}' | '\u{200f}' | '\u{202a}'..='\u{202e}'
      | '\u{2066}'..='\u{2069}'
    if is_for_direction or char is '\u{2028}' | '\u{2029}' { return true }
  }

  false
}

fn is_invisible(char: Char) -> Bool {
  unicode.is_default_ignorable(char)
    or (unicode.category(char) is :control and not char.is_space())
    or char is '\u{fff9}'..='\u{fffc}'  // Unicode means these to show, but browsers draw nothing.
}
