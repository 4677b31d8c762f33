// How the names of people and of businesses are compared.
import unicode

// Drops what a reader wouldn't notice about a name.
pub fn as_read(name: Str) -> Text {
  visible = unicode.split_where(name, is_invisible).join("")
  unicode.name_key(unicode.words(visible).join(" ").replace("’", "'"))
}

// Unicode counts an empty Braille cell as a symbol, but it draws nothing either.
pub fn looks_blank(text: Str) -> Bool { as_read(text.replace("\u{2800}", " ")).is_empty() }

fn is_invisible(char: Char) -> Bool {
  unicode.is_default_ignorable(char) or (unicode.category(char) is :control and not char.is_space())
}
