import text_search

data Listed { name: Text, phone: Text = "" }

const ortiz = Listed { name: "Ortíz & Sons", phone: "(415) 555-0102" }

fn looks_like(name: Str, phone: Str, other: Listed) -> Bool {
  look_alike(Likeness(name, phone), Likeness(other.name, other.phone))
}

expect looks_like("ortiz and son's plumbing", "", ortiz)
expect looks_like("Ortiz", "", ortiz)
expect looks_like("Luis", "555 0102", ortiz)
expect not looks_like("Ort", "0102", ortiz)
expect not looks_like("Drip Stop", "555-0101", ortiz)
expect not looks_like("", "", Listed { ..ortiz, phone: "" })

// A name of only invisible characters may already be saved.
expect not looks_like("", "", Listed { ..ortiz, name: "\u{2800}" })
expect looks_like("\u{2800}", "", Listed { ..ortiz, name: "\u{2800}" })

// README.md gives these as what the guess misses.
expect not looks_like("Luis", "555-0102 ext 2", Listed { ..ortiz, phone: "555-0102 ext 3" })
expect not looks_like("A1", "", Listed { ..ortiz, name: "A-1" })

// What names are made of. There are few, so that two drawn names often overlap.
table Piece        | typed: Str | is_invisible: Bool {
  letter           | "a"        | false
  capital          | "A"        | false
  word             | "Pipes"    | false
  accent           | "é"        | false
  separate_accent  | "e\u{301}" | false
  sharp_s          | "ß"        | false
  double_s         | "SS"       | false
  hebrew           | "ד"        | false
  ampersand        | "&"        | false
  apostrophe       | "'"        | false
  curly_apostrophe | "’"        | false
  hyphen           | "-"        | false
  space            | " "        | false
  no_break_space   | "\u{a0}"   | false
  braille_cell     | "\u{2800}" | false
  soft_hyphen      | "\u{ad}"   | true
  zero_width_space | "\u{200b}" | true
  override         | "\u{202e}" | true
  object_mark      | "\u{fffc}" | true
}

type Pieces = List<Piece> where it.size <= 4

// A name can't be blank, so each has this in it.
fn name_from(before: [Piece], after: [Piece] = []) -> Text {
  before.map(it => it.typed).join("") + "." + after.map(it => it.typed).join("")
}

fn names_look_alike(name: Str, other: Str) -> Bool { looks_like(name, "", Listed { name: other }) }

test "two names that count as the same look alike, however short" (pieces: Pieces) {
  for one in Piece.all {
    for other in Piece.all {
      (name, other_name) = (name_from(pieces, [one]), name_from(pieces, [other]))
      if as_read(name) == as_read(other_name) { expect names_look_alike(name, other_name) }
    }
  }
}

fn seen(pieces: [Piece]) -> List<Piece> { pieces.filter(it => not it.is_invisible) }

test "invisible characters make no difference" (shared: Pieces, before: Pieces, after: Pieces) {
  are_alike =
    names_look_alike(name_from(seen(shared)), name_from(seen(before + shared), seen(after)))
  for name in [name_from(shared), name_from(seen(shared))] {
    for longer in [name_from(before + shared, after), name_from(before + seen(shared), after)] {
      expect names_look_alike(name, longer) == are_alike
      expect names_look_alike(longer, name) == are_alike
    }
  }
}

// The plainest form of the guess, which goes by the names just as they're typed.
fn overlap_as_typed(name: Str, other: Str) -> Bool {
  [one, two] = [name, other].map(typed => {
    var text = text_search.fold(typed.replace("&", "and").replace("’", ""))
    for mark in [" ", "'", "-", ".", ","] { text = text.replace(mark, "") }
    text
  }) else never

  one.size >= 4 and two.contains(one)
}

test "a name looks like any that has it as typed, unless it's very short" (
  shared: Pieces,
  after: Pieces,
) {
  (name, longer) = (name_from(shared), name_from(shared, after))
  ink = name_from(seen(shared).filter(it => it is not :braille_cell))
  is_long_enough = overlap_as_typed(ink, ink)
  if is_long_enough and overlap_as_typed(name, longer) { expect names_look_alike(name, longer) }
}

table Around | typed: Str {
  nothing    | ""
  area_code  | "(415) "
  country    | "+1 212 "
  extension  | " ext 2"
  hours      | " (24 hours)"
  second     | " / 444-0187 "
}

type LocalNumber = Int where 5_550_000 <= it <= 5_559_999

test "a phone looks like any that has its last seven digits, whatever is around them" (
  number: LocalNumber,
  before: Around,
  after: Around,
  area_code: Bool,
) {
  plain = "{if area_code { "(415) " } else { "" }}{number}"
  for (digits, is_alike) in [(Int(number), true), (number + 1_000_000, false)] {
    longer = "{before.typed.trim()}{digits / 10_000}-{(digits % 10_000).zero_pad(4)}{after.typed}"
    if longer.size > 30 { continue }
    expect looks_like("Luis", plain, Listed { ..ortiz, phone: longer }) == is_alike
    expect looks_like("Luis", longer, Listed { ..ortiz, phone: plain }) == is_alike
  }
}
