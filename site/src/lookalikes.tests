import ../../share/names { as_read }

const ortiz = Details { name: "Ortíz & Sons", trade: :plumber, phone: "(415) 555-0102" }

expect look_alike("ortiz and son's plumbing", "", ortiz)
expect look_alike("Ortiz", "", ortiz)
expect look_alike("Luis", "555 0102", ortiz)
expect not look_alike("Ort", "0102", ortiz)
expect not look_alike("Drip Stop", "555-0101", ortiz)
expect not look_alike("", "", Details { ..ortiz, phone: "" })

// What names are made of. There are few, so that two drawn names often overlap.
table Piece        | typed: Str | is_invisible: Bool {
  letter           | "a"        | false
  capital          | "A"        | false
  word             | "Pipes"    | false
  accent           | "é"        | false
  separate_accent  | "e\u{301}" | false
  sharp_s          | "ß"        | false
  double_s         | "SS"       | false
  hebrew           | "ד"        | false
  ampersand        | "&"        | false
  apostrophe       | "'"        | false
  curly_apostrophe | "’"        | false
  hyphen           | "-"        | false
  space            | " "        | false
  no_break_space   | "\u{a0}"   | false
  braille_cell     | "\u{2800}" | false
  soft_hyphen      | "\u{ad}"   | true
  zero_width_space | "\u{200b}" | true
  override         | "\u{202e}" | true
  object_mark      | "\u{fffc}" | true
}

type Pieces = List<Piece> where it.size <= 4

// A name can't be blank, so each has this in it.
fn name_from(before: [Piece], after: [Piece] = []) -> Text {
  before.map(it => it.typed).join("") + "." + after.map(it => it.typed).join("")
}

fn names_look_alike(name: Str, other: Str) -> Bool {
  look_alike(name, "", Details { name: other, trade: :plumber })
}

test "two names that count as the same look alike, however short" (pieces: Pieces) {
  for one in Piece.all {
    for other in Piece.all {
      (name, other_name) = (name_from(pieces, [one]), name_from(pieces, [other]))
      if as_read(name) == as_read(other_name) { expect names_look_alike(name, other_name) }
    }
  }
}

test "invisible characters hide no lookalike" (shared: Pieces, before: Pieces, after: Pieces) {
  plain = shared.filter(it => not it.is_invisible)
  longer = before.map(it => it.typed).join("") + name_from(plain, after)
  if names_look_alike(name_from(plain), longer) {
    expect names_look_alike(name_from(shared), longer)
    expect names_look_alike(longer, name_from(shared))
  }
}

// The plainest form of the guess, which goes by the names just as they're typed.
fn overlap_as_typed(name: Str, other: Str) -> Bool {
  [one, two] = [name, other].map(typed => {
    var text = text_search.fold(typed.replace("&", "and").replace("’", ""))
    for mark in [" ", "'", "-", ".", ","] { text = text.replace(mark, "") }
    text
  }) else never

  one.size >= 4 and two.contains(one)
}

test "a name looks like any that has it as typed, unless it's very short" (
  shared: Pieces,
  after: Pieces,
) {
  (name, longer) = (name_from(shared), name_from(shared, after))
  if overlap_as_typed(name, longer) { expect names_look_alike(name, longer) }
}

table Around | typed: Str {
  nothing    | ""
  area_code  | "(415) "
  country    | "+1 212 "
  extension  | " ext 2"
  hours      | " (24 hours)"
  second     | " / 444-0187 "
}

type LocalNumber = Int where 5_550_000 <= it <= 5_559_999

test "a phone looks like any that has its last seven digits, whatever is around them" (
  number: LocalNumber,
  before: Around,
  after: Around,
  area_code: Bool,
) {
  plain = "{if area_code { "(415) " } else { "" }}{number}"
  for (digits, is_alike) in [(Int(number), true), (number + 1_000_000, false)] {
    longer = "{before.typed.trim()}{digits / 10_000}-{(digits % 10_000).zero_pad(4)}{after.typed}"
    if longer.size > 30 { continue }
    expect look_alike("Luis", plain, Details { ..ortiz, phone: longer }) == is_alike
    expect look_alike("Luis", longer, Details { ..ortiz, phone: plain }) == is_alike
  }
}
