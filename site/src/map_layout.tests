// What may come before, between or after the words of a name. The form accepts each.
table Gap        | typed: Str {
  space          | " "
  two_spaces     | "  "
  no_break_space | "\u{a0}"
  line_break     | "\n"
  braille_cell   | "\u{2800}"
  hidden_word    | " \u{200b} "
  hidden_start   | " \u{ad}"
}

test "a marker has a name's first word and the initial of its second, however they're spaced" (
  before: Gap?,
  between: Gap,
  after: Gap?,
) {
  start = if before is some(gap) { "{gap.typed} " } else { Text("") }
  for (first, shown) in [
    ("Ben", "Ben"), ("You", "You"), ("Christopher", "Christ…"), ("דוד", "דוד"),
  ] {
    expect label("{start}{first} {after?.typed else ""}") == shown
    for (rest, initial) in [
      ("K", "K"),
      ("Tan Lee", "T"),
      ("E\u{301}mond", "E\u{301}"),
      ("李明", "李"),
    ] {
      name = "{start}{first}{between.typed}{rest}{after?.typed else ""}"
      expect label(name) == "{shown} {initial}"
    }
  }
}

expect label("\u{2800}") == ""

fn friends_called(name: Text, count: Int) -> List<Chain> {
  List.filled_by(count, i => Chain {
    id: "{i}",
    name,
    is_disabled: false,
    circle: :trusted,
    through: [],
  })
}

// Of eight friends, the top two are 63 apart, so a marker of 73 would cover the other's initial.
expect not is_crowded(arrange(friends_called("Carla M", 8)))
expect is_crowded(arrange(friends_called("Christopher M", 8)))
