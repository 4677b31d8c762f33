test "a trade's name with an s added finds that trade, and no other" {
  (wanted, trade) = (each(Trade.all), each(Trade.all))
  for search in ["{wanted.label}s", "{wanted.label}s".upper_ascii(), "zed {wanted.label}s"] {
    expect finds(search, "Zed", trade) == (trade == wanted)
  }
}

// The ways to write one thing, any of which may be in the search or in the listing.
type Part = word | accent | ampersand | apostrophe | space
type Parts = List<(Part, u8, u8)> where it.size <= 6

fn spelling(part: Part, choice: u8) -> Text {
  ways: List<Text> = match part {
    :word => ["Joe", "JOE", "joe"]
    :accent => ["é", "E", "e\u{301}"]
    :ampersand => ["&", " & ", " and ", " AND "]
    :apostrophe => ["'", "’", "‘", "ʼ", ""]
    :space => [" ", "  "]
  }

  ways[Int(choice) % ways.size]
}

test "a name is found however it and the search write an ampersand or an apostrophe" (
  parts: Parts,
) {
  name = parts.map(((part, choice, _)) => spelling(part, choice)).join("")
  search = parts.map(((part, _, choice)) => spelling(part, choice)).join("")
  expect finds("z{search}z", "z{name}z", :mover)
}

test "whatever a listing has, as it's typed, finds it" (parts: Parts, from: u8, size: u8) {
  pieces = parts.map(((part, choice, _)) => spelling(part, choice))
  start = Int(from) % (pieces.size + 1)
  search = pieces[start..min(pieces.size, start + Int(size))].join("")
  expect finds(search, "z{pieces.join("")}z", :mover)
}

test "no other spelling is guessed" {
  expect not finds("sons", "Zed", each(Trade.mason, Trade.handyperson))
  expect not finds(each("zeds", "plumbing", "plumberss"), "Zed", :plumber)
  expect not finds("R&D", "Drip Stop: leaks and drains", :plumber)
}
