// The name as it's read, squeezed, and spelled plainly.
fn simplified(name: Str) -> (Text, Text, Text) {
  (as_read(name), squeezed(name).utf8_lossy(), spelled_plainly(name))
}

test simplified {
  "JOSÉ"           => ("josé", "jose", "jose")
  "Joe's"          => ("joe's", "joes", "joes")
  "Joe’s"          => ("joe's", "joes", "joes")
  "Joe‘s"          => ("joe‘s", "joes", "joes")
  "Joeʼs"          => ("joeʼs", "joes", "joes")
  "R&D"            => ("r&d", "randd", "r and d")
  "A-1, Inc."      => ("a-1, inc.", "a1inc", "a-1, inc.")
  " Drip  Stop "   => ("drip stop", "dripstop", "drip stop")
  "Cow\u{200b}boy" => ("cowboy", "cowboy", "cow\u{200b}boy")
}
