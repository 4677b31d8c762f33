// Whether what someone typed finds a business.
import text_search
import ../../share/trades { Trade }

// Each word of the search has to be in `described` or in the trade's name, or be the trade's
// plural.
pub fn finds(search: Str, described: Str, trade: Trade) -> Bool {
  if search.is_empty() { return true }
  text = spelled_plainly("{described} {trade.label}")

  // Only the whole word counts, or "sons" would find every mason.
  plural = spelled_plainly("{trade.label.cut_last(' ').1 else trade.label}s")
  search.words().list().map(spelled_plainly).all(word => text.contains(word) or word == plural)
}

// Drops capitals, accents, apostrophes and extra spaces, and writes "&" as a word.
fn spelled_plainly(text: Str) -> Text {
  var plain = text_search.fold(text).replace("&", " and ")
  for apostrophe in ["'", "’", "‘", "ʼ"] { plain = plain.replace(apostrophe, "") }
  plain.words().list().join(" ")
}
