// Whether what someone typed finds a business.
import ../../share/names { spelled_plainly }
import ../../share/trades { Trade }
import ../../src/directory { Entry }

// Whether the directory shows this entry. A closed business is only found by a search.
pub fn is_wanted(entry: Entry, search: Str, trade: Trade?) -> Bool {
  if entry.is_closed and search.is_blank() { return false }
  details = entry.details
  described = "{details.name} {entry.other_names.join(" ")} {details.about}"
  (trade is none or trade == details.trade) and finds(search, described, details.trade)
}

// Each word of the search has to be in `described` or in the trade's name, or be the trade's
// plural.
pub fn finds(search: Str, described: Str, trade: Trade) -> Bool {
  if search.is_empty() { return true }
  text = spelled_plainly("{described} {trade.label}")

  // Only the whole word counts, or "sons" would find every mason.
  plural = spelled_plainly("{trade.label.cut_last(' ').1 else trade.label}s")
  search.words().list().map(spelled_plainly).all(word => text.contains(word) or word == plural)
}
