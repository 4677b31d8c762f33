// Whether what someone typed finds a business.
import text_search
import ../../share/trades { Trade }

// Each word of the search has to be in `described`, or in the trade's name.
pub fn finds(search: Str, described: Str, trade: Trade) -> Bool {
  search.words().list().all(word => text_search.contains("{described} {trade.label}", word))
}
