// One business in the directory.
import ../../src/directory { Entry }
import ./trade_icon { TradeIcon }
import ./verdict_views { Score, ShortVoices }

pub view BusinessCard(entry: Entry) {
  <li class="card business">
    <div class="top">
      <span class="trade-tile"><TradeIcon trade={entry.details.trade}/></span>
      <div>
        <h3><a href="/businesses/{entry.id}">{entry.details.name}</a></h3>
        <small class="muted">{entry.details.trade.label}</small>
        if entry.is_closed { " " <span class="badge warning">"Closed"</span> }
      </div>
      if entry.verdict is some(verdict) { <Score tenths={verdict.tenths}/> }
    </div>
    if entry.verdict is some(verdict) {
      <ShortVoices voices={verdict.voices}/>
    }
    if footnote(entry) is some(note) { <small class="muted footnote">{note}</small> }
  </li>
}

// Mentions the reviews that the card doesn't show.
fn footnote(entry: Entry) -> Text? {
  counted = entry.verdict?.reviewer_count else 0
  shown = entry.verdict?.voices.size else 0
  others = (entry.review_count - counted).with_noun("review", "reviews")
  if entry.review_count == 0 { return "No reviews yet" }
  if counted == 0 { return "{others} from outside your circles" }
  if counted > shown { return "And {counted - shown} more in this circle" }
  if entry.review_count > counted { return "{others} from farther away, not counted" }
  none
}
