// The top of a business's card, in the directory or on a request.
import ../../src/businesses { Details }
import ./trade_icon { TradeIcon }
import ./verdict_views { Score }

// `tenths` is the reader's rating, if they have one.
pub view CardTop(id: Text, details: Details, tenths: Int?, is_closed: Bool = false) {
  <div class="top">
    <span class="trade-tile"><TradeIcon trade={details.trade}/></span>
    <div>
      <h3><a href="/businesses/{id}">{details.name}</a></h3>
      <small class="muted">{details.trade.label}</small>
      if is_closed { " " <span class="badge warning">"Closed"</span> }
    </div>
    if tenths is some(rating) { <Score tenths={rating}/> }
  </div>
}
