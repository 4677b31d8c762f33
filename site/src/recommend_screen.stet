// Where the reader chooses the business to recommend on a request.
import router
import ../../share/asking { fewest_stars_to_recommend }
import ../../src/directory { Entry }
import ../../src/recommendations
import ../../src/requests { RequestPage }
import ./layout { Shell }
import ./stars { Stars }
import ./trade_icon { TradeIcon }

view RecommendScreen(id: Text) at "/requests/{id}/recommend" in Shell {
  live page = await Server.requests.page(id)
  live entries = await Server.directory.list()

  <title>"Recommend a business"</title>
  <hgroup>
    <h1>"Recommend a business"</h1>
    <p class="comment need">"{@page.request.trade.label}: {@page.request.need}"</p>
  </hgroup>
  if @page.may_answer {
    <Choices page={@page} entries={@entries}/>
  } else if @page.request.is_open {
    <p class="alert warning">"You can't answer your own request."</p>
  } else {
    <p class="alert warning">"This request is closed."</p>
  }
  <p><a href="/requests/{id}">"Back to the request"</a></p>
}

view Choices(page: RequestPage, entries: [Entry]) {
  live in_business = entries
    .filter(entry => not entry.is_closed)
    .sorted_by(entry => entry.details.trade != page.request.trade)
  live offered = @in_business.filter(entry => own_stars(entry) >= fewest_stars_to_recommend)

  if @offered.is_empty() {
    <p class="empty">"You can recommend a business once you've given it 4 or 5 stars."</p>
  } else {
    <p>
      "You gave these 4 or 5 stars. The one that you choose is shown with your review."
      if page.own is not none { " It replaces the one that you recommended before." }
    </p>
    <ul class="list offered">
      for entry in @offered { <Offer request_id={page.request.id} entry={entry}/> }
    </ul>
  }
}

// The reader's own review is the whole of their rating. This is 0 if they have none.
fn own_stars(entry: Entry) -> Int {
  if entry.verdict is some(verdict) and verdict.circle is :you {
    verdict.voices[0].stars
  } else {
    0
  }
}

view Offer(request_id: Text, entry: Entry) {
  <li>
    <span class="trade-tile"><TradeIcon trade={entry.details.trade}/></span>
    <div>
      <strong>{entry.details.name}</strong>
      <small>{entry.details.trade.label}</small>
      <Stars count={own_stars(entry)}/>
    </div>
    <button
      aria-label="Recommend {entry.details.name}"
      on.click={
        await Server.recommendations.recommend(request_id, entry.id)
        router.return_to("/requests/{request_id}")
      }
    >
      "Recommend"
    </button>
  </li>
}
