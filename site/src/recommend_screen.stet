// Where the reader chooses the business to recommend on a request.
import icons { Icon }
import router
import widgets/combobox { Option, SearchableSelect }
import ../../share/asking { fewest_stars_to_recommend }
import ../../src/directory { Entry }
import ../../src/recommendations
import ../../src/requests { RequestPage }
import ./layout { Shell }
import ./searching { is_wanted }
import ./stars { Stars }
import ./trade_icon { TradeIcon }

// `business` is the id of one that they've just come back from reviewing.
view RecommendScreen(id: Text, business: Text? = none) at "/requests/{id}/recommend" in Shell {
  live page = await Server.requests.page(id)
  live entries = await Server.directory.list()

  <title>"Recommend a business"</title>
  <hgroup>
    <h1>"Recommend a business"</h1>
    <p class="need">"{@page.request.trade.label}: {@page.request.need}"</p>
  </hgroup>
  if @page.may_answer {
    <Choices page={@page} entries={@entries} reviewed_id={business}/>
  } else if @page.request.is_open {
    <p class="alert warning">"You can't answer your own request."</p>
  } else {
    <p class="alert warning">"This request is closed."</p>
  }
  <p><a href="/requests/{id}">"Back to the request"</a></p>
}

view Choices(page: RequestPage, entries: [Entry], reviewed_id: Text?) {
  live ordered =
    entries.sorted_by(it => (reviewed_id != it.id, it.details.trade != page.request.trade))
  live offered = @ordered.filter(qualifies)

  if entries.first_where(it => reviewed_id == it.id and not qualifies(it)) is some(entry) {
    <p class="alert warning">
      "You can't recommend {entry.details.name}, since "
      if entry.is_closed { "it has closed." } else { "you haven't given it 4 or 5 stars." }
    </p>
  }
  if @offered.is_empty() {
    <p class="empty">"You can recommend a business once you've given it 4 or 5 stars."</p>
  } else {
    <p>
      "You gave these 4 or 5 stars. The one that you choose is shown with your review."
      if page.own is not none { " It replaces the one that you recommended before." }
    </p>
    <ul class="list offered">
      for entry in @offered {
        <Offer request_id={page.request.id} entry={entry} is_primary={reviewed_id == entry.id}/>
      }
    </ul>
  }
  <SomeoneElse
    request_id={page.request.id}
    entries={@ordered.filter(it => not (it.is_closed or qualifies(it)))}
  />
}

fn qualifies(entry: Entry) -> Bool {
  not entry.is_closed and own_stars(entry) >= fewest_stars_to_recommend
}

// The reader's own review is the whole of their rating. This is 0 if they have none.
fn own_stars(entry: Entry) -> Int {
  if entry.verdict is some(verdict) and verdict.circle is :you {
    verdict.voices[0].stars
  } else {
    0
  }
}

view Offer(request_id: Text, entry: Entry, is_primary: Bool) {
  <li>
    <span class="trade-tile"><TradeIcon trade={entry.details.trade}/></span>
    <div>
      <strong>{entry.details.name}</strong>
      <small>{entry.details.trade.label}</small>
      <Stars count={own_stars(entry)}/>
    </div>
    <button
      class.primary={is_primary}
      aria-label="Recommend {entry.details.name}"
      on.click={
        await Server.recommendations.recommend(request_id, entry.id)
        router.return_to("/requests/{request_id}")
      }
    >
      "Recommend"
    </button>
  </li>
}

view SomeoneElse(request_id: Text, entries: List<Entry>) {
  var search = ""
  live options = entries.filter(entry => is_wanted(entry, @search, none)).map(entry => Option {
    value: entry.id,
    label: "{entry.details.name} ({entry.details.trade.label})",
  })

  fn review(business_id: Text) {
    router.push("/businesses/{business_id}?request={request_id}")
  }

  <form class="card short-form" on.submit={review(form)}>
    <h2>"Used someone else?"</h2>
    <p class="muted">"Review them first, and you'll be brought back here."</p>
    <SearchableSelect
      name="business_id"
      aria-label="Business to review"
      placeholder="Search by name, trade or service"
      options={@options}
      on.search={@search = value}
      required
    />
    <div class="row">
      <button><Icon name={icons.pencil}/>"Review it"</button>
      <a class="button" href="/add?request={request_id}">
        <Icon name={icons.plus}/>"Add a business"
      </a>
    </div>
  </form>
}
