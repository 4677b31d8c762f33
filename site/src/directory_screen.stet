// The first screen lists the businesses, under the circle that rates each for the reader.
import icons { Icon }
import ../../share/circles { Circle }
import ../../share/trades { Trade }
import ../../src/directory { Entry }
import ./business_card { BusinessCard }
import ./circle_words
import ./layout { Shell }
import ./searching { is_wanted }
import ./trade_icon { TradeIcon }

view DirectoryScreen(edit search: Text = "", edit trade: Trade? = none) at "/" in Shell {
  live entries = await Server.directory.list()
  live shown = @entries.filter(entry => is_wanted(entry, @search, @trade))

  <header>
    <hgroup>
      <h1>"Who should you call?"</h1>
      <p>"Each business is rated by the people closest to you who have used it."</p>
    </hgroup>
    <div class="row">
      <a
        class="button"
        href={if @trade is some(chosen) { "/ask?trade={chosen.name}" } else { "/ask" }}
      >
        <Icon name={icons.megaphone}/>"Ask the neighbors"
      </a>
      <a class="button" href="/add"><Icon name={icons.plus}/>"Add a business"</a>
    </div>
  </header>
  if @entries.is_empty() {
    <div class="empty">
      <h2>"No businesses yet"</h2>
      <p>"Start the list with the last tradesperson you hired."</p>
    </div>
  } else {
    if @entries.all(entry => entry.verdict is none) { <FirstStep/> }
    <div class="stack">
      <input
        type="search"
        aria-label="Search businesses"
        placeholder="Search by name, trade or service"
        value={edit @search}
      />
      <TradeFilter entries={@entries} chosen={edit @trade}/>
    </div>
    if @shown.is_empty() { <p class="empty">"No business matches that."</p> }
    <div class="stack circles">
      for circle in Circle.all key circle {
        <CircleGroup
          circle={circle}
          entries={@shown.filter(entry => (entry.verdict?.circle else :outside) == circle)}
        />
      }
    </div>
  }
}

view FirstStep() {
  <div class="card row first-step">
    <p>
      "Nothing is rated for you yet. Ratings come from the neighbors you trust, and the people they trust."
    </p>
    <a class="button primary end" href="/neighbors">"Choose whom you trust"</a>
  </div>
}

view TradeFilter(entries: [Entry], edit chosen: Trade?) {
  <div class="trades" role="group" aria-label="Trades">
    <button aria-pressed={@chosen is none} on.click={@chosen = none}>"All trades"</button>
    for trade in Trade.all.filter(it => entries.any(entry => entry.details.trade == it)) key trade {
      <button aria-pressed={@chosen == trade} on.click={@chosen = trade}>
        <TradeIcon trade={trade}/>{trade.label}
      </button>
    }
  </div>
}

view CircleGroup(circle: Circle, entries: List<Entry>) {
  if not entries.is_empty() {
    <div class="stack group circle-{circle.name}">
      <h2 class="circle-heading">{circle_words.used_by(circle)}</h2>
      <ul class="cards">
        for entry in entries { <BusinessCard entry={entry}/> }
      </ul>
    </div>
  }
}
