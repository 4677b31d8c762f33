// Everyone's open requests, and then the reader's closed ones.
import icons { Icon }
import ../../src/requests { ShownRequest }
import ./layout { Shell }
import ./request_words { tally }
import ./review_cards { Byline }
import ./trade_icon { TradeIcon }

view RequestsScreen() at "/requests" in Shell {
  live lists = await Server.requests.list()

  <title>"Requests"</title>
  <header>
    <hgroup>
      <h1>"Requests"</h1>
      <p>"What the neighbors are looking for, starting with those closest to you."</p>
    </hgroup>
    <a class="button primary" href="/ask"><Icon name={icons.megaphone}/>"Ask the neighbors"</a>
  </header>
  if @lists.open.is_empty() {
    <p class="empty">"Nobody is asking just now."</p>
  } else {
    <ul class="cards open-requests">
      for request in @lists.open { <RequestCard request={request}/> }
    </ul>
  }
  if not @lists.own_closed.is_empty() {
    <section>
      <h2>"Your closed requests"</h2>
      <ul class="cards closed-requests">
        for request in @lists.own_closed { <RequestCard request={request}/> }
      </ul>
    </section>
  }
}

view RequestCard(request: ShownRequest) {
  <li class="card request circle-{request.asker.circle.name}">
    <a class="subject" href="/requests/{request.id}">
      <span class="trade-tile"><TradeIcon trade={request.trade}/></span>
      <span>
        <strong>{request.trade.label}</strong> <span class="need">{request.need}</span>
      </span>
    </a>
    <Byline author={request.asker} date={request.asked_at}/>
    <small class="muted tally">{tally(request)}</small>
  </li>
}
