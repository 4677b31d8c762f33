// Asking the neighbors for a recommendation, and reading what they've asked.
import calls
import server/backend { Now, Tx, User }
import ../share/trades { Trade }
import ./access
import ./chains { Chain, chain_to }
import ./names { looks_blank }
import ./networks { Network }
import ./state { Request, State }

pub type Need = state.Need

// Returns the new request's id.
export mutation ask(edit db: State, edit tx: Tx, trade: Trade, need: Need) -> Text {
  if looks_blank(need) { fail calls.invalid("Say what you need.", field: "need") }
  access.check_may_ask(db, tx)
  id = tx.new_id()
  db.requests.insert(id, Request { asker: tx.user_id, trade, need, asked_at: tx.now })
  id
}

// A request as one reader is shown it.
pub data ShownRequest {
  key id: Text,
  asker: Chain,
  trade: Trade,
  need: Text,
  asked_at: Moment,
  is_open: Bool,
}

fn ShownRequest.new(
  db: State,
  network: Network,
  now: Moment,
  id: Text,
  saved: Request,
) -> ShownRequest {
  proved require network.matches(db)

  ShownRequest {
    id,
    asker: chain_to(db, network, saved.asker),
    trade: saved.trade,
    need: saved.need,
    asked_at: saved.asked_at,
    is_open: saved.is_open(now),
  }
}

pub data RequestLists { open: List<ShownRequest>, own_closed: List<ShownRequest> }

export query list(user: User, db: State, now: Now) -> RequestLists {
  network = access.network_of(db, user)
  RequestLists {
    open: nearest_first(db, network, now, access.open_requests(db, now)),
    own_closed: nearest_first(db, network, now, access.own_closed_requests(db, user, now)),
  }
}

// The nearest asker's circle comes first, and within a circle, the newest request.
fn nearest_first(
  db: State,
  network: Network,
  now: Moment,
  rows: [(Text, Request)],
) -> List<ShownRequest> {
  proved require network.matches(db)

  rows
    .map(((id, saved)) => ShownRequest(db, network, now, id, saved))
    .sorted_by(it => (it.asker.circle.distance, -it.asked_at.micros()))
}

pub data RequestPage { request: ShownRequest }

export query page(user: User, db: State, now: Now, id: Text) -> RequestPage {
  saved = access.request(db, id)
  network = access.network_of(db, user)
  RequestPage { request: ShownRequest(db, network, now, id, saved) }
}
