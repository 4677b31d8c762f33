// Asking the neighbors for a recommendation, and reading what they've asked.
import calls
import server/backend { Now, Tx, User }
import ../share/trades { Trade }
import ./access
import ./chains { Chain, chain_to }
import ../share/names { looks_blank }
import ./networks { Network }
import ./recommendations { OwnRecommendation }
import ./shortlists { Candidate, shortlist }
import ./state { Request, State }
import ./terms { has_three_open, is_asked_by, is_open, is_readable }

pub type Need = state.Need

// Returns the new request's id.
export mutation ask(edit db: State, edit tx: Tx, trade: Trade, need: Need) -> Text {
  claim succeeds
    == not (looks_blank(need) or has_three_open(old db, (old tx).user_id, (old tx).now))
  claim if succeeds {
    db.requests.row(result) == Request { asker: tx.user_id, trade, need, asked_at: tx.now }
  }

  if looks_blank(need) { fail calls.invalid("Say what you need.", field: "need") }
  access.check_may_ask(db, tx)
  id = tx.new_id()
  db.requests.insert(id, Request { asker: tx.user_id, trade, need, asked_at: tx.now })
  id
}

export mutation close(edit db: State, edit tx: Tx, id: Text) {
  saved = access.request(db, id)
  if not access.may_close(saved, tx.user_id) {
    fail calls.forbidden("Only the neighbor who asked can close a request.")
  }

  db.requests.put(id, Request { ..saved, is_closed: true })
}

// A request is closed from the moment that it expires, however late this job runs. Saving that
// keeps it closed if the server's clock is then set back.
pub fn close_expired(edit db: State, edit tx: Tx, id: Str) {
  if db.requests.get(id) is some(saved) and not saved.is_open(tx.now) {
    db.requests.put(id, Request { ..saved, is_closed: true })
  }
}

// A request can't be edited, so its id says what the person saw as they decided.
export mutation delete(edit db: State, edit tx: Tx, id: Text) {
  if not access.may_delete(access.request(db, id), tx.user_id, tx.role) {
    fail calls.forbidden("Only the neighbor who asked, or a moderator, can delete a request.")
  }

  db.requests.remove(id)
  _ = db.recommendations.remove_range(:under(id))
}

// A request as one reader is shown it.
pub data ShownRequest {
  key id: Text,
  asker: Chain,
  trade: Trade,
  need: Text,
  asked_at: Moment,
  is_open: Bool,
  recommendation_count: Int,
}

spec fn ShownRequest.is_right(self, db: State, reader: Str, now: Moment) -> Bool {
  db.requests.row(@id) is some(saved)
    and @asker.id == saved.asker
    and @asker.is_real(db, reader)
    and @trade == saved.trade
    and @need == saved.need
    and @asked_at == saved.asked_at
    and @is_open == is_open(db, @id, now)
}

fn ShownRequest.new(
  db: State,
  network: Network,
  now: Moment,
  id: Text,
  saved: Request,
) -> ShownRequest {
  proved require network.matches(db) and db.requests.row(id) == saved

  claim result.id == id and result.is_right(db, network.reader, now)

  ShownRequest {
    id,
    asker: chain_to(db, network, saved.asker),
    trade: saved.trade,
    need: saved.need,
    asked_at: saved.asked_at,
    is_open: saved.is_open(now),
    recommendation_count: access.answers(db, network, id).size,
  }
}

pub data RequestLists { open: List<ShownRequest>, own_closed: List<ShownRequest> }

export query list(user: User, db: State, now: Now) -> RequestLists {
  claim succeeds and every id: Text {
    result.open.any(it => it.id == id) == (is_readable(db, id) and is_open(db, id, now))
  }

  claim succeeds and every it in result.open { it.is_right(db, user.id, now) }
  claim succeeds and every it in result.own_closed {
    it.is_right(db, user.id, now) and it.asker.id == user.id and not it.is_open
  }

  network = access.network_of(db, user)
  RequestLists {
    open: nearest_first(db, network, now, access.open_requests(db, now)),
    own_closed: nearest_first(db, network, now, access.own_closed_requests(db, user, now)),
  }
}

// The nearest asker's circle comes first, and within a circle, the newest request.
fn nearest_first(
  db: State,
  network: Network,
  now: Moment,
  rows: [(Text, Request)],
) -> List<ShownRequest> {
  proved require network.matches(db)
  proved require every (id, saved) in rows { db.requests.row(id) == saved }

  claim every id: Text {
    result.any(it => it.id == id) == rows.any(row => row.0 == id)
  }

  claim every it in result { it.is_right(db, network.reader, now) }

  rows
    .map(((id, saved)) => ShownRequest(db, network, now, id, saved))
    .sorted_by(it => (it.asker.circle.distance, -it.asked_at.micros()))
}

// How many open requests from others in the reader's circles have no recommendation of theirs.
export query unanswered_count(user: User, db: State, now: Now) -> Int {
  network = access.network_of(db, user)
  access.open_requests(db, now).count(((id, saved)) => {
    network.circle_of(saved.asker) is :trusted | :trusted_by_friends
      and access.own_recommendation(db, user.id, id) is none
  })
}

pub data RequestPage {
  request: ShownRequest,
  candidates: List<Candidate>,
  may_answer: Bool,
  may_close: Bool,
  may_delete: Bool,
  own: OwnRecommendation?,
}

export query page(user: User, db: State, now: Now, id: Text) -> RequestPage {
  claim succeeds == is_readable(db, id)
  claim if succeeds {
    result.request.id == id and result.request.is_right(db, user.id, now)
  }

  claim if succeeds {
    every it in result.candidates { it.is_right(db, user.id, id) }
  }

  claim if succeeds {
    shortlists.is_complete(result.candidates, db, user.id, id)
      and result.candidates.all_distinct(it => it.id)
  }

  saved = access.request(db, id)
  network = access.network_of(db, user)
  RequestPage {
    request: ShownRequest(db, network, now, id, saved),
    candidates: shortlist(db, network, id),
    may_answer: saved.is_open(now) and access.may_answer(saved, user.id),
    may_close: saved.is_open(now) and access.may_close(saved, user.id),
    may_delete: access.may_delete(saved, user.id, user.role),
    own: recommendations.own(db, user, id),
  }
}
