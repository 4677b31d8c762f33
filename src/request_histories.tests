// Plays drawn histories with requests on the real server and on request_model.tests, and compares
// what each reader sees.
import calls { Seen }
import server/scenarios { move_clock }
import ./main { play }
import ./model { Firm, Person, Step }
import ./recommendations
import ./request_model { Asked, Board, RequestStep, is_supported }
import ./requests
import ./helpers/accounts { signed_in }
import ./helpers/modeled_street { Street, opened_street }
import ./helpers/requesting { asked, recommend_as }
import ./helpers/reviewing { opinion }

// Each turn does something to a request, and then to the neighborhood around it.
type Turns = List<(RequestStep, Step)> where it.size <= 12

const opening: List<RequestStep> = [
  :ask(:ann), :ask(:ed), :pass_15_days, :ask(:ann), :ask(:ann), :recommend(:bo, 2, :best),
  :recommend(:cy, 2, :able), :recommend(:di, 2, :zed), :recommend(:ed, 2, :drip),
  :recommend(:bo, 1, :best), :recommend(:di, 1, :drip), :recommend(:ed, 0, :zed),
]

test "every reader sees the requests that a plain model says, after each turn of any history" (
  turns: Turns,
) with scenarios {
  set_time_limit(5m)
  play_and_compare(turns)
}

test "requests expire, close and go while their listings and their askers change" with scenarios {
  play_and_compare([
    (:ask(:ann), :separate(:zed)),
    (:close(:ann, 2), :merge(:best, :able)),
    (:withdraw(:ed, 2), :disable(:ed)),
    (:withdraw(:bo, 1), :set_status(:best, :closed)),
    (:pass_15_days, :enable(:ed)),
    (:recommend(:cy, 1, :able), :set_status(:able, :closed)),
    (:ask(:ann), :restart),
    (:delete(:ann, 2), :set_status(:able, :open)),
  ])
}

data Town { street: Street, board: Board = Board {}, request_ids: List<Text> = [] }

fn play_and_compare(turns: [(RequestStep, Step)]) {
  play(() => {
    var town = Town { street: opened_street() }
    for step in opening { expect town.apply(step) }
    for (request_step, step) in turns {
      _ = town.apply(request_step)
      town.street.apply(step)
      for reader in Person.all.filter(it => not town.street.model.disabled.has(it)) {
        town.compare_lists(reader)
        for request in town.board.requests { town.compare_page(reader, request) }
      }
    }
  })
}

// Returns whether the step was accepted.
fn Town.apply(edit self, step: RequestStep) -> Bool {
  var is_accepted = true
  @send(step) catch refusal {
    expect refusal.kind is :invalid | :forbidden | :not_found | :signed_out
    is_accepted = false
  }

  expect @board.apply(@street.model, step) == is_accepted
  is_accepted
}

fn Town.send(edit self, step: RequestStep) {
  (clients, firm_ids) = (@street.clients, @street.firm_ids)
  match step {
    :ask(asker) => @request_ids.push(asked(clients[asker]))
    :close(person, number) => clients[person].send(Server.requests.close(@request_ids[number]))
    :delete(person, number) => clients[person].send(Server.requests.delete(@request_ids[number]))
    :recommend(author, number, firm) =>
      recommend_as(clients[author], @request_ids[number], firm_ids[firm])
    :withdraw(author, number) => {
      // Someone with no recommendation sends a made-up one, and has to be refused.
      seen = Seen.of(firm_ids[@board.requests[number].recommended.get(author) else Firm.able])
      clients[author].send(Server.recommendations.withdraw(@request_ids[number], seen))
    }
    :pass_15_days => {
      move_clock(24h * 15)
      @street.admin = signed_in("admin")
      for person in Person.all.filter(it => not @street.model.disabled.has(it)) {
        @street.clients[person] = signed_in(person.name)
      }
    }
  }
}

fn Town.compare_lists(self, reader: Person) {
  (client, model) = (@street.clients[reader], @street.model)
  open = @board.open_for(model, reader)
  closed = @board.requests.reversed()
    .filter(it => it.asker == reader and not it.is_open() and not it.is_deleted)
  lists = client.send(Server.requests.list())
  for (shown, expected) in [(lists.open, copy open), (lists.own_closed, closed)] {
    expect shown.map(it => (it.id, it.asker, it.recommendation_count)) == expected.map(
      it => (
        @request_ids[it.number],
        @street.chain(reader, it.asker),
        it.shortlist(model, reader).sum(((_, reviews)) => reviews.size),
      )
    )
  }

  expect client.send(Server.requests.unanswered_count()) == open.count(
    it => model.distance(reader, it.asker) is 1 | 2 and not it.recommended.has(reader)
  )
}

fn Town.compare_page(self, reader: Person, request: Asked) {
  (asking, model) = (Server.requests.page(@request_ids[request.number]), @street.model)
  if not request.can_be_read(model) {
    expect @street.clients[reader].send(asking) fails e and e.kind is :not_found
    return
  }

  page = @street.clients[reader].send(asking)
  (is_open, is_own) = (request.is_open(), request.asker == reader)
  expect (page.request.is_open, page.may_answer, page.may_close, page.may_delete)
    == (is_open, is_open and not is_own, is_open and is_own, is_own)
  expect page.own.map(it => (it.listing_id, it.standing is :shown(_)))
    == request.recommended.get(reader)
      .map(firm => (@street.firm_ids[firm], is_supported(model, reader, firm)))

  shortlist = request.shortlist(model, reader)
  expect page.candidates.map(it => it.id) == shortlist.map(it => @street.firm_ids[it.0])
  for i, (firm, reviews) in shortlist {
    expect page.candidates[i].verdict == @street.verdict(reader, firm)
    expect page.candidates[i].recommendations.map(it => (it.author, it.opinion))
      == reviews.map(it => (@street.chain(reader, it.author), opinion(it.stars)))
  }
}
