// Takes each step of a history on both the real server and model.tests, and gives the model's
// answers in the shapes that the server sends.
import calls { Edit, Seen }
import server/scenarios { TestClient, kill, start, wait }
import ../../share/circles { Circle }
import ../chains { Chain, Link }
import ../model { Firm, Model, Person, Step }
import ../neighbors
import ../reviews { OwnReview }
import ../verdicts { Verdict, Voice }
import ./accounts { disable, enable, id_of, joined, signed_in }
import ./reviewing { opinion, review }
import ./tidying { listed, merge_now, separate_now, set_status_now }

// From an empty neighborhood, few drawn histories would get as far as a chain or a shared reviewer.
const opening: List<Step> = [
  :trust(:ann, :bo), :trust(:ann, :cy), :trust(:bo, :di), :trust(:cy, :di), :trust(:di, :ed),
  :trust(:ed, :ann), :write(:bo, :able, 1), :write(:cy, :best, 2), :write(:bo, :best, 5),
  :write(:cy, :able, 4), :write(:di, :drip, 3), :write(:di, :zed, 4), :write(:ed, :drip, 5),
  :write(:ed, :able, 2), :write(:ann, :zed, 1), :merge(:zed, :drip),
]

pub data Street {
  admin: TestClient,
  clients: Map<Person, TestClient>,
  ids: Map<Person, Text>,
  firm_ids: Map<Firm, Text>,
  model: Model = Model {},
}

pub fn opened_street() -> Street {
  (admin, clients) = (signed_in("admin"), Map.of(Person.all, it => (it, joined(it.name))))
  ids = Map.of(Person.all, it => (it, id_of(admin, it.name)))
  firm_ids = Map.of(Firm.all.reversed(), it => (it, listed(admin, it.name)))
  var street = Street { admin, clients, ids, firm_ids }
  for step in opening { street.apply(step) }
  street
}

// ## Taking a step

pub fn Street.apply(edit self, step: Step) {
  var is_accepted = true
  @send(step) catch refusal {
    expect refusal.kind is :invalid | :not_found | :signed_out
    is_accepted = false
  }

  expect @model.apply(step) == is_accepted
  wait(1s)  // so that no two reviews are from the same instant
}

fn Street.send(edit self, step: Step) {
  match step {
    :trust(truster, other) => @clients[truster].send(Server.neighbors.set_trust(@ids[other], true))
    :distrust(truster, other) =>
      @clients[truster].send(Server.neighbors.set_trust(@ids[other], false))
    :write(author, firm, stars) => review(@clients[author], @firm_ids[firm], stars)
    :update(author, firm, stars) => {
      change = Edit.of(@opinion_by(author, firm), opinion(stars))
      _ = @clients[author].send(Server.reviews.update(@firm_ids[firm], change))
    }
    :delete(author, firm) => {
      seen = Seen.of(@own_reviews(author, firm))
      @clients[author].send(Server.reviews.delete(@firm_ids[firm], seen))
    }
    :merge(duplicate, kept) => merge_now(@admin, @firm_ids[duplicate], @firm_ids[kept])
    :separate(firm) => separate_now(@admin, @firm_ids[firm])
    :set_status(firm, status) => set_status_now(@admin, @firm_ids[firm], status)
    :disable(person) => disable(@admin, @ids[person])
    :enable(person) => {
      enable(@admin, @ids[person])
      if @model.disabled.has(person) { @clients[person] = signed_in(person.name) }
    }
    :restart => {
      kill()
      start([])
    }
  }
}

// Someone with no review sends a made-up one, and has to be refused.
fn Street.opinion_by(self, author: Person, firm: Firm) -> reviews.Opinion {
  opinion(@model.written_of(author, firm)?.stars else 3)
}

// ## What the model says

pub fn Street.own_reviews(self, author: Person, firm: Firm) -> List<OwnReview> {
  @model.reviews.reversed()
    .filter(it => it.author == author and @model.kept(it.firm) == @model.kept(firm))
    .map(it => OwnReview { listing_id: @firm_ids[it.firm], opinion: opinion(it.stars) })
}

pub fn Street.verdict(self, reader: Person, firm: Firm) -> Verdict? {
  voices = @model.counted(reader, firm)
    .map(it => Voice { chain: @chain(reader, it.author), stars: it.stars })
  circle = try voices.first()?.chain.circle
  tenths = (10.0 * F64(voices.sum(it => it.stars)) / F64(voices.size)).round().to_int() else never
  Verdict { circle, tenths, voices }
}

pub fn Street.chain(self, reader: Person, person: Person) -> Chain {
  distance = @model.distance(reader, person)
  links: List<Person> = if distance == 2 { @model.links(reader, person) } else { [] }
  Chain {
    id: @ids[person],
    name: person.name,
    is_disabled: @model.disabled.has(person),
    circle: [Circle.you, :trusted, :trusted_by_friends, :outside][distance],
    through: links.map(it => Link {
      id: @ids[it],
      name: it.name,
      is_disabled: @model.disabled.has(it),
    }),
  }
}
