// Plays drawn histories on the real server and on model.tests, and compares what each reader sees.
import calls { Edit, Seen }
import server/scenarios { TestClient, kill, start, wait }
import ../share/circles { Circle }
import ./businesses { Details }
import ./chains { Chain, Link }
import ./directory { Entry }
import ./main { play }
import ./model { Firm, Model, Person, Step }
import ./neighbors
import ./profiles
import ./reviews { OwnReview }
import ./summaries { ShortVoice, Summary }
import ./verdicts { Verdict, Voice }
import ./helpers/accounts { disable, enable, id_of, joined, signed_in }
import ./helpers/reviewing { opinion, review }
import ./helpers/tidying { listed, merge_now, separate_now, set_status_now }

type History = List<Step> where it.size <= 30

// From an empty neighborhood, few drawn histories would get as far as a chain or a shared reviewer.
const opening: List<Step> = [
  :trust(:ann, :bo), :trust(:ann, :cy), :trust(:bo, :di), :trust(:cy, :di), :trust(:di, :ed),
  :trust(:ed, :ann), :write(:bo, :able, 1), :write(:cy, :best, 2), :write(:bo, :best, 5),
  :write(:cy, :able, 4), :write(:di, :drip, 3), :write(:di, :zed, 4), :write(:ed, :drip, 5),
  :write(:ed, :able, 2), :write(:ann, :zed, 1), :merge(:zed, :drip),
]

test "every reader sees what a plain model says, after each step of any history" (history: History)
    with scenarios {
  set_time_limit(5m)
  play_and_compare(history)
}

test "a removed duplicate is merged, moved and separated while its reviewers come and go"
    with scenarios {
  play_and_compare([
    :set_status(:best, :removed), :merge(:best, :able), :disable(:bo), :update(:cy, :best, 3),
    :write(:di, :best, 1), :set_status(:able, :removed), :restart, :merge(:best, :drip),
    :delete(:di, :zed), :distrust(:ann, :bo), :trust(:ann, :bo), :enable(:bo), :separate(:best),
    :set_status(:best, :closed), :set_status(:able, :open), :separate(:zed),
  ])
}

test "reviews of removed businesses are kept, deleted and brought back" with scenarios {
  play_and_compare([
    :set_status(:able, :removed), :set_status(:best, :removed), :set_status(:drip, :removed),
    :update(:bo, :able, 3), :write(:ann, :able, 3), :delete(:ann, :able), :delete(:bo, :able),
    :delete(:di, :drip), :separate(:zed), :merge(:best, :zed), :set_status(:able, :open),
  ])
}

pub data Street {
  admin: TestClient,
  clients: Map<Person, TestClient>,
  ids: Map<Person, Text>,
  firm_ids: Map<Firm, Text>,
  model: Model = Model {},
}

pub fn opened_street() -> Street {
  (admin, clients) = (signed_in("admin"), Map.of(Person.all, it => (it, joined(it.name))))
  ids = Map.of(Person.all, it => (it, id_of(admin, it.name)))
  firm_ids = Map.of(Firm.all.reversed(), it => (it, listed(admin, it.name)))
  var street = Street { admin, clients, ids, firm_ids }
  for step in opening { street.apply(step) }
  street
}

fn play_and_compare(history: [Step]) {
  play(() => {
    var street = opened_street()
    for step in history {
      street.apply(step)
      for reader in Person.all.filter(it => not street.model.disabled.has(it)) {
        street.compare_directory(reader)
        street.compare_businesses(reader)
        street.compare_neighbors(reader)
        street.compare_unlisted(reader)
      }
    }
  })
}

// ## Taking a step

pub fn Street.apply(edit self, step: Step) {
  var is_accepted = true
  @send(step) catch refusal {
    expect refusal.kind is :invalid | :not_found | :signed_out
    is_accepted = false
  }

  expect @model.apply(step) == is_accepted
  wait(1s)
}

fn Street.send(edit self, step: Step) {
  match step {
    :trust(truster, other) => @clients[truster].send(Server.neighbors.set_trust(@ids[other], true))
    :distrust(truster, other) =>
      @clients[truster].send(Server.neighbors.set_trust(@ids[other], false))
    :write(author, firm, stars) => review(@clients[author], @firm_ids[firm], stars)
    :update(author, firm, stars) => {
      change = Edit.of(@opinion_by(author, firm), opinion(stars))
      _ = @clients[author].send(Server.reviews.update(@firm_ids[firm], change))
    }
    :delete(author, firm) => {
      seen = Seen.of(@own_reviews(author, firm))
      @clients[author].send(Server.reviews.delete(@firm_ids[firm], seen))
    }
    :merge(duplicate, kept) => merge_now(@admin, @firm_ids[duplicate], @firm_ids[kept])
    :separate(firm) => separate_now(@admin, @firm_ids[firm])
    :set_status(firm, status) => set_status_now(@admin, @firm_ids[firm], status)
    :disable(person) => disable(@admin, @ids[person])
    :enable(person) => {
      enable(@admin, @ids[person])
      if @model.disabled.has(person) { @clients[person] = signed_in(person.name) }
    }
    :restart => {
      kill()
      start([])
    }
  }
}

// Someone with no review sends a made-up one, and has to be refused.
fn Street.opinion_by(self, author: Person, firm: Firm) -> reviews.Opinion {
  opinion(@model.written_of(author, firm)?.stars else 3)
}

// ## Comparing what's shown

fn Street.compare_directory(self, reader: Person) {
  entries = Firm.all.filter(firm => @model.is_listed(firm)).map(firm => Entry {
    id: @firm_ids[firm],
    details: Details { name: firm.name, trade: :plumber },
    other_names: @other_names(firm),
    is_closed: @model.status(firm) is :closed,
    verdict: @verdict(reader, firm).map(it => as_on_card(it)),
    review_count: @model.shown(reader, firm).size,
  })

  expect @clients[reader].send(Server.directory.list())
    == entries.sorted_by(entry => match entry.verdict {
      some(it) => (it.circle.distance, -it.tenths, -it.reviewer_count)
      none => (9, 0, 0)
    })
}

// A card has three reviewers. It names three friends in each chain, and counts the rest.
fn as_on_card(verdict: Verdict) -> Summary {
  var voices = List<ShortVoice>()
  for voice in verdict.voices {
    var short = ShortVoice { chain: voice.chain, more_links: 0, stars: voice.stars }
    while short.chain.through.size > 3 {
      _ = short.chain.through.pop()
      short.more_links += 1
    }

    if voices.size < 3 { voices.push(short) }
  }

  Summary {
    circle: verdict.circle,
    tenths: verdict.tenths,
    reviewer_count: verdict.voices.size,
    voices,
  }
}

fn Street.compare_businesses(self, reader: Person) {
  for firm in Firm.all {
    (asking, kept) = (Server.businesses.page(@firm_ids[firm]), @model.kept(firm))
    if not @model.is_listed(kept) {
      expect @clients[reader].send(asking) fails e and e.kind is :not_found
      continue
    }

    page = @clients[reader].send(asking)
    expect page.id == @firm_ids[kept] and page.verdict == @verdict(reader, kept)
    expect page.own_reviews == @own_reviews(reader, firm)
    expect page.other_names == @other_names(kept)
      and page.is_closed == (@model.status(kept) is :closed)
    expect page.reviews.map(it => (it.author, it.opinion))
      == @model.shown(reader, kept).map(it => (@chain(reader, it.author), opinion(it.stars)))
  }
}

fn Street.compare_neighbors(self, reader: Person) {
  listed_neighbors = @clients[reader].send(Server.neighbors.list())
  for person in Person.all {
    asking = Server.profiles.page(@ids[person])
    rows = listed_neighbors.filter(it => it.chain.id == @ids[person])
    if not @model.sees(reader, person) {
      expect rows.is_empty()
      expect @clients[reader].send(asking) fails e and e.kind is :not_found
      continue
    }

    page = @clients[reader].send(asking)
    written = @model.reviews.reversed().filter(
      it => @model.review_by(person, it.firm) == it and @model.is_listed(@model.kept(it.firm))
    )
    expect page.neighbor.chain == @chain(reader, person)
      and page.neighbor.review_count == written.size
      and page.neighbor.trusted_count == @model.trusted(reader, person).size
    expect if person == reader { rows.is_empty() } else { rows == [page.neighbor] }
    expect page.trusted == @model.trusted(reader, person).map(it => @chain(reader, it))
    expect page.experiences.map(it => (it.business_id, it.opinion, it.readers_stars))
      == written.map(
        it => (
          @firm_ids[@model.kept(it.firm)],
          opinion(it.stars),
          @model.review_by(reader, it.firm)?.stars,
        )
      )
  }
}

fn Street.compare_unlisted(self, reader: Person) {
  removed = @model.reviews.reversed()
    .filter(it => @model.review_by(reader, it.firm) == it)
    .map(it => @model.kept(it.firm))
    .filter(firm => @model.status(firm) is :removed)
  unlisted = @clients[reader].send(Server.reviews.unlisted())
  expect unlisted.map(it => (it.business_id, it.name, it.own_reviews))
    == removed.map(firm => (@firm_ids[firm], Text(firm.name), @own_reviews(reader, firm)))
}

fn Street.own_reviews(self, author: Person, firm: Firm) -> List<OwnReview> {
  @model.reviews.reversed()
    .filter(it => it.author == author and @model.kept(it.firm) == @model.kept(firm))
    .map(it => OwnReview { listing_id: @firm_ids[it.firm], opinion: opinion(it.stars) })
}

// They're in the order that they were listed.
fn Street.other_names(self, kept: Firm) -> List<Text> {
  Firm.all.reversed()
    .filter(it => @model.merged_into.get(it) == kept and @model.status(it) is not :removed)
    .map(it => Text(it.name))
}

pub fn Street.verdict(self, reader: Person, firm: Firm) -> Verdict? {
  voices = @model.counted(reader, firm)
    .map(it => Voice { chain: @chain(reader, it.author), stars: it.stars })
  circle = try voices.first()?.chain.circle
  tenths = (10.0 * F64(voices.sum(it => it.stars)) / F64(voices.size)).round().to_int() else never
  Verdict { circle, tenths, voices }
}

pub fn Street.chain(self, reader: Person, person: Person) -> Chain {
  distance = @model.distance(reader, person)
  links: List<Person> = if distance == 2 { @model.links(reader, person) } else { [] }
  Chain {
    id: @ids[person],
    name: person.name,
    is_disabled: @model.disabled.has(person),
    circle: [Circle.you, :trusted, :trusted_by_friends, :outside][distance],
    through: links.map(it => Link {
      id: @ids[it],
      name: it.name,
      is_disabled: @model.disabled.has(it),
    }),
  }
}
