// Plays drawn histories on the real server and on model.tests, and compares what each reader sees.
import server/scenarios
import ./businesses { Details }
import ./directory { Entry }
import ./main { play }
import ./model { Firm, Person, Step }
import ./neighbors
import ./profiles
import ./reviews
import ./summaries { ShortVoice, Summary }
import ./verdicts { Verdict }
import ./helpers/modeled_street { Street, opened_street }
import ./helpers/reviewing { opinion }

type History = List<Step> where it.size <= 30

test "every reader sees what a plain model says, after each step of any history" (history: History)
    with scenarios {
  set_time_limit(5m)
  play_and_compare(history)
}

test "a removed duplicate is merged, moved and separated while its reviewers come and go"
    with scenarios {
  play_and_compare([
    :set_status(:best, :removed), :merge(:best, :able), :disable(:bo), :update(:cy, :best, 3),
    :write(:di, :best, 1), :set_status(:able, :removed), :restart, :merge(:best, :drip),
    :delete(:di, :zed), :distrust(:ann, :bo), :trust(:ann, :bo), :enable(:bo), :separate(:best),
    :set_status(:best, :closed), :set_status(:able, :open), :separate(:zed),
  ])
}

test "reviews of removed businesses are kept, deleted and brought back" with scenarios {
  play_and_compare([
    :set_status(:able, :removed), :set_status(:best, :removed), :set_status(:drip, :removed),
    :update(:bo, :able, 3), :write(:ann, :able, 3), :delete(:ann, :able), :delete(:bo, :able),
    :delete(:di, :drip), :separate(:zed), :merge(:best, :zed), :set_status(:able, :open),
  ])
}

fn play_and_compare(history: [Step]) {
  play(() => {
    var street = opened_street()
    for step in history {
      street.apply(step)
      for reader in Person.all.filter(it => not street.model.disabled.has(it)) {
        street.compare_directory(reader)
        street.compare_businesses(reader)
        street.compare_neighbors(reader)
        street.compare_unlisted(reader)
      }
    }
  })
}

// ## Comparing what's shown

fn Street.compare_directory(self, reader: Person) {
  entries = Firm.all.filter(firm => @model.is_listed(firm)).map(firm => Entry {
    id: @firm_ids[firm],
    details: Details { name: firm.name, trade: :plumber },
    other_names: @other_names(firm),
    is_closed: @model.status(firm) is :closed,
    verdict: @verdict(reader, firm).map(it => as_on_card(it)),
    review_count: @model.shown(reader, firm).size,
  })

  expect @clients[reader].send(Server.directory.list())
    == entries.sorted_by(entry => match entry.verdict {
      some(it) => (it.circle.distance, -it.tenths, -it.reviewer_count)
      none => (9, 0, 0)
    })
}

// A card has three reviewers. It names three friends in each chain, and counts the rest.
fn as_on_card(verdict: Verdict) -> Summary {
  var voices = List<ShortVoice>()
  for voice in verdict.voices {
    var short = ShortVoice { chain: voice.chain, more_links: 0, stars: voice.stars }
    while short.chain.through.size > 3 {
      _ = short.chain.through.pop()
      short.more_links += 1
    }

    if voices.size < 3 { voices.push(short) }
  }

  Summary {
    circle: verdict.circle,
    tenths: verdict.tenths,
    reviewer_count: verdict.voices.size,
    voices,
  }
}

fn Street.compare_businesses(self, reader: Person) {
  for firm in Firm.all {
    (asking, kept) = (Server.businesses.page(@firm_ids[firm]), @model.kept(firm))
    if not @model.is_listed(kept) {
      expect @clients[reader].send(asking) fails e and e.kind is :not_found
      continue
    }

    page = @clients[reader].send(asking)
    expect page.id == @firm_ids[kept] and page.verdict == @verdict(reader, kept)
    expect page.own_reviews == @own_reviews(reader, firm)
    expect page.other_names == @other_names(kept)
      and page.is_closed == (@model.status(kept) is :closed)
    expect page.reviews.map(it => (it.author, it.opinion))
      == @model.shown(reader, kept).map(it => (@chain(reader, it.author), opinion(it.stars)))
  }
}

fn Street.compare_neighbors(self, reader: Person) {
  listed_neighbors = @clients[reader].send(Server.neighbors.list())
  for person in Person.all {
    asking = Server.profiles.page(@ids[person])
    rows = listed_neighbors.filter(it => it.chain.id == @ids[person])
    if not @model.sees(reader, person) {
      expect rows.is_empty()
      expect @clients[reader].send(asking) fails e and e.kind is :not_found
      continue
    }

    page = @clients[reader].send(asking)
    written = @model.reviews.reversed().filter(
      it => @model.review_by(person, it.firm) == it and @model.is_listed(@model.kept(it.firm))
    )
    expect page.neighbor.chain == @chain(reader, person)
      and page.neighbor.review_count == written.size
      and page.neighbor.trusted_count == @model.trusted(reader, person).size
    expect if person == reader { rows.is_empty() } else { rows == [page.neighbor] }
    expect page.trusted == @model.trusted(reader, person).map(it => @chain(reader, it))
    expect page.experiences.map(it => (it.business_id, it.opinion, it.readers_stars))
      == written.map(
        it => (
          @firm_ids[@model.kept(it.firm)],
          opinion(it.stars),
          @model.review_by(reader, it.firm)?.stars,
        )
      )
  }
}

fn Street.compare_unlisted(self, reader: Person) {
  removed = @model.reviews.reversed()
    .filter(it => @model.review_by(reader, it.firm) == it)
    .map(it => @model.kept(it.firm))
    .filter(firm => @model.status(firm) is :removed)
  unlisted = @clients[reader].send(Server.reviews.unlisted())
  expect unlisted.map(it => (it.business_id, it.name, it.own_reviews))
    == removed.map(firm => (@firm_ids[firm], Text(firm.name), @own_reviews(reader, firm)))
}

// They're in the order that they were listed.
fn Street.other_names(self, kept: Firm) -> List<Text> {
  Firm.all.reversed()
    .filter(it => @model.merged_into.get(it) == kept and @model.status(it) is not :removed)
    .map(it => Text(it.name))
}
