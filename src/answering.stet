// Builds the answers to a request, from the recommendations that access.stet lets a reader see.
part of access

// A recommendation that's shown, with the review that it rests on.
pub data Answer { author_id: Text, business_id: Text, review: Review }

// The recommendations on a request that this reader may see.
pub fn answers(db: State, network: Network, request_id: Text) -> List<Answer> {
  proved require network.matches(db)

  claim every it in result {
    recommends(db, request_id, it.author_id, it.business_id)
      and supports(db, it.business_id, it.author_id, it.review)
      and is_shown_to(db, network.reader, it.author_id)
  }

  claim every author: Text {
    every id: Text {
      if recommends(db, request_id, author, id)
          and is_supported(db, id, author)
          and is_shown_to(db, network.reader, author) {
        result.any(it => it.author_id == author and it.business_id == id)
      }
    }
  }

  rows = recommended_listings(db, request_id)
  var found = List<Answer>()
  for done, (key, saved) in rows {
    invariant every (earlier, chosen) in rows[..done] {
      id = business_of(db, chosen.listing_id)
      if is_supported(db, id, earlier.1) and is_shown_to(db, network.reader, earlier.1) {
        found.any(it => it.author_id == earlier.1 and it.business_id == id)
      }
    }

    if answer(db, network, key.1, saved.listing_id) is some(shown) { found.push(shown) }
  }

  found
}

fn recommended_listings(db: State, request_id: Text) -> List<((Text, Text), Recommendation)> {
  claim every (key, saved) in result {
    key.0 == request_id and db.recommendations.row(key) == saved
  }

  claim every author: Text {
    if db.recommendations.row((request_id, author)) is some(saved) {
      result.has(((request_id, author), saved))
    }
  }

  db.recommendations.all().under(request_id).to_list()
}

fn answer(db: State, network: Network, author_id: Text, listing_id: Text) -> Answer? {
  proved require network.matches(db)

  spec id = business_of(db, listing_id)
  spec is_shown = is_shown_to(db, network.reader, author_id)
  claim if is_shown and is_supported(db, id, author_id) { result is not none }
  claim if result is some(it) {
    is_shown
      and it.author_id == author_id
      and it.business_id == id
      and supports(db, id, author_id, it.review)
  }

  proof networks.circle_is_distance(db, network)
  if not may_see(network, author_id, try db.profiles.get(author_id)) { return none }
  review = try supporting_review(db, author_id, listing_id)
  Answer { author_id, business_id: kept_id_of(db, listing_id), review }
}
