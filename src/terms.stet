// The words that the rules use, defined on the saved rows. Only claims use these. They call none of
// the code that they judge, so that one slip can't change both.
import server/private_rows
import ./state { Review, State }

// ## Trust

pub spec fn trusts(db: State, truster_id: Str, id: Str) -> Bool {
  db.trust.row(truster_id) is some(stored)
    and stored.read(private_rows.read_as(truster_id)) is some(trust)
    and trust.ids.has(id)
}

// The fewest ticks that lead from the reader to `id`. It's 3 if that takes more than two.
pub spec fn distance(db: State, reader: Str, id: Str) -> Int {
  if id == reader { return 0 }
  if trusts(db, reader, id) { return 1 }
  if any friend: Text { trusts(db, reader, friend) and trusts(db, friend, id) } { return 2 }
  3
}

pub spec fn is_name_of(db: State, id: Str, name: Str) -> Bool {
  name == (db.profiles.row(id)?.name else "")
}

pub spec fn is_disabled(db: State, id: Str) -> Bool {
  db.profiles.row(id) is some(person) and person.is_disabled
}

// Anyone in the reader's circles is shown, and so is anyone else who has joined and isn't disabled.
pub spec fn is_shown_to(db: State, reader: Str, id: Str) -> Bool {
  db.profiles.row(id) is some(person)
    and (distance(db, reader, id) <= 2 or not (person.is_invited or person.is_disabled))
}

// Whether the reader is shown the truster's tick of `id`.
pub spec fn is_tick_shown(db: State, reader: Str, truster_id: Str, id: Str) -> Bool {
  trusts(db, truster_id, id) and id != reader and is_shown_to(db, reader, id)
}

pub spec fn shown_tick_count(db: State, reader: Str, truster_id: Str) -> Int {
  stored = db.trust.row(truster_id) else return 0
  trust = stored.read(private_rows.read_as(truster_id)) else return 0
  trust.ids.keys().count(id => is_tick_shown(db, reader, truster_id, id))
}

// ## Businesses and reviews

// Whether the neighbors see this listing as a business of its own.
pub spec fn is_listed(db: State, id: Str) -> Bool {
  db.businesses.row(id) is some(saved)
    and saved.merged_into is none
    and saved.status is not :removed
}

pub spec fn is_removed(db: State, id: Str) -> Bool {
  db.businesses.row(id) is some(saved) and saved.merged_into is none and saved.status is :removed
}

// The business that a listing's id leads to.
pub spec fn business_of(db: State, listing_id: Text) -> Text {
  db.businesses.row(listing_id)?.merged_into else listing_id
}

// A business's listings are its own, and those that were merged into it.
pub spec fn is_listing_of(db: State, business_id: Str, listing_id: Str) -> Bool {
  listing_id == business_id or db.businesses.row(listing_id)?.merged_into == business_id
}

pub spec fn has_reviewed(db: State, business_id: Str, author: Text) -> Bool {
  any listing_id: Text {
    is_listing_of(db, business_id, listing_id) and db.reviews.row((listing_id, author)) is not none
  }
}

// Whether the author wrote this of one of the business's listings, and nothing later of another.
pub spec fn is_newest_review(db: State, business_id: Str, author: Text, review: Review) -> Bool {
  is_theirs = any listing_id: Text {
    is_listing_of(db, business_id, listing_id) and db.reviews.row((listing_id, author)) == review
  }

  is_theirs and every listing_id: Text {
    if is_listing_of(db, business_id, listing_id)
        and db.reviews.row((listing_id, author)) is some(other) {
      other.written_at <= review.written_at
    }
  }
}

// Whether `reviews` has the newest review by each author who is shown to the reader, and no others.
pub spec fn are_reviews_for(
  db: State,
  reader: Str,
  business_id: Str,
  reviews: Map<Text, Review>,
) -> Bool {
  every author, review in reviews { is_newest_review(db, business_id, author, review) }
    and every author: Text {
      reviews.has(author)
        == (has_reviewed(db, business_id, author) and is_shown_to(db, reader, author))
    }
}

// ## Ratings

// Whether the author is in the nearest of the reader's circles that has reviewed the business. It
// makes no difference who is disabled.
pub spec fn counts(db: State, reader: Str, business_id: Str, author: Text) -> Bool {
  is_reviewer(db, business_id, author) and distance(db, reader, author) <= 2 and every other: Text {
    if is_reviewer(db, business_id, other) {
      distance(db, reader, author) <= distance(db, reader, other)
    }
  }
}

pub spec fn is_reviewer(db: State, business_id: Str, id: Text) -> Bool {
  db.profiles.row(id) is not none and has_reviewed(db, business_id, id)
}

// ## Requests and recommendations

pub spec fn is_readable(db: State, request_id: Str) -> Bool {
  db.requests.row(request_id) is some(saved) and not is_disabled(db, saved.asker)
}

pub spec fn is_open(db: State, request_id: Str, now: Moment) -> Bool {
  db.requests.row(request_id) is some(saved) and not saved.is_closed and now < saved.asked_at + 720h
}

pub spec fn is_asked_by(db: State, request_id: Str, id: Str) -> Bool {
  db.requests.row(request_id)?.asker == id
}

pub spec fn has_three_open(db: State, asker: Str, now: Moment) -> Bool {
  any ids: (Text, Text, Text) { are_three_open(db, asker, now, ids) }
}

pub spec fn are_three_open(db: State, asker: Str, now: Moment, ids: (Text, Text, Text)) -> Bool {
  are_different = ids.0 != ids.1 and ids.1 != ids.2 and ids.0 != ids.2
  are_theirs = is_asked_by(db, ids.0, asker)
    and is_asked_by(db, ids.1, asker)
    and is_asked_by(db, ids.2, asker)
  are_open = is_open(db, ids.0, now) and is_open(db, ids.1, now) and is_open(db, ids.2, now)
  are_different and are_theirs and are_open
}

// Whether the author's recommendation is of a listing that leads to this business.
pub spec fn recommends(db: State, request_id: Text, author: Text, business_id: Str) -> Bool {
  db.recommendations.row((request_id, author)) is some(saved)
    and business_of(db, saved.listing_id) == business_id
}

pub spec fn is_in_business(db: State, id: Str) -> Bool {
  is_listed(db, id) and db.businesses.row(id) is some(saved) and saved.status is not :closed
}

// Whether a recommendation may rest on this review.
pub spec fn supports(db: State, business_id: Str, author: Text, review: Review) -> Bool {
  is_in_business(db, business_id)
    and is_newest_review(db, business_id, author, review)
    and review.opinion.stars >= 4
}

// Whether the author's newest review supports one. If several tie for newest, they all do.
pub spec fn is_supported(db: State, business_id: Str, author: Text) -> Bool {
  is_in_business(db, business_id)
    and has_reviewed(db, business_id, author)
    and every review: Review {
      if is_newest_review(db, business_id, author, review) { review.opinion.stars >= 4 }
    }
}
