// Writing, changing and deleting your own review of a business.
import calls { Edit, Seen }
import server/backend { Tx, User }
import ../share/trades { Trade }
import ./access
import ./chains { Chain, chain_to }
import ./networks { Network }
import ./state { Review, State }
import ./terms { business_of, has_reviewed, is_listed, is_listing_of, is_newest_review, is_removed }

pub type Opinion = state.Opinion

// A review as one reader is shown it.
pub data ShownReview { author: Chain, opinion: Opinion, written_at: Moment }

pub spec fn ShownReview.as_saved(self) -> Review {
  Review { opinion: @opinion, written_at: @written_at }
}

pub spec fn are_nearest_first(shown: [ShownReview]) -> Bool {
  every i in 1..shown.size {
    shown[i - 1].author.circle.distance <= shown[i].author.circle.distance
  }
}

// The nearest circle comes first, and within a circle, the newest review.
pub fn nearest_first(
  db: State,
  network: Network,
  by_author: Map<Text, Review>,
) -> List<ShownReview> {
  proved require network.matches(db)

  claim every id: Text {
    result.any(review => review.author.id == id) == by_author.has(id)
  }

  claim every review in result {
    review.author.is_real(db, network.reader)
      and by_author.get(review.author.id) == review.as_saved()
  }

  claim result.all_distinct(review => review.author.id) and are_nearest_first(result)

  var shown = by_author.map((author_id, review) => ShownReview {
    author: chain_to(db, network, author_id),
    opinion: review.opinion,
    written_at: review.written_at,
  })

  shown.sort_by(review => (review.author.circle.distance, -review.written_at.ms()))
  shown
}

// One of the user's reviews, with the listing that it was written of. After a merge, they may have
// several of one business.
pub data OwnReview { listing_id: Text, opinion: Opinion }

// The first is the one that's shown.
pub fn own(db: State, user_id: Text, business_id: Text) -> List<OwnReview> {
  access.own_reviews(db, user_id, business_id)
    .map(((listing_id, review)) => OwnReview { listing_id, opinion: review.opinion })
}

// What the user wrote of a business that's been removed. The date is that of the first review.
pub data Unlisted {
  key business_id: Text,
  name: Text,
  trade: Trade,
  written_at: Moment,
  own_reviews: List<OwnReview>,
}

// The newest comes first.
export query unlisted(user: User, db: State) -> List<Unlisted> {
  claim succeeds and every id: Text {
    result.any(it => it.business_id == id) == (is_removed(db, id) and has_reviewed(db, id, user.id))
  }

  // Each has what `delete` will accept, and nothing that anyone else wrote.
  claim succeeds and every it in result {
    it.own_reviews == own(db, user.id, it.business_id) and every review in it.own_reviews {
      db.reviews.row((review.listing_id, user.id))?.opinion == review.opinion
    }
  }

  access.removed_businesses(db, user)
    .map(((id, business)) => Unlisted {
      business_id: id,
      name: business.details.name,
      trade: business.details.trade,
      written_at: access.own_reviews(db, user.id, id)[0].1.written_at,
      own_reviews: own(db, user.id, id),
    })
    .sorted_by(it => -it.written_at.ms())
}

// Whether just this listing's review can have changed, which matters once a merge is undone.
spec fn changes_only(before: State, after: State, listing_id: Text, author: Text) -> Bool {
  identical(after, State { ..before, reviews: after.reviews })
    and after.reviews.differs_only_at(before.reviews, (listing_id, author))
}

export mutation write(edit db: State, edit tx: Tx, business_id: Text, opinion: Opinion) {
  spec kept_id = business_of(old db, business_id)
  spec author = (old tx).user_id
  claim succeeds == (is_listed(old db, kept_id) and not has_reviewed(old db, kept_id, author))
  claim if succeeds {
    is_newest_review(db, kept_id, author, Review { opinion, written_at: tx.now })
  }

  claim changes_only(old db, db, business_id, author)

  _ = access.business(db, business_id)
  if not access.own_reviews(db, tx.user_id, business_id).is_empty() {
    fail calls.invalid("You've already reviewed this business. Update that review instead.")
  }

  db.reviews.put((business_id, tx.user_id), Review { opinion, written_at: tx.now })
}

// This names the review by its listing, so a merge can't swap it for another while it's edited.
export mutation update(
  edit db: State,
  edit tx: Tx,
  listing_id: Text,
  change: Edit<Opinion>,
) -> Opinion {
  spec kept_id = business_of(old db, listing_id)
  spec author = (old tx).user_id
  spec before = (old db).reviews.row((listing_id, author))
  claim succeeds
    == (is_listed(old db, kept_id) and before is some(was) and change.over(was.opinion) returns _)
  claim if succeeds {
    before is some(was) and change.over(was.opinion) returns typed and result == typed
  }

  claim if succeeds {
    db.reviews.row((listing_id, author)) is some(now)
      and now.opinion == result
      and (before == now or is_newest_review(db, kept_id, author, now))
  }

  claim changes_only(old db, db, listing_id, author)

  _ = access.business(db, listing_id)
  newest_first = access.own_reviews(db, tx.user_id, listing_id)
  (_, saved) = newest_first.first_where(((id, _)) => id == listing_id)
    else fail calls.not_found("You have no review of this business to update.")
  opinion = change.over(saved.opinion)
  if opinion != saved.opinion {
    // If the date followed a clock that was set back, their review of a duplicate would show.
    written_at = max(tx.now, newest_first[0].1.written_at + 1ms)
    db.reviews.put((listing_id, tx.user_id), Review { opinion, written_at })
  }

  opinion
}

// Whether everything is as it was, apart from this author's reviews of this business.
spec fn leaves_the_rest(before: State, after: State, business_id: Str, author: Str) -> Bool {
  identical(after, State { ..before, reviews: after.reviews }) and every key: (Text, Text) {
    after.reviews.row(key) == before.reviews.row(key)
      or (key.1 == author and is_listing_of(before, business_id, key.0))
  }
}

// Unlike a change, this works even if the business has been removed.
export mutation delete(
  edit db: State,
  edit tx: Tx,
  business_id: Text,
  seen: Seen<List<OwnReview>>,
) {
  spec kept_id = business_of(old db, business_id)
  spec author = (old tx).user_id
  spec is_up_to_date = own(old db, author, business_id) == seen.value
  claim if has_reviewed(old db, kept_id, author) and is_up_to_date { succeeds }
  claim if succeeds { not has_reviewed(db, kept_id, author) }
  claim leaves_the_rest(old db, db, kept_id, author)

  // Nobody loses a review that they weren't shown as they decided.
  claim every key: (Text, Text) {
    if (old db).reviews.row(key) is some(was) and db.reviews.row(key) != was {
      seen.value.has(OwnReview { listing_id: key.0, opinion: was.opinion })
    }
  }

  saved = own(db, tx.user_id, business_id)
  if saved.is_empty() {
    fail calls.not_found("You have no review of this business to delete.")
  }

  seen.check_unchanged(saved)

  // If an older review of a duplicate were left, it would take this one's place.
  for review in saved { db.reviews.remove((review.listing_id, tx.user_id)) }
}
