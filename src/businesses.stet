// One business's page, and adding a business.
import unicode
import server/backend { Tx, User }
import ./access
import ./naming
import ./reviews { OwnReview, ShownReview }
import ./state { Business, State }
import ./terms { business_of, has_reviewed, is_listed, is_newest_review, is_shown_to }
import ./verdicts { Verdict, verdict_on }

pub type Details = state.Details

pub data BusinessPage {
  id: Text,
  details: Details,
  other_names: List<Text>,
  is_closed: Bool,
  verdict: Verdict?,
  reviews: List<ShownReview>,
  own_reviews: List<OwnReview>,
}

export query page(user: User, db: State, id: Text) -> BusinessPage {
  claim succeeds == is_listed(db, business_of(db, id))
  claim if succeeds {
    result.id == business_of(db, id)
      and db.businesses.row(result.id)?.details == result.details
      and verdicts.is_right(result.verdict, db, user.id, result.id)
  }

  // It has one review by each author whom the reader may see, which is their newest.
  claim if succeeds {
    every author: Text {
      result.reviews.any(shown => shown.author.id == author)
        == (has_reviewed(db, result.id, author) and is_shown_to(db, user.id, author))
    }
  }

  claim if succeeds {
    every shown in result.reviews {
      shown.author.is_real(db, user.id)
        and is_newest_review(db, result.id, shown.author.id, shown.as_saved())
    }
  }

  claim if succeeds {
    result.reviews.all_distinct(shown => shown.author.id)
      and reviews.are_nearest_first(result.reviews)
  }

  // It has what `reviews.delete` will accept.
  claim if succeeds { result.own_reviews == reviews.own(db, user.id, id) }

  (kept_id, business) = access.business(db, id)
  network = access.network_of(db, user)
  by_author = access.reviews_of(db, network, kept_id)
  BusinessPage {
    id: kept_id,
    details: business.details,
    other_names: access.other_names(db, kept_id),
    is_closed: business.status is :closed,
    verdict: verdict_on(db, network, by_author),
    reviews: reviews.nearest_first(db, network, by_author),
    own_reviews: reviews.own(db, user.id, id),
  }
}

// Returns the new listing's id.
export mutation add(edit db: State, edit tx: Tx, details: Details) -> Text {
  access.check_may_add_business(db, tx)
  added = trimmed(details)
  naming.check_new_listing(db, added)
  id = tx.new_id()
  db.businesses.insert(id, Business { details: added, added_by: tx.user_id })
  id
}

pub fn trimmed(details: Details) -> Details {
  Details { ..details, name: unicode.trim(details.name) }
}
