// One business's page, and adding a business.
import calls
import unicode
import server/backend { Tx, User }
import ./access
import ../share/names { as_read, has_layout_control, looks_blank, no_layout_controls }
import ./reviews { OwnReview, ShownReview }
import ./state { Business, State }
import ./terms { business_of, has_reviewed, is_listed, is_newest_review, is_shown_to }
import ./verdicts { Verdict, verdict_on }

pub type Details = state.Details

pub data BusinessPage {
  id: Text,
  details: Details,
  other_names: List<Text>,
  is_closed: Bool,
  verdict: Verdict?,
  reviews: List<ShownReview>,
  own_reviews: List<OwnReview>,
}

export query page(user: User, db: State, id: Text) -> BusinessPage {
  claim succeeds == is_listed(db, business_of(db, id))
  claim if succeeds {
    result.id == business_of(db, id)
      and db.businesses.row(result.id)?.details == result.details
      and verdicts.is_right(result.verdict, db, user.id, result.id)
  }

  // It has one review by each author whom the reader may see, which is their newest.
  claim if succeeds {
    every author: Text {
      result.reviews.any(shown => shown.author.id == author)
        == (has_reviewed(db, result.id, author) and is_shown_to(db, user.id, author))
    }
  }

  claim if succeeds {
    every shown in result.reviews {
      shown.author.is_real(db, user.id)
        and is_newest_review(db, result.id, shown.author.id, shown.as_saved())
    }
  }

  claim if succeeds {
    result.reviews.all_distinct(shown => shown.author.id)
      and reviews.are_nearest_first(result.reviews)
  }

  // It has what `reviews.delete` will accept.
  claim if succeeds { result.own_reviews == reviews.own(db, user.id, id) }

  (kept_id, business) = access.business(db, id)
  network = access.network_of(db, user)
  by_author = access.reviews_of(db, network, kept_id)
  BusinessPage {
    id: kept_id,
    details: business.details,
    other_names: access.other_names(db, kept_id),
    is_closed: business.status is :closed,
    verdict: verdict_on(db, network, by_author),
    reviews: reviews.nearest_first(db, network, by_author),
    own_reviews: reviews.own(db, user.id, id),
  }
}

// Returns the new listing's id.
export mutation add(edit db: State, edit tx: Tx, details: Details) -> Text {
  access.check_may_add_business(db, tx)
  added = trimmed(details)
  check_name(db, added)
  id = tx.new_id()
  db.businesses.insert(id, Business { details: added, added_by: tx.user_id })
  id
}

pub fn trimmed(details: Details) -> Details {
  Details { ..details, name: unicode.trim(details.name) }
}

// For a listing that's being corrected, `saved` is what it had, and `own_id` is its business.
pub fn check_name(db: State, details: Details, saved: Details? = none, own_id: Text? = none) {
  claim if succeeds and saved?.name != details.name {
    not looks_blank(details.name) and not has_layout_control(details.name)
  }

  if saved?.name != details.name {
    // This isn't part of BusinessName, since such names may already be saved.
    if looks_blank(details.name) { fail calls.invalid("Enter a name.", field: "name") }
    if has_layout_control(details.name) { fail calls.invalid(no_layout_controls, field: "name") }
  } else if saved?.trade == details.trade {
    return  // Putting a listing back can leave two with one name, and both must stay editable.
  }

  wanted = as_read(details.name)
  for (id, other) in access.businesses(db) {
    if own_id == id or other.details.trade != details.trade { continue }
    known_as = access.other_names(db, id) + [Text(other.details.name)]
    if known_as.any(name => as_read(name) == wanted) {
      fail calls.invalid("{other.details.name} is already listed.", field: "name")
    }
  }
}
