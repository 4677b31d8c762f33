// One business's page, and adding a business.
import calls
import unicode
import server/backend { Tx, User }
import ./access
import ./reviews { ShownReview }
import ./state { Business, State }
import ./verdicts { Verdict, verdict_on }

pub type Details = state.Details

pub data BusinessPage {
  id: Text,
  details: Details,
  is_closed: Bool,
  verdict: Verdict?,
  reviews: List<ShownReview>,
}

export query page(user: User, db: State, id: Text) -> BusinessPage {
  business = access.business(db, id)
  (network, by_author) = (access.network(db, user), access.reviews_of(db, id))
  BusinessPage {
    id,
    details: business.details,
    is_closed: business.status is :closed,
    verdict: verdict_on(db, network, by_author),
    reviews: reviews.nearest_first(db, network, by_author),
  }
}

// Returns the new listing's id.
export mutation add(edit db: State, edit tx: Tx, details: Details) -> Text {
  check_not_listed(db, details)
  id = tx.new_id()
  db.businesses.insert(id, Business { details: trimmed(details), added_by: tx.user_id })
  id
}

pub fn trimmed(details: Details) -> Details {
  Details { ..details, name: unicode.trim(details.name) }
}

pub fn have_same_name_and_trade(first: Details, second: Details) -> Bool {
  first.trade == second.trade and unicode.name_key(first.name) == unicode.name_key(second.name)
}

pub fn check_not_listed(db: State, details: Details) {
  for (_, other) in access.businesses(db) {
    if have_same_name_and_trade(other.details, details) {
      fail calls.invalid("{other.details.name} is already listed.", field: "name")
    }
  }
}
