// The list of businesses, rated and ordered for one reader.
import extra/text_order
import server/backend { User }
import ../share/circles { Circle }
import ./access
import ./state { Details, State }
import ./verdicts { Verdict, verdict_on }

// `review_count` includes the reviews that don't count for this reader.
pub data Entry {
  key id: Text,
  details: Details,
  other_names: List<Text>,
  is_closed: Bool,
  verdict: Verdict?,
  review_count: Int,
}

export query list(user: User, db: State) -> List<Entry> {
  network = access.network_of(db, user)
  var entries = access.businesses(db).map(((id, business)) => {
    reviews = access.reviews_of(db, network, id)
    verdict = verdict_on(db, network, reviews)
    Entry {
      id,
      details: business.details,
      other_names: access.other_names(db, id),
      is_closed: business.status is :closed,
      verdict,
      review_count: reviews.size,
    }
  })

  text_order.sort_by(edit entries, entry => entry.details.name)
  entries.sort_by(entry => rank(entry.verdict))
  entries
}

// The nearest circle comes first, then the best rating, and then the most reviewers.
fn rank(verdict: Verdict?) -> (Int, Int, Int) {
  found = verdict else return (Circle.outside.distance, 0, 0)
  (found.circle.distance, -found.tenths, -found.voices.size)
}
