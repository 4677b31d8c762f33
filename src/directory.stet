// The list of businesses, rated and ordered for one reader.
import extra/text_order
import server/backend { User }
import ../share/circles { Circle }
import ./access
import ./networks { Network }
import ./state { Business, Details, State }
import ./summaries { Summary, summary_on }
import ./terms { is_listed }

// `review_count` includes the reviews that don't count for this reader.
pub data Entry {
  key id: Text,
  details: Details,
  other_names: List<Text>,
  is_closed: Bool,
  verdict: Summary?,
  review_count: Int,
}

spec fn Entry.is_right(self, db: State, reader: Str) -> Bool {
  db.businesses.row(@id)?.details == @details and summaries.is_right(@verdict, db, reader, @id)
}

spec fn Entry.is_small(self) -> Bool {
  if @verdict is some(summary) { summary.is_small() } else { true }
}

// A nearer circle's rating comes first, and then a better one. A business with none comes last.
spec fn are_best_first(entries: [Entry]) -> Bool {
  every i in 1..entries.size {
    if entries[i].verdict is some(later) {
      entries[i - 1].verdict is some(earlier)
        and earlier.circle.distance <= later.circle.distance
        and if earlier.circle == later.circle { earlier.tenths >= later.tenths }
    }
  }
}

export query list(user: User, db: State) -> List<Entry> {
  claim succeeds and every id: Text { result.any(entry => entry.id == id) == is_listed(db, id) }
  claim succeeds and every entry in result { entry.is_right(db, user.id) }
  claim succeeds and result.all_distinct(entry => entry.id) and are_best_first(result)

  // No card grows with the number of its reviewers, or of the reader's friends.
  claim succeeds and every entry in result { entry.is_small() }

  network = access.network_of(db, user)
  var entries = access.businesses(db).map(((id, business)) => Entry(db, network, id, business))
  sort(edit entries)
  entries
}

fn Entry.new(db: State, network: Network, id: Text, business: Business) -> Entry {
  proved require network.matches(db) and is_listed(db, id)

  claim result.id == id and result.details == business.details
  claim summaries.is_right(result.verdict, db, network.reader, id) and result.is_small()
  claim result.verdict?.circle != Circle.outside

  reviews = access.reviews_of(db, network, id)
  Entry {
    id,
    details: business.details,
    other_names: access.other_names(db, id),
    is_closed: business.status is :closed,
    verdict: summary_on(db, network, reviews),
    review_count: reviews.size,
  }
}

fn sort(edit entries: List<Entry>) {
  proved require every entry in entries { entry.verdict?.circle != Circle.outside }

  claim is_permutation(entries, old entries)
  claim are_best_first(entries)

  text_order.sort_by(edit entries, entry => entry.details.name)
  prove is_permutation(entries, old entries)
  entries.sort_by(entry => rank(entry.verdict))
  prove every i in 1..entries.size { rank(entries[i - 1].verdict) <= rank(entries[i].verdict) }
  prove every entry in entries { entry.verdict?.circle != Circle.outside }
}

// The nearest circle comes first, then the best rating, and then the most reviewers.
fn rank(verdict: Summary?) -> (Int, Int, Int) {
  found = verdict else return (Circle.outside.distance, 0, 0)
  (found.circle.distance, -found.tenths, -found.reviewer_count)
}
