// Rates a business for one reader, from the nearest circle that has reviewed it.
//
// A rating has three shapes. Each has the same circle and average, and its own entry for a
// reviewer.
// - A `Rating` has a `Vote` for each reviewer who counts, with their id and their stars. Only
//   `rate` works one out, and it stays on the server. The other two are each made straight from it.
// - A `Verdict`, in verdicts.stet, has a `Voice` for each vote, with the whole chain to its
//   reviewer. It's sent to a business's page and to a request's.
// - A `Summary`, in summaries.stet, has a `ShortVoice` for each of the first three votes, whose
//   chain names three friends and counts the rest. It's sent to a directory card, as
//   `Entry.verdict`.
import extra/text_order
import ../share/circles { Circle }
import ./account
import ./networks { Network }
import ./state { Review, Stars, State }

pub data Vote { reviewer: Text, stars: Stars }

// `votes` are the ones that count, and `tenths` is their average, in tenths of a star.
pub data Rating { circle: Circle, votes: List<Vote>, tenths: Int }

// `reviews` are by their authors' ids. The result is none if no author is in the reader's circles.
pub fn rate(network: Network, reviews: Map<Text, Review>) -> Rating? {
  claim (result is none) == every author, _ in reviews { network.circle_of(author) is :outside }

  // No reviewer is nearer than the rating's circle.
  claim if result is some(rating) {
    every author, _ in reviews { rating.circle.distance <= network.circle_of(author).distance }
  }

  // Every reviewer in that circle counts, and nobody else does.
  claim if result is some(rating) {
    every id: Text {
      rating.votes.any(vote => vote.reviewer == id)
        == (reviews.has(id) and network.circle_of(id) == rating.circle)
    }
  }

  // Nobody counts twice.
  claim if result is some(rating) {
    every i, vote in rating.votes {
      every j in 0..i { rating.votes[j].reviewer != vote.reviewer }
    }
  }

  // The rating is the average of the stars that they gave.
  claim if result is some(rating) {
    not rating.votes.is_empty()
      and rating.tenths == average_tenths(rating.votes)
      and every vote in rating.votes { reviews.get(vote.reviewer)?.opinion.stars == vote.stars }
  }

  for circle in [Circle.you, :trusted, :trusted_by_friends] {
    votes = votes_from(circle, network, reviews)
    if not votes.is_empty() {
      return Rating { circle, votes, tenths: average_tenths(votes) }
    }
  }

  none
}

fn votes_from(circle: Circle, network: Network, reviews: Map<Text, Review>) -> List<Vote> {
  claim result.is_empty() == every author, _ in reviews { network.circle_of(author) != circle }

  reviewers_in(circle, network, reviews)
    .map(reviewer => Vote { reviewer, stars: reviews[reviewer].opinion.stars })
}

fn reviewers_in(circle: Circle, network: Network, reviews: Map<Text, Review>) -> List<Text> {
  claim result == reviews.keys().filter(author => network.circle_of(author) == circle)
  claim every i, id in result {
    every j in 0..i { result[j] != id }
  }

  var reviewers = List<Text>()
  for author, _ in reviews {
    if network.circle_of(author) == circle { reviewers.push(author) }
  }

  reviewers
}

fn average_tenths(votes: [Vote]) -> Int {
  require not votes.is_empty()

  // It's the nearest tenth to the exact average, and a half rounds up.
  spec error = result * votes.size - 10 * votes.sum(vote => vote.stars)
  claim -votes.size < 2 * error <= votes.size
  claim 10 <= result <= 50

  (20 * votes.sum(vote => vote.stars) + votes.size) / (2 * votes.size)
}

// The order in which a Verdict and a Summary both have their reviewers.
pub fn by_name(db: State, votes: [Vote]) -> List<Vote> {
  claim is_permutation(result, votes)
  claim result.all_distinct(vote => vote.reviewer) == votes.all_distinct(vote => vote.reviewer)
  claim every id: Text {
    result.any(it => it.reviewer == id) == votes.any(it => it.reviewer == id)
  }

  var sorted: List<Vote> = votes
  text_order.sort_by(edit sorted, vote => account.name_of(db, vote.reviewer))
  sorted
}

// ## What must never happen to a reader

// Whatever someone in a farther circle writes, the rating stays just as it was. So a stranger can't
// move a rating, or give one to a business that had none.
pub fn farther_review_changes_nothing(
  network: Network,
  edit reviews: Map<Text, Review>,
  author: Text,
  review: Review,
) -> Bool {
  claim result

  before = rate(network, reviews)
  nearest = before?.circle else :trusted_by_friends
  if network.circle_of(author).distance <= nearest.distance { return true }
  reviews[author] = review

  // Every other circle has the same reviewers as before, and so the same votes.
  prove every circle: Circle {
    if circle != network.circle_of(author) {
      identical(reviewers_in(circle, network, reviews), reviewers_in(circle, network, old reviews))
    }
  }

  prove every circle: Circle {
    if circle != network.circle_of(author) {
      identical(votes_from(circle, network, reviews), votes_from(circle, network, old reviews))
    }
  }

  rate(network, reviews) == before
}

// No number of other people can outvote the reader's own experience.
pub proof fn own_review_decides(network: Network, reviews: Map<Text, Review>) {
  claim if reviews.get(network.reader) is some(own) {
    rate(network, reviews) is some(rating) and rating.tenths == 10 * own.opinion.stars
  }
}
