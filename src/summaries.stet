// A rating as a card in the directory shows it, with only a few of its reviewers and their links.
// ratings.stet compares it with the other shapes.
import ../share/circles { Circle }
import ./chains { Chain, chain_to }
import ./networks { Network }
import ./ratings { Vote }
import ./state { Review, State }
import ./terms { are_reviews_for, counts, distance, is_newest_review }

const most_voices = 3
const most_links = 3

// The chain only has the first few friends who link to the reviewer, and `more_links` counts the
// rest.
pub data ShortVoice { chain: Chain, more_links: Int, stars: Int }

// The rating comes from all `reviewer_count` reviewers, and `voices` are the first few.
pub data Summary { circle: Circle, tenths: Int, reviewer_count: Int, voices: List<ShortVoice> }

pub spec fn Summary.is_small(self) -> Bool {
  @voices.size <= 3 and every voice in @voices { voice.chain.through.size <= 3 }
}

// Whether it names the whole chain's first three friends, and counts the others.
spec fn ShortVoice.shortens(self, whole: Chain) -> Bool {
  @chain == Chain { ..whole, through: @chain.through }
    and @chain.through == whole.through[..min(3, whole.through.size)]
    and @chain.through.size + @more_links == whole.through.size
}

spec fn ShortVoice.is_of(self, vote: Vote, db: State, reader: Str) -> Bool {
  @chain.id == vote.reviewer
    and @stars == vote.stars
    and any whole: Chain { whole.is_real(db, reader) and @shortens(whole) }
}

// Whether the rating is the average of all these votes, and the voices are the first three.
spec fn Summary.is_of(self, votes: [Vote], db: State, reader: Str) -> Bool {
  error = @tenths * votes.size - 10 * votes.sum(vote => vote.stars)
  -votes.size < 2 * error <= votes.size
    and @reviewer_count == votes.size
    and @voices.size == min(3, votes.size)
    and every vote in votes { distance(db, reader, vote.reviewer) == @circle.distance }
    and every i, voice in @voices { voice.is_of(votes[i], db, reader) }
}

// Whether there's one vote for each reviewer who counts, with the stars of their newest review.
spec fn are_counted(votes: [Vote], db: State, reader: Str, business_id: Str) -> Bool {
  votes.all_distinct(vote => vote.reviewer)
    and every id: Text {
      votes.any(it => it.reviewer == id) == counts(db, reader, business_id, id)
    }
    and every vote in votes {
      any review: Review {
        is_newest_review(db, business_id, vote.reviewer, review)
          and review.opinion.stars == vote.stars
      }
    }
}

// Whether it sums up the verdict that the brief gives the reader, going by the saved rows.
pub spec fn is_right(summary: Summary?, db: State, reader: Str, business_id: Str) -> Bool {
  found = summary else return every id: Text { not counts(db, reader, business_id, id) }
  any votes: List<Vote> {
    are_counted(votes, db, reader, business_id) and found.is_of(votes, db, reader)
  }
}

// This doesn't start from the verdict, whose chains would mostly be worked out for nothing.
pub fn summary_on(db: State, network: Network, reviews: Map<Text, Review>) -> Summary? {
  proved require network.matches(db)

  claim every business_id: Text {
    if are_reviews_for(db, network.reader, business_id, reviews) {
      is_right(result, db, network.reader, business_id)
    }
  }

  claim if result is some(summary) { summary.is_small() and summary.circle is not :outside }

  proof networks.circle_is_distance(db, network)
  rating = try ratings.rate(network, reviews)
  votes = ratings.by_name(db, rating.votes)
  summary = Summary {
    circle: rating.circle,
    tenths: rating.tenths,
    reviewer_count: votes.size,
    voices: votes[..min(most_voices, votes.size)].map(vote => ShortVoice(db, network, vote)),
  }

  prove summary.is_of(votes, db, network.reader)
  prove every business_id: Text {
    if are_reviews_for(db, network.reader, business_id, reviews) {
      are_counted(votes, db, network.reader, business_id)
    }
  }

  summary
}

fn ShortVoice.new(db: State, network: Network, vote: Vote) -> ShortVoice {
  proved require network.matches(db)

  claim result.is_of(vote, db, network.reader) and result.chain.through.size <= 3

  var voice = ShortVoice {
    chain: chain_to(db, network, vote.reviewer),
    more_links: 0,
    stars: vote.stars,
  }

  spec whole = voice.chain
  voice.more_links = max(0, voice.chain.through.size - most_links)
  voice.chain.through.truncate(most_links)
  prove voice.shortens(whole)
  voice
}
