// A rating as the page shows it, with a chain of names for each reviewer who counts. ratings.stet
// compares it with the other shapes.
import ../share/circles { Circle }
import ./chains { Chain, chain_to }
import ./networks { Network }
import ./ratings { Vote }
import ./state { Review, State }
import ./terms { are_reviews_for, counts, is_newest_review }

pub data Voice { chain: Chain, stars: Int }
pub data Verdict { circle: Circle, tenths: Int, voices: List<Voice> }

// Whether this is the verdict that the brief gives the reader, going by the saved rows.
pub spec fn is_right(verdict: Verdict?, db: State, reader: Str, business_id: Str) -> Bool {
  found = verdict else return every id: Text { not counts(db, reader, business_id, id) }
  found.is_average()
    and every id: Text {
      found.voices.any(it => it.chain.id == id) == counts(db, reader, business_id, id)
    }
    and every voice in found.voices {
      voice.chain.is_real(db, reader)
        and voice.chain.circle == found.circle
        and any review: Review {
          is_newest_review(db, business_id, voice.chain.id, review)
            and review.opinion.stars == voice.stars
        }
    }
}

// Whether nobody counts twice, and the rating is the nearest tenth to the average. A half rounds
// up.
pub spec fn Verdict.is_average(self) -> Bool {
  error = @tenths * @voices.size - 10 * @voices.sum(voice => voice.stars)
  @voices.all_distinct(voice => voice.chain.id) and -@voices.size < 2 * error <= @voices.size
}

pub fn verdict_on(db: State, network: Network, reviews: Map<Text, Review>) -> Verdict? {
  proved require network.matches(db)

  claim every business_id: Text {
    if are_reviews_for(db, network.reader, business_id, reviews) {
      is_right(result, db, network.reader, business_id)
    }
  }

  proof networks.circle_is_distance(db, network)
  rating = try ratings.rate(network, reviews)
  Verdict {
    circle: rating.circle,
    tenths: rating.tenths,
    voices: voices_of(db, network, rating.votes),
  }
}

fn voices_of(db: State, network: Network, votes: [Vote]) -> List<Voice> {
  proved require network.matches(db)

  claim result.size == votes.size
    and result.sum(voice => voice.stars) == votes.sum(vote => vote.stars)
  claim result.all_distinct(voice => voice.chain.id) == votes.all_distinct(vote => vote.reviewer)
  claim every id: Text {
    result.any(it => it.chain.id == id) == votes.any(vote => vote.reviewer == id)
  }

  claim every voice in result {
    voice.chain.is_real(db, network.reader) and any vote in votes {
      vote.reviewer == voice.chain.id and vote.stars == voice.stars
    }
  }

  ratings.by_name(db, votes)
    .map(vote => Voice { chain: chain_to(db, network, vote.reviewer), stars: vote.stars })
}
