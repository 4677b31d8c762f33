// The businesses that are recommended on a request, rated and ordered for one reader.
import extra/text_order
import ./access
import ./access { Answer }
import ./networks { Network }
import ./reviews { ShownReview }
import ./state { Details, Review, State }
import ./terms { is_listed, is_shown_to, is_supported, recommends, supports }
import ./verdicts { Verdict, verdict_on }

// Each recommendation is its author's current review. The verdict comes from all the reviews.
pub data Candidate {
  key id: Text,
  details: Details,
  verdict: Verdict?,
  recommendations: List<ShownReview>,
}

// Whether it has the reader's usual rating, and each recommendation is real and supported.
pub spec fn Candidate.is_right(self, db: State, reader: Str, request_id: Text) -> Bool {
  db.businesses.row(@id)?.details == @details
    and verdicts.is_right(@verdict, db, reader, @id)
    and not @recommendations.is_empty()
    and reviews.are_nearest_first(@recommendations)
    and every shown in @recommendations {
      recommends(db, request_id, shown.author.id, @id)
        and supports(db, @id, shown.author.id, shown.as_saved())
        and is_shown_to(db, reader, shown.author.id)
        and shown.author.is_real(db, reader)
    }
}

spec fn Candidate.is_recommended_by(self, author: Str) -> Bool {
  any shown in @recommendations { shown.author.id == author }
}

// Whether it leaves out no supported recommendation by someone whom the reader may see.
pub spec fn is_complete(candidates: [Candidate], db: State, reader: Str, request_id: Text) -> Bool {
  every author: Text {
    every id: Text {
      if recommends(db, request_id, author, id)
          and is_supported(db, id, author)
          and is_shown_to(db, reader, author) {
        any it in candidates { it.id == id and it.is_recommended_by(author) }
      }
    }
  }
}

pub fn shortlist(db: State, network: Network, request_id: Text) -> List<Candidate> {
  proved require network.matches(db)

  claim every it in result { it.is_right(db, network.reader, request_id) }
  claim is_complete(result, db, network.reader, request_id)
  claim result.all_distinct(it => it.id)

  answers = access.answers(db, network, request_id)
  var candidates = business_ids(answers).map(id => Candidate(db, network, answers, id))
  prove candidates.all_distinct(it => it.id)
  prove every it in candidates { it.is_right(db, network.reader, request_id) }
  prove every answer in answers {
    any it in candidates {
      it.id == answer.business_id and it.is_recommended_by(answer.author_id)
    }
  }

  prove is_complete(candidates, db, network.reader, request_id)
  sort(edit candidates)
  candidates
}

fn business_ids(answers: [Answer]) -> List<Text> {
  claim result.all_distinct(id => id)
  claim every id in result { answers.any(it => it.business_id == id) }
  claim every it in answers { result.has(it.business_id) }

  Set.of(answers.map(it => it.business_id)).keys()
}

fn Candidate.new(db: State, network: Network, answers: [Answer], id: Text) -> Candidate {
  proved require network.matches(db) and is_listed(db, id)

  claim result.id == id and db.businesses.row(id)?.details == result.details
  claim verdicts.is_right(result.verdict, db, network.reader, id)
  claim result.recommendations.is_empty() != answers.any(it => it.business_id == id)
  claim reviews.are_nearest_first(result.recommendations)
  claim every shown in result.recommendations {
    shown.author.is_real(db, network.reader) and answers.has(Answer {
      author_id: shown.author.id,
      business_id: id,
      review: shown.as_saved(),
    })
  }

  claim every it in answers {
    if it.business_id == id { result.is_recommended_by(it.author_id) }
  }

  Candidate {
    id,
    details: access.details_of(db, id),
    verdict: verdict_on(db, network, access.reviews_of(db, network, id)),
    recommendations: reviews.nearest_first(db, network, by_author(answers, id)),
  }
}

fn by_author(answers: [Answer], business_id: Text) -> Map<Text, Review> {
  claim every author_id, review in result { answers.has(Answer { author_id, business_id, review }) }
  claim every it in answers {
    if it.business_id == business_id { result.has(it.author_id) }
  }

  Map.of(answers.filter(it => it.business_id == business_id), it => (it.author_id, it.review))
}

fn sort(edit candidates: List<Candidate>) {
  claim is_permutation(candidates, old candidates)

  text_order.sort_by(edit candidates, candidate => candidate.details.name)
  prove is_permutation(candidates, old candidates)
  candidates.sort_by(candidate => rank(candidate.recommendations))
}

// The nearest recommender's circle comes first, and then the most recommenders in that circle.
fn rank(nearest_first: [ShownReview]) -> (Int, Int) {
  nearest = nearest_first[0].author.circle
  (nearest.distance, -nearest_first.count(it => it.author.circle == nearest))
}
