// The businesses that are recommended on a request, rated and ordered for one reader.
import extra/text_order
import ./access
import ./access { Answer }
import ./networks { Network }
import ./reviews { ShownReview }
import ./state { Details, State }
import ./verdicts { Verdict, verdict_on }

// Each recommendation is its author's current review. The verdict comes from all the reviews.
pub data Candidate {
  key id: Text,
  details: Details,
  verdict: Verdict?,
  recommendations: List<ShownReview>,
}

pub fn shortlist(db: State, network: Network, request_id: Text) -> List<Candidate> {
  proved require network.matches(db)

  answers = access.answers(db, network, request_id)
  var candidates = Set.of(answers.map(answer => answer.business_id))
    .keys()
    .map(id => Candidate(db, network, answers, id))
  sort(edit candidates)
  candidates
}

fn Candidate.new(db: State, network: Network, answers: [Answer], id: Text) -> Candidate {
  proved require network.matches(db)

  by_author = Map.of(answers.filter(it => it.business_id == id), it => (it.author_id, it.review))
  Candidate {
    id,
    details: access.business(db, id).1.details,
    verdict: verdict_on(db, network, access.reviews_of(db, network, id)),
    recommendations: reviews.nearest_first(db, network, by_author),
  }
}

fn sort(edit candidates: List<Candidate>) {
  text_order.sort_by(edit candidates, candidate => candidate.details.name)
  candidates.sort_by(candidate => rank(candidate.recommendations))
}

// The nearest recommender's circle comes first, and then the most recommenders in that circle.
fn rank(nearest_first: [ShownReview]) -> (Int, Int) {
  nearest = nearest_first[0].author.circle
  (nearest.distance, -nearest_first.count(it => it.author.circle == nearest))
}
