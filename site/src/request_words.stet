// What the list of requests and a request's page both say of it.
import ../../src/requests { ShownRequest }

pub fn tally(request: ShownRequest) -> Text {
  count = request.recommendation_count
  if count == 0 {
    "No recommendations"
  } else {
    count.with_noun("recommendation", "recommendations")
  }
}
