// Making a request, and answering one.
import server/scenarios { TestClient }
import ../../share/trades { Trade }
import ../recommendations { Standing }
import ../requests

// Makes a request, and returns its id.
pub fn asked(asker: TestClient, need: Str = "A leak", trade: Trade = :plumber) -> Text {
  asker.send(Server.requests.ask(trade, need))
}

pub fn recommend_as(author: TestClient, request_id: Str, listing_id: Str) {
  author.send(Server.recommendations.recommend(request_id, listing_id))
}

pub fn standing_for(author: TestClient, request_id: Str) -> Standing? {
  author.send(Server.requests.page(request_id)).own?.standing
}
