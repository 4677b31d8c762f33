// Writing a review, and reading it back.
import calls { Seen }
import server/scenarios { TestClient }
import ../businesses
import ../reviews { Opinion, OwnReview }

pub fn opinion(stars: Int) -> Opinion { Opinion { stars, job: "A small job" } }

pub fn review(author: TestClient, business_id: Str, stars: Int) {
  author.send(Server.reviews.write(business_id, opinion(stars)))
}

pub fn own_seen_now(author: TestClient, business_id: Str) -> Seen<List<OwnReview>> {
  Seen.of(author.send(Server.businesses.page(business_id)).own_reviews)
}

pub fn stars_shown(reader: TestClient, business_id: Str) -> List<Int> {
  reader.send(Server.businesses.page(business_id)).reviews.map(it => Int(it.opinion.stars))
}
