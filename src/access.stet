// Who may see and do what. Queries and mutations get their rows from these functions, and don't
// test the user themselves.
import calls
import server/backend { Staff, User }
import server/private_rows
import ./networks { Network }
import ./state { Business, Profile, Review, State, Trust }

// ## Neighbors

// Everyone else who has joined. An invitation doesn't show until it's accepted.
pub fn neighbors(db: State, user: User) -> List<(Text, Profile)> {
  db.profiles.all().to_list().filter(((id, profile)) => id != user.id and not profile.is_invited)
}

// ## Trust

pub fn own_trust(db: State, user: User) -> Trust { trust_of(db, user.id) }

// A reader may know whom they trust, and whom those neighbors trust.
pub fn network(db: State, user: User) -> Network {
  claim result.reader == user.id
  claim every id: Text { result.friends.has(id) == trusts(db, user.id, id) }
  claim every id, theirs in result.friends { identical(theirs, trust_of(db, id).ids) }

  friend_ids = trust_of(db, user.id).ids.keys()
  Network { reader: user.id, friends: Map.of(friend_ids, id => (id, trust_of(db, id).ids)) }
}

spec fn trusts(db: State, truster_id: Str, id: Str) -> Bool { trust_of(db, truster_id).ids.has(id) }

// Everyone is put at their shortest distance from the reader, going by the saved ticks.
pub proof fn circles_are_shortest_distances(db: State, user: User, id: Text) {
  spec distance = network(db, user).circle_of(id).distance
  spec within_one_step = id == user.id or trusts(db, user.id, id)
  spec has_two_steps = any friend: Text { trusts(db, user.id, friend) and trusts(db, friend, id) }
  claim (distance == 0) == (id == user.id)
  claim (distance <= 1) == within_one_step
  claim (distance <= 2) == (within_one_step or has_two_steps)
}

// No link is made up, and none is left out.
pub proof fn links_are_real(db: State, user: User, friend: Text, id: Text) {
  claim network(db, user).friends_who_trust(id).has(friend)
    == (trusts(db, user.id, friend) and trusts(db, friend, id))
}

// This is the only way into a saved Trust. It isn't `pub`, so no query can ask for just anyone's.
fn trust_of(db: State, truster_id: Str) -> Trust {
  stored = db.trust.get(truster_id) else return Trust {}
  stored.read(private_rows.read_as(truster_id)) else Trust {}
}

pub fn check_may_trust(db: State, user: User, id: Str) {
  if id == user.id { fail calls.invalid("Your own reviews already come first.") }
  if not neighbors(db, user).any(((other_id, _)) => other_id == id) {
    fail calls.not_found("That neighbor isn't here.")
  }
}

// ## Businesses

// The listings that every neighbor may see, each with its id.
pub fn businesses(db: State) -> List<(Text, Business)> {
  db.businesses.all().to_list().filter(((_, saved)) => saved.status is not :removed)
}

pub fn business(db: State, id: Str) -> Business {
  if db.businesses.get(id) is some(saved) and saved.status is not :removed { return saved }
  fail calls.not_found("That business isn't listed.")
}

// A moderator also sees the listings that were removed.
pub fn listings(db: State, _staff: Staff) -> List<(Text, Business)> {
  db.businesses.all().to_list()
}

pub fn listing(db: State, _staff: Staff, id: Str) -> Business {
  db.businesses.get(id) else fail calls.not_found("There's no such listing.")
}

pub fn review_count(db: State, _staff: Staff, id: Str) -> Int { reviews_of(db, id).size }

// ## Reviews

// A business's reviews, by their authors' ids.
pub fn reviews_of(db: State, business_id: Str) -> Map<Text, Review> {
  Map.of(db.reviews.all().under(business_id).to_list(), ((key, review)) => (key.1, review))
}

// Fails if the business isn't one that the user can review.
pub fn own_review(db: State, user: User, business_id: Str) -> Review? {
  _ = business(db, business_id)
  db.reviews.get((business_id, user.id))
}
