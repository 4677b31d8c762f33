// Who may see and do what. Queries and mutations get their rows from these functions, and don't
// test the user themselves. Two parts put rows together for it: gathering.stet a business's
// reviews, and answering.stet a request's answers.
part answering, gathering

import calls
import server/backend { Staff, Tx, User }
import server/private_rows
import ../share/asking { fewest_stars_to_recommend, most_open_requests }
import ./account
import ./networks { Network }
import ./roles { Role }
import ./state {
  Business, Correction, Details, Profile, Recommendation, Request, Review, State, Trust,
}
import ./terms {
  are_reviews_for, business_of, has_reviewed, is_listed, is_listing_of, is_newest_review,
  is_removed, is_shown_to, is_supported, recommends, supports, trusts, is_open, is_readable,
  is_tick_shown, shown_tick_count,
}

// ## Neighbors

// An invitation doesn't show until it's accepted. A disabled account only shows inside the reader's
// circles, so a moderator can silence a spammer but can't change anyone's ratings that way.
fn may_see(network: Network, id: Str, person: Profile) -> Bool {
  claim if network.circle_of(id) is not :outside { result }

  not (person.is_invited or person.is_disabled) or network.circle_of(id) is not :outside
}

pub fn neighbors(db: State, network: Network) -> List<(Text, Profile)> {
  db.profiles.all()
    .to_list()
    .filter(((id, saved)) => id != network.reader and may_see(network, id, saved))
}

pub fn profile(db: State, network: Network, id: Str) -> Profile {
  if db.profiles.get(id) is some(saved) and may_see(network, id, saved) { return saved }
  fail calls.not_found("That neighbor isn't here.")
}

pub fn own_profile(db: State, user_id: Str) -> Profile {
  db.profiles.get(user_id) else panic("every account has a profile")
}

// ## Trust

pub fn own_trust(db: State, tx: Tx) -> Trust { trust_of(db, tx.user_id) }

// Whom the reader trusts, and whom else those neighbors trust.
pub fn network_of(db: State, user: User) -> Network {
  claim result.reader == user.id and result.matches(db)

  friend_ids = trust_of(db, user.id).ids.keys()
  Network {
    reader: user.id,
    friends: Map.of(friend_ids, id => (id, others_trusted_by(db, id, user))),
  }
}

// No rating needs to know who trusts the reader, and a query can't show what it's never given.
fn others_trusted_by(db: State, friend_id: Str, reader: User) -> Set<Text> {
  var ids = trust_of(db, friend_id).ids
  ids.swap_remove(reader.id)
  ids
}

// The ids of the people whom someone trusts, apart from the reader and those whom they may not see.
// They're sorted, since the order that's saved could give away that the reader was once among them.
pub fn trusted_by(db: State, network: Network, truster_id: Str) -> List<Text> {
  proved require network.matches(db)

  claim every id: Text {
    result.has(id) == is_tick_shown(db, network.reader, truster_id, id)
  }

  claim result.all_distinct(id => id)
  claim result.size == shown_tick_count(db, network.reader, truster_id)

  proof networks.circle_is_distance(db, network)
  ticked = trust_of(db, truster_id).ids.keys()
  shown = ticked.filter(id => {
    id != network.reader and db.profiles.get(id) is some(person) and may_see(network, id, person)
  })

  prove shown.size == ticked.count(id => is_tick_shown(db, network.reader, truster_id, id))
  prove shown.size == shown_tick_count(db, network.reader, truster_id)
  shown.sorted()
}

// This is the only way into a saved Trust. It isn't `pub`, since it has the ticks that point at
// the reader.
fn trust_of(db: State, truster_id: Str) -> Trust {
  stored = db.trust.get(truster_id) else return Trust {}

  // `State.invariants` proves that the row is theirs, but claims are about any State.
  stored.read(private_rows.read_as(truster_id)) else Trust {}
}

pub fn check_may_trust(db: State, user: User, id: Str) {
  if id == user.id { fail calls.invalid("Your own reviews already come first.") }
  _ = profile(db, network_of(db, user), id)
}

// ## Businesses

// The listings that every neighbor may see, each with its id.
pub fn businesses(db: State) -> List<(Text, Business)> {
  claim every id: Text { result.any(row => row.0 == id) == is_listed(db, id) }
  claim result.all_distinct(row => row.0)
  claim every (id, saved) in result { db.businesses.row(id) == saved }

  db.businesses.all().to_list().filter(((_, saved)) => saved.is_shown())
}

// A duplicate's id leads to the listing that was kept, so this returns the id to use.
pub fn business(db: State, asked_id: Str) -> (Text, Business) {
  id = kept_id_of(db, asked_id)
  if db.businesses.get(id) is some(saved) and saved.is_shown() { return (id, saved) }
  fail calls.not_found("That business isn't listed.")
}

pub fn details_of(db: State, id: Str) -> Details {
  proved require is_listed(db, id)

  db.businesses.get(id)?.details else panic("a listed business has a row")
}

fn kept_id_of(db: State, listing_id: Str) -> Text {
  db.businesses.get(listing_id)?.merged_into else Text(listing_id)
}

// A neighbor may only know of a removed business if they've reviewed it.
pub fn removed_businesses(db: State, user: User) -> List<(Text, Business)> {
  claim every id: Text {
    result.any(row => row.0 == id) == (is_removed(db, id) and has_reviewed(db, id, user.id))
  }

  db.businesses.all().to_list().filter(((id, saved)) => {
    saved.status is :removed
      and saved.merged_into is none
      and not own_reviews(db, user.id, id).is_empty()
  })
}

// The names of the duplicates that were merged into a business.
pub fn other_names(db: State, id: Str) -> List<Text> {
  duplicates = db.businesses.all_with_key(it => it.merged_into, id).values()
  duplicates.filter(it => it.status is not :removed).map(it => Text(it.details.name))
}

pub fn check_may_add_business(db: State, tx: Tx) {
  if tx.role >= Role.moderator.rank() { return }
  if db.unchecked_listings_from(tx.user_id) >= state.most_unchecked_listings {
    fail calls.invalid("Your other listings are waiting for a moderator. Add this one later.")
  }
}

// A moderator also sees the listings that were merged or removed.
pub fn listings(db: State, _staff: Staff) -> List<(Text, Business)> {
  db.businesses.all().to_list()
}

pub fn listing(db: State, _staff: Staff, id: Str) -> Business {
  db.businesses.get(id) else fail calls.not_found("There's no such listing.")
}

pub fn review_count(db: State, _staff: Staff, id: Str) -> Int { newest_reviews(db, id).size }

// ## Reviews

// The reviews of a business that this reader may see, by their authors' ids.
pub fn reviews_of(db: State, network: Network, business_id: Str) -> Map<Text, Review> {
  proved require network.matches(db)
  proved require is_listed(db, business_id)  // Only their authors see a removed business's reviews.

  claim are_reviews_for(db, network.reader, business_id, result)

  proof networks.circle_is_distance(db, network)
  var reviews = newest_reviews(db, business_id)
  reviews.retain((id, _) => db.profiles.get(id) is some(author) and may_see(network, id, author))
  reviews
}

// The user's reviews of a business and its duplicates, even if it's been removed. Each has its
// listing's id, and the first is the one that's shown.
pub fn own_reviews(db: State, user_id: Text, business_id: Text) -> List<(Text, Review)> {
  spec kept_id = business_of(db, business_id)
  claim result.is_empty() != has_reviewed(db, kept_id, user_id)
  claim every id: Text {
    result.any(own => own.0 == id)
      == (is_listing_of(db, kept_id, id) and db.reviews.row((id, user_id)) is not none)
  }

  claim every (id, review) in result {
    db.reviews.row((id, user_id)) == review and review.written_at <= result[0].1.written_at
  }

  with_duplicates(db, kept_id_of(db, business_id))
    .filter_map(id => db.reviews.get((id, user_id)).map(review => (id, review)))
    .sorted_by(((_, review)) => -review.written_at.micros())
}

// ## Corrections

// Only moderators may read these. They're by the ids of the business and the author.
pub fn corrections(db: State, _staff: Staff) -> Map<(Text, Text), Correction> {
  var found = Map<(Text, Text), Correction>()
  for (key, stored) in db.corrections.all().to_list() {
    found[key] =
      stored.read(private_rows.read_as(stored.owner)) else panic("it's read as its owner")
  }

  found
}

// ## Requests

// A disabled neighbor's requests are hidden even inside the reader's circles.
fn may_read(db: State, saved: Request) -> Bool { not account.is_disabled(db, saved.asker) }

pub fn request(db: State, id: Str) -> Request {
  if db.requests.get(id) is some(saved) and may_read(db, saved) { return saved }
  fail calls.not_found("That request isn't here.")
}

pub fn open_requests(db: State, now: Moment) -> List<(Text, Request)> {
  claim every id: Text {
    result.any(row => row.0 == id) == (is_readable(db, id) and is_open(db, id, now))
  }

  claim every (id, saved) in result { db.requests.row(id) == saved }

  db.requests
    .all_by(it => it.expires_at.index)
    .to_list()
    .filter(((_, saved)) => saved.is_open(now) and may_read(db, saved))
}

pub fn own_closed_requests(db: State, user: User, now: Moment) -> List<(Text, Request)> {
  claim every (id, saved) in result {
    db.requests.row(id) == saved and saved.asker == user.id and not is_open(db, id, now)
  }

  db.requests
    .all_with_key(it => it.asker, user.id)
    .to_list()
    .filter(((_, saved)) => not saved.is_open(now))
}

pub fn check_may_ask(db: State, tx: Tx) {
  if db.open_requests_from(tx.user_id, tx.now) >= most_open_requests {
    fail calls.invalid("You have {most_open_requests} open requests. Close one to ask again.")
  }
}

pub fn may_answer(saved: Request, user_id: Str) -> Bool { saved.asker != user_id }
pub fn may_close(saved: Request, user_id: Str) -> Bool { saved.asker == user_id }

pub fn may_delete(saved: Request, user_id: Str, role: Int) -> Bool {
  saved.asker == user_id or role >= Role.moderator.rank()
}

// ## Recommendations

// The author's current review of the business that a listing leads to, if both qualify.
fn supporting_review(db: State, author_id: Text, listing_id: Text) -> Review? {
  spec business_id = business_of(db, listing_id)
  claim if result is some(found) { supports(db, business_id, author_id, found) }
  claim if is_supported(db, business_id, author_id) { result is not none }

  saved = try db.businesses.get(kept_id_of(db, listing_id))
  if not saved.is_shown() or saved.status is :closed { return none }
  newest_first = own_reviews(db, author_id, listing_id)
  (_, review) = try newest_first.first()
  if review.opinion.stars >= fewest_stars_to_recommend { review } else { none }
}

pub fn qualifies(db: State, user_id: Text, listing_id: Text) -> Bool {
  supporting_review(db, user_id, listing_id) is not none
}

pub fn check_may_recommend(db: State, tx: Tx, request_id: Str, listing_id: Text) {
  saved = request(db, request_id)
  if not may_answer(saved, tx.user_id) { fail calls.invalid("You can't answer your own request.") }
  if not saved.is_open(tx.now) { fail calls.invalid("This request is closed.") }
  if not qualifies(db, tx.user_id, listing_id) {
    fail calls.invalid("You can only recommend an open business that you've given 4 or 5 stars.")
  }
}

// Its author is told of it even while it's hidden.
pub fn own_recommendation(db: State, user_id: Text, request_id: Text) -> Recommendation? {
  db.recommendations.get((request_id, user_id))
}
