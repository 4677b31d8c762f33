// Who may see and do what. Queries and mutations get their rows from these functions, and don't
// test the user themselves.
import calls
import server/backend { User }
import server/private_rows
import ./state { Business, Profile, State, Trust }

// ## Neighbors

// Everyone else who has joined. An invitation doesn't show until it's accepted.
pub fn neighbors(db: State, user: User) -> List<(Text, Profile)> {
  db.profiles.all().to_list().filter(((id, profile)) => id != user.id and not profile.is_invited)
}

// ## Trust

pub fn own_trust(db: State, user: User) -> Trust { trust_of(db, user.id) }

// This is the only way into a saved Trust. It isn't `pub`, so no query can ask for just anyone's.
fn trust_of(db: State, truster_id: Str) -> Trust {
  stored = db.trust.get(truster_id) else return Trust {}
  stored.read(private_rows.read_as(truster_id)) else Trust {}
}

pub fn check_may_trust(db: State, user: User, id: Str) {
  if id == user.id { fail calls.invalid("Your own reviews already come first.") }
  if not neighbors(db, user).any(((other_id, _)) => other_id == id) {
    fail calls.not_found("That neighbor isn't here.")
  }
}

// ## Businesses

// The listings that every neighbor may see, each with its id.
pub fn businesses(db: State) -> List<(Text, Business)> { db.businesses.all().to_list() }

pub fn business(db: State, id: Str) -> Business {
  db.businesses.get(id) else fail calls.not_found("That business isn't listed.")
}
