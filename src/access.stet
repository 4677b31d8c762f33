// Who may see and do what. Queries and mutations get their rows from these functions, and don't
// test the user themselves.
import calls
import ./state { Business, State }

// ## Businesses

// The listings that every neighbor may see, each with its id.
pub fn businesses(db: State) -> List<(Text, Business)> { db.businesses.all().to_list() }

pub fn business(db: State, id: Str) -> Business {
  db.businesses.get(id) else fail calls.not_found("That business isn't listed.")
}
