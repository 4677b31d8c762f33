// A small neighborhood, for tests and screenshots. Ann trusts Ben, Carla and Dev. Through them she
// reaches Ellen, Femi and Grace. Hugo is three steps from her.
import server/scenarios { TestClient, wait }
import ../share/trades { Trade }
import ./businesses { Details }
import ./reviews { Opinion }
import ./helpers/accounts { joined }
import ./helpers/ticking { trust }

// Both are by name.
pub data ElmStreet { people: Map<Text, TestClient> = Map(), business_ids: Map<Text, Text> = Map() }

const ticks: [(Str, Str)] = [
  ("Ann", "Ben Carla Dev"), ("Ben", "Ann Carla Ellen Femi"), ("Carla", "Femi"), ("Dev", "Grace"),
  ("Ellen", "Hugo"), ("Femi", ""), ("Grace", "Dev"), ("Hugo", "Ann"),
]

const listings: [(Str, Trade, Str, Str)] = [
  ("Drip Stop", :plumber, "555-0101", "Leaks, drains and water heaters"),
  ("Ortiz & Sons", :plumber, "555-0102", "Family firm, with emergency calls at any hour"),
  ("Rapid Rooter", :plumber, "555-0103", "Drains and sewer lines"),
  ("Bright Spark", :electrician, "555-0104", "Rewiring and car chargers"),
  ("Fresh Coat", :painter, "555-0105", "Indoors and out"),
  ("Top Notch Roofing", :roofer, "555-0106", "Shingles, slate and gutters"),
  ("Green Thumb", :gardener, "", ""),
  ("Able Locks", :locksmith, "555-0108", ""),
]

const opinions: [(Str, Str, Int, Str, Str)] = [
  ("Ann", "Fresh Coat", 3, "Painted the hallway", "A neat finish, but a week late."),
  ("Ben", "Fresh Coat", 5, "Painted the porch", ""),
  ("Ben", "Ortiz & Sons", 5, "Burst pipe", "Came at midnight, and charged the daytime rate."),
  ("Carla", "Ortiz & Sons", 5, "New water heater", "The bill matched the quote to the dollar."),
  ("Dev", "Ortiz & Sons", 4, "Moved the kitchen sink", "Good work. Book well ahead."),
  ("Femi", "Ortiz & Sons", 2, "Dripping faucet", "It took them two visits."),
  ("Hugo", "Ortiz & Sons", 1, "Asked for a quote", "Never called back."),
  ("Carla", "Rapid Rooter", 1, "Blocked drain", "Tried to sell us a whole new sewer line."),
  ("Hugo", "Rapid Rooter", 5, "Blocked drain", "The best in town!"),
  ("Dev", "Bright Spark", 4, "New breaker panel", "Labeled every circuit."),
  ("Ellen", "Drip Stop", 4, "Running toilet", ""),
  ("Femi", "Drip Stop", 5, "Leak under the tub", "Found it in ten minutes."),
  ("Grace", "Top Notch Roofing", 5, "Storm damage", "Dealt with the insurer for us."),
  ("Hugo", "Green Thumb", 5, "Pruned the apple tree", ""),
]

pub fn elm_street() -> ElmStreet {
  var street = ElmStreet {}
  for (name, _) in ticks { street.people[name] = joined(name) }
  for (name, friends) in ticks {
    for friend in friends.words() { trust(street.people[name], friend) }
  }

  for (name, trade, phone, about) in listings {
    adding = Server.businesses.add(Details { name, trade, phone, about })
    street.business_ids[name] = street.people["Ben"].send(adding)
  }

  for (author, business, stars, job, comment) in opinions {
    writing = Server.reviews.write(street.business_ids[business], Opinion { stars, job, comment })
    street.people[author].send(writing)
    wait(1m)
  }

  street
}
