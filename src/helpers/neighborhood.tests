// A small neighborhood, for tests and screenshots. Ann trusts Ben, Carla and Dev. Through them she
// reaches Ellen, Femi and Grace. Hugo is three steps from her.
import calls { Edit }
import test_tabs { BrowserTab }
import server/scenarios { TestClient, wait }
import ../../share/trades { Trade }
import ../businesses { Details }
import ../listings
import ../reviews { Opinion }
import ./accounts { invited, joined }
import ./requesting { asked, recommend_as }
import ./reviewing { own_seen_now }
import ./ticking { trust }
import ./tidying { seen_now }

// Each map is by name. For a request, that's its asker's.
pub data ElmStreet {
  people: Map<Text, TestClient> = Map(),
  business_ids: Map<Text, Text> = Map(),
  request_ids: Map<Text, Text> = Map(),
}

const ticks: [(Str, Str)] = [
  ("Ann", "Ben Carla Dev"), ("Ben", "Ann Carla Ellen Femi"), ("Carla", "Femi"), ("Dev", "Grace"),
  ("Ellen", "Hugo"), ("Femi", ""), ("Grace", "Dev"), ("Hugo", "Ann"),
]

const firms: [(Str, Trade, Str, Str)] = [
  ("Drip Stop", :plumber, "555-0101", "Leaks, drains and water heaters"),
  ("Ortiz & Sons", :plumber, "555-0102", "Family firm, with emergency calls at any hour"),
  ("Rapid Rooter", :plumber, "555-0103", "Drains and sewer lines"),
  ("Bright Spark", :electrician, "555-0104", "Rewiring and car chargers"),
  ("Fresh Coat", :painter, "555-0105", "Indoors and out"),
  ("Top Notch Roofing", :roofer, "555-0106", "Shingles, slate and gutters"),
  ("Green Thumb", :gardener, "", ""),
  ("Able Locks", :locksmith, "555-0108", ""),
]

const opinions: [(Str, Str, Int, Str, Str)] = [
  ("Ann", "Fresh Coat", 3, "Painted the hallway", "A neat finish, but a week late."),
  ("Ben", "Fresh Coat", 5, "Painted the porch", ""),
  ("Ben", "Ortiz & Sons", 5, "Burst pipe", "Came at midnight, and charged the daytime rate."),
  ("Carla", "Ortiz & Sons", 5, "New water heater", "The bill matched the quote to the dollar."),
  ("Dev", "Ortiz & Sons", 4, "Moved the kitchen sink", "Good work. Book well ahead."),
  ("Femi", "Ortiz & Sons", 2, "Dripping faucet", "It took them two visits."),
  ("Hugo", "Ortiz & Sons", 1, "Asked for a quote", "Never called back."),
  ("Carla", "Rapid Rooter", 1, "Blocked drain", "Tried to sell us a whole new sewer line."),
  ("Hugo", "Rapid Rooter", 5, "Blocked drain", "The best in town!"),
  ("Dev", "Bright Spark", 4, "New breaker panel", "Labeled every circuit."),
  ("Ellen", "Drip Stop", 4, "Running toilet", ""),
  ("Femi", "Drip Stop", 5, "Leak under the tub", "Found it in ten minutes."),
  ("Grace", "Top Notch Roofing", 5, "Storm damage", "Dealt with the insurer for us."),
  ("Hugo", "Green Thumb", 5, "Pruned the apple tree", ""),
]

pub fn elm_street() -> ElmStreet {
  var street = ElmStreet {}
  for (name, _) in ticks { street.people[name] = joined(name) }
  for (name, friends) in ticks {
    for friend in friends.words() { trust(street.people[name], friend) }
  }

  for (name, trade, phone, about) in firms {
    adding = Server.businesses.add(Details { name, trade, phone, about })
    street.business_ids[name] = street.people["Ben"].send(adding)
  }

  for (author, business, stars, job, comment) in opinions {
    writing = Server.reviews.write(street.business_ids[business], Opinion { stars, job, comment })
    street.people[author].send(writing)
    wait(1m)
  }

  street
}

// Elm Street with a moderator, Mo, who has ticked nobody and passed every listing.
pub fn moderated() -> ElmStreet {
  var street = elm_street()
  mo = invited("Mo", :moderator)
  for _, id in street.business_ids { mo.send(Server.listings.mark_checked(seen_now(mo, id))) }
  street.people["Mo"] = mo
  street
}

pub fn ElmStreet.change_stars(self, name: Str, business: Str, stars: Int) {
  was = copy own_seen_now(@people[name], @business_ids[business]).value[0]
  change = Edit.of(was.opinion, Opinion { ..was.opinion, stars })
  _ = @people[name].send(Server.reviews.update(was.listing_id, change))
}

// ## Requests

// Five neighbors ask in turn. Returns their requests' ids, by their names.
pub fn ask_around(street: ElmStreet) -> Map<Text, Text> {
  Map.of(
    ["Ann", "Hugo", "Grace", "Dev", "Ben"],
    name => (Text(name), asked(street.people[name], "A job for {name}")),
  )
}

// Elm Street with a moderator, Mo, once four neighbors have answered Ann's request for a plumber.
pub fn answered() -> ElmStreet {
  var street = elm_street()
  street.people["Mo"] = invited("Mo", :moderator)
  street.request_ids = ask_around(street)
  street.recommend("Dev", "Ortiz & Sons")
  for name in ["Ellen", "Femi"] { street.recommend(name, "Drip Stop") }
  street.recommend("Hugo", "Rapid Rooter")
  street
}

// Answers Ann's request.
pub fn ElmStreet.recommend(self, name: Str, business: Str) {
  recommend_as(@people[name], @request_ids["Ann"], @business_ids[business])
}

// Opens Ann's request.
pub fn ElmStreet.open_as(self, name: Str) -> BrowserTab {
  @people[name].open_tab("/requests/{@request_ids["Ann"]}")
}
