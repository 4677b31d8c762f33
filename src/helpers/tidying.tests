// Listing a business, and what a moderator does to it. Each `_now` is from a screen that's up to
// date.
import calls { Edit, Seen }
import server/scenarios { TestClient }
import ../../share/statuses { Status }
import ../../share/trades { Trade }
import ../businesses { Details }
import ../listings { Listing }
import ../merging

// Lists a business, and returns its id.
pub fn listed(neighbor: TestClient, name: Str, trade: Trade = :plumber, phone: Str = "") -> Text {
  neighbor.send(Server.businesses.add(Details { name, trade, phone }))
}

pub fn seen_now(moderator: TestClient, id: Str) -> Seen<Listing> {
  Seen.of(moderator.send(Server.listings.one(id)).listing)
}

pub fn set_status_now(moderator: TestClient, id: Str, status: Status) {
  moderator.send(Server.listings.set_status(seen_now(moderator, id), status))
}

pub fn rename(moderator: TestClient, id: Str, name: Str, trade: Trade = :plumber) {
  change = Edit.of(seen_now(moderator, id).value.details, Details { name, trade })
  _ = moderator.send(Server.listings.update(id, change))
}

pub fn merge_now(moderator: TestClient, id: Str, kept_id: Str) {
  moderator.send(Server.merging.merge(seen_now(moderator, id), kept_id))
}

pub fn separate_now(moderator: TestClient, id: Str) {
  moderator.send(Server.merging.separate(seen_now(moderator, id)))
}
