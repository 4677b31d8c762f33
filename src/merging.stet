// Merging two listings of the same business. The duplicate just points at the one that's kept, and
// its reviews stay where they were written, so a mistaken merge can be undone.
import calls { Seen }
import server/backend { Staff }
import ./access
import ./listings { Listing }
import ./state { Business, State }

export mutation merge(staff: Staff, edit db: State, seen: Seen<Listing>, kept_id: Text) {
  id = seen.value.id
  (duplicate, kept) = (listings.as_seen(db, staff, seen), access.listing(db, staff, kept_id))
  if kept_id == id { fail calls.invalid("A listing can't be merged into itself.") }
  if not kept.is_shown() {
    fail calls.invalid("{kept.details.name} has been merged or removed. Choose another listing.")
  }

  if db.has_duplicates(id) {
    fail calls.invalid(
      "Other listings are merged into this one. Keep this one, or separate them first."
    )
  }

  db.businesses.put(id, Business { ..duplicate, merged_into: kept_id, is_checked: true })
}

export mutation separate(staff: Staff, edit db: State, seen: Seen<Listing>) {
  db.businesses.put(seen.value.id, Business {
    ..listings.as_seen(db, staff, seen),
    merged_into: none,
  })
}
