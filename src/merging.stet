// Merging two listings of the same business. The duplicate just points at the one that's kept, and
// its reviews stay where they were written, so a mistaken merge can be undone.
import calls { Seen }
import server/backend { Staff }
import ./access
import ./listings { Listing }
import ./state { Business, State }
import ./terms { has_reviewed, is_listed }

export mutation merge(staff: Staff, edit db: State, seen: Seen<Listing>, kept_id: Text) {
  // The listing that's kept is in the directory, and has the reviewers of both.
  claim if succeeds {
    is_listed(db, kept_id) and not is_listed(db, seen.value.id) and every author: Text {
      has_reviewed(db, kept_id, author)
        == (has_reviewed(old db, kept_id, author) or has_reviewed(old db, seen.value.id, author))
    }
  }

  claim if succeeds { only_points(old db, db, seen.value.id, kept_id) }

  id = seen.value.id
  (duplicate, kept) = (listings.as_seen(db, staff, seen), access.listing(db, staff, kept_id))
  if kept_id == id { fail calls.invalid("A listing can't be merged into itself.") }
  if not kept.is_shown() {
    fail calls.invalid("{kept.details.name} has been merged or removed. Choose another listing.")
  }

  if db.has_duplicates(id) {
    fail calls.invalid(
      "Other listings are merged into this one. Keep this one, or separate them first."
    )
  }

  db.businesses.put(id, Business { ..duplicate, merged_into: kept_id, is_checked: true })
}

export mutation separate(staff: Staff, edit db: State, seen: Seen<Listing>) {
  claim if succeeds { only_points(old db, db, seen.value.id, none) }

  db.businesses.put(seen.value.id, Business {
    ..listings.as_seen(db, staff, seen),
    merged_into: none,
  })
}

// Whether this listing now points at `kept_id`, and neighbors can see no other change to a listing.
spec fn only_points(before: State, after: State, id: Text, kept_id: Text?) -> Bool {
  after.businesses.differs_only_at(before.businesses, id)
    and before.businesses.row(id) is some(was)
    and after.businesses.row(id) is some(now)
    and now == Business { ..was, merged_into: kept_id, is_checked: now.is_checked }
}
