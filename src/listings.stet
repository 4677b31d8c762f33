// How moderators keep the list of businesses tidy. Nothing here deletes a listing or touches a
// review.
import calls { Edit, Seen }
import extra/text_order
import server/backend { Staff }
import ../share/statuses { Status }
import ./access
import ./account
import ./businesses { Details }
import ./naming
import ./state { Business, State }

// All that a moderator's decision rests on. It's refused if any of this has changed meanwhile.
pub data Listing { key id: Text, details: Details, status: Status, merged_into: Text? }

// A listing, and the rest of what a moderator is told about it.
pub data Overview { listing: Listing, added_by: Text, review_count: Int, is_checked: Bool }

pub fn Listing.new(id: Str, saved: Business) -> Listing {
  Listing { id, details: saved.details, status: saved.status, merged_into: saved.merged_into }
}

fn overview(db: State, staff: Staff, id: Str, saved: Business) -> Overview {
  Overview {
    listing: Listing(id, saved),
    added_by: account.name_of(db, saved.added_by),
    review_count: access.review_count(db, staff, id),
    is_checked: saved.is_checked,
  }
}

export query all(staff: Staff, db: State) -> List<Overview> {
  var overviews = access.listings(db, staff).map(((id, saved)) => overview(db, staff, id, saved))
  text_order.sort_by(edit overviews, it => it.listing.details.name)
  overviews
}

export query one(staff: Staff, db: State, id: Text) -> Overview {
  overview(db, staff, id, access.listing(db, staff, id))
}

// Whether this listing is now checked and has any details or status that are given, and nothing
// else has changed. So a correction can't undo a merge, or bring back what was removed.
spec fn only_sets(
  before: State,
  after: State,
  id: Text,
  details: Details?,
  status: Status?,
) -> Bool {
  identical(after, State { ..before, businesses: after.businesses })
    and after.businesses.differs_only_at(before.businesses, id)
    and before.businesses.row(id) is some(was)
    and after.businesses.row(id) == Business {
      ..was,
      details: details else was.details,
      status: status else was.status,
      is_checked: true,
    }
}

export mutation update(staff: Staff, edit db: State, id: Text, change: Edit<Details>) -> Details {
  claim if succeeds { only_sets(old db, db, id, details: result, status: none) }

  // A screen that's up to date can always keep the saved name and trade, whatever that name is.
  claim if (old db).businesses.row(id) is some(was)
      and change.over(was.details) returns asked
      and businesses.trimmed(asked).name == was.details.name
      and asked.trade == was.details.trade {
    succeeds and result.phone == asked.phone
  }

  saved = access.listing(db, staff, id)
  details = businesses.trimmed(change.over(saved.details))
  naming.check_corrected_listing(db, saved.merged_into else id, saved.details, details)
  db.businesses.put(id, Business { ..saved, details, is_checked: true })
  details
}

export mutation mark_checked(staff: Staff, edit db: State, seen: Seen<Listing>) {
  claim if succeeds {
    only_sets(old db, db, seen.value.id, details: none, status: none)
  }

  db.businesses.put(seen.value.id, Business { ..as_seen(db, staff, seen), is_checked: true })
}

export mutation set_status(staff: Staff, edit db: State, seen: Seen<Listing>, status: Status) {
  claim if succeeds {
    only_sets(old db, db, seen.value.id, details: none, status: status)
  }

  db.businesses.put(seen.value.id, Business {
    ..as_seen(db, staff, seen),
    status,
    is_checked: true,
  })
}

// Returns the saved listing, and fails if it's no longer what the moderator saw.
pub fn as_seen(db: State, staff: Staff, seen: Seen<Listing>) -> Business {
  saved = access.listing(db, staff, seen.value.id)
  seen.check_unchanged(Listing(seen.value.id, saved))
  saved
}
