// The words that the rules use, defined on the saved rows. Only claims use these. They call none of
// the code that they judge, so that one slip can't change both.
import server/private_rows
import ./state { State }

// ## Trust

pub spec fn trusts(db: State, truster_id: Str, id: Str) -> Bool {
  db.trust.row(truster_id) is some(stored)
    and stored.read(private_rows.read_as(truster_id)) is some(trust)
    and trust.ids.has(id)
}

// The fewest ticks that lead from the reader to `id`. It's 3 if that takes more than two.
pub spec fn distance(db: State, reader: Str, id: Str) -> Int {
  if id == reader { return 0 }
  if trusts(db, reader, id) { return 1 }
  if any friend: Text { trusts(db, reader, friend) and trusts(db, friend, id) } { return 2 }
  3
}

pub spec fn is_name_of(db: State, id: Str, name: Str) -> Bool {
  name == (db.profiles.row(id)?.name else "")
}
