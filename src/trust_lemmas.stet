// What's proved of the ticks that access.stet gives out. Nothing here runs, and it isn't a part of
// that module, so it has no other way into a saved Trust.
import server/backend { User }
import ./access { network_of }
import ./state { State }
import ./terms { is_tick_shown, trusts }

// No link to someone else is made up, and none is left out.
pub proof fn links_are_real(db: State, user: User, friend: Text, id: Text) {
  claim network_of(db, user).friends_who_trust(id).has(friend)
    == (id != user.id and trusts(db, user.id, friend) and trusts(db, friend, id))
}

// If two neighborhoods differ only in who trusts the reader, the reader's network is the same.
pub proof fn being_trusted_changes_no_network(one: State, other: State, reader: User) {
  require every truster: Text {
    every id: Text {
      is_secret = id == reader.id and truster != reader.id
      is_secret or trusts(one, truster, id) == trusts(other, truster, id)
    }
  }

  claim network_of(one, reader) == network_of(other, reader)
}

// So are the people whom each page lists for them.
pub proof fn being_trusted_changes_no_list(one: State, other: State, reader: Text) {
  require every id: Text { one.profiles.row(id) == other.profiles.row(id) }
  require every truster: Text {
    every id: Text {
      is_secret = id == reader and truster != reader
      is_secret or trusts(one, truster, id) == trusts(other, truster, id)
    }
  }

  claim every truster: Text {
    every id: Text {
      is_tick_shown(one, reader, truster, id) == is_tick_shown(other, reader, truster, id)
    }
  }
}
