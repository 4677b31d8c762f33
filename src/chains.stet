// The names that connect a reader to someone else.
import extra/text_order
import ../share/circles { Circle }
import ./account
import ./networks { Network }
import ./state { State }
import ./terms { distance, is_disabled, is_name_of, trusts }

pub data Link { id: Text, name: Text, is_disabled: Bool }

spec fn Link.is_real(self, db: State) -> Bool {
  is_name_of(db, @id, @name) and @is_disabled == is_disabled(db, @id)
}

fn Link.new(db: State, id: Str) -> Link {
  claim result.id == id and result.is_real(db)

  Link { id, name: account.name_of(db, id), is_disabled: account.is_disabled(db, id) }
}

fn sort_by_name(edit links: List<Link>) {
  claim is_permutation(links, old links)

  text_order.sort_by(edit links, link => link.name)
}

// `through` has each friend who links the reader to this person. It's empty unless they're two
// steps away, since only the shortest chains are shown.
pub data Chain { key id: Text, name: Text, is_disabled: Bool, circle: Circle, through: List<Link> }

// Whether it's the shortest way from the reader, with the right names and marks. Each person in it
// trusts the next, and every friend who links the two is there, once.
pub spec fn Chain.is_real(self, db: State, reader: Str) -> Bool {
  @circle.distance == distance(db, reader, @id)
    and is_name_of(db, @id, @name)
    and @is_disabled == is_disabled(db, @id)
    and every link in @through { link.is_real(db) }
    and @through.all_distinct(link => link.id)
    and every friend: Text {
      @through.any(link => link.id == friend)
        == (@circle is :trusted_by_friends
          and trusts(db, reader, friend)
          and trusts(db, friend, @id))
    }
}

pub fn chain_to(db: State, network: Network, id: Str) -> Chain {
  proved require network.matches(db)

  claim result.id == id and result.circle == network.circle_of(id)
  claim result.is_real(db, network.reader)

  circle = network.circle_of(id)
  var through = List<Link>()
  if circle is :trusted_by_friends {
    through = network.friends_who_trust(id).map(friend => Link(db, friend))
    prove every link in through { link.is_real(db) }
    prove through.all_distinct(link => link.id)
    prove every friend: Text {
      through.any(link => link.id == friend)
        == (trusts(db, network.reader, friend) and trusts(db, friend, id))
    }

    sort_by_name(edit through)
  }

  Chain {
    id,
    name: account.name_of(db, id),
    is_disabled: account.is_disabled(db, id),
    circle,
    through,
  }
}
