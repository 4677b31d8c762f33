// The names that connect a reader to someone else.
import extra/text_order
import ../share/circles { Circle }
import ./account
import ./networks { Network }
import ./state { State }

pub data Link { id: Text, name: Text }

// `through` has each friend who links the reader to this person. It's empty unless they're two
// steps away, since only the shortest chains are shown.
pub data Chain { key id: Text, name: Text, circle: Circle, through: List<Link> }

pub fn chain_to(db: State, network: Network, id: Str) -> Chain {
  claim result.id == id and result.circle == network.circle_of(id)

  circle = network.circle_of(id)
  var through = List<Link>()
  if circle is :trusted_by_friends {
    through = network.friends_who_trust(id)
      .map(friend => Link { id: friend, name: account.name_of(db, friend) })
    text_order.sort_by(edit through, link => link.name)
  }

  Chain { id, name: account.name_of(db, id), circle, through }
}
