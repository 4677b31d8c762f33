// The other neighbors, and whom the reader trusts.
import calls
import extra/text_order
import server/backend { Tx, User }
import server/private_rows { Private }
import ./access
import ./account
import ./chains { Chain, chain_to }
import ./state { State }

pub data Neighbor { chain: Chain }

export query list(user: User, db: State) -> List<Neighbor> {
  network = access.network(db, user)
  var neighbors =
    access.neighbors(db, user).map(((id, _)) => Neighbor { chain: chain_to(db, network, id) })
  text_order.sort_by(edit neighbors, neighbor => neighbor.chain.name)
  neighbors
}

// This takes one tick's new value, so a screen that's out of date can't undo any other tick.
export mutation set_trust(
  user: User,
  edit db: State,
  edit tx: Tx,
  neighbor_id: Text,
  is_trusted: Bool,
) {
  var trust = access.own_trust(db, user)
  if is_trusted {
    access.check_may_trust(db, user, neighbor_id)
    trust.ids.add(neighbor_id)
  } else {
    trust.ids.swap_remove(neighbor_id)
  }

  db.trust.put(tx.user_id, Private(tx.user_id, trust))
}
