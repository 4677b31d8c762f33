// The other neighbors, and whom the reader trusts.
import calls
import extra/text_order
import server/backend { Tx, User }
import server/private_rows { Private }
import ./access
import ./account
import ./chains { Chain, chain_to }
import ./networks { Network }
import ./state { Profile, State }
import ./terms { is_shown_to, shown_tick_count, trusts }

// `trusted_count` is how many people their page lists for this reader.
pub data Neighbor { chain: Chain, street: Text, review_count: Int, trusted_count: Int }

pub fn Neighbor.new(
  db: State,
  network: Network,
  id: Str,
  profile: Profile,
  review_count: Int,
) -> Neighbor {
  proved require network.matches(db)

  Neighbor {
    chain: chain_to(db, network, id),
    street: profile.street,
    review_count,
    trusted_count: access.trusted_by(db, network, id).size,
  }
}

export query list(user: User, db: State) -> List<Neighbor> {
  claim succeeds and every neighbor in result { neighbor.chain.is_real(db, user.id) }
  claim succeeds and every neighbor in result {
    neighbor.trusted_count == shown_tick_count(db, user.id, neighbor.chain.id)
  }

  network = access.network_of(db, user)
  counts = review_counts(db, network)
  var neighbors = access.neighbors(db, network)
    .map(((id, profile)) => Neighbor(db, network, id, profile, counts.get(id) else 0))
  text_order.sort_by(edit neighbors, neighbor => neighbor.chain.name)
  neighbors
}

// How many of the listed businesses each person has reviewed, by their id.
fn review_counts(db: State, network: Network) -> Map<Text, Int> {
  proved require network.matches(db)

  var counts = Map<Text, Int>()
  for (business_id, _) in access.businesses(db) {
    for author_id, _ in access.reviews_of(db, network, business_id) {
      counts.get_or_insert(author_id, 0) += 1
    }
  }

  counts
}

// This takes one tick's new value, so a screen that's out of date can't undo any other tick.
export mutation set_trust(
  user: User,
  edit db: State,
  edit tx: Tx,
  neighbor_id: Text,
  is_trusted: Bool,
) {
  claim succeeds
    == (not is_trusted or (neighbor_id != user.id and is_shown_to(old db, user.id, neighbor_id)))
  claim identical(db, State { ..old db, trust: db.trust })
  claim every truster: Text {
    every id: Text {
      is_the_tick = succeeds and truster == tx.user_id and id == neighbor_id
      trusts(db, truster, id) == if is_the_tick { is_trusted } else { trusts(old db, truster, id) }
    }
  }

  var trust = access.own_trust(db, tx)
  if is_trusted {
    access.check_may_trust(db, user, neighbor_id)
    trust.ids.add(neighbor_id)
  } else {
    trust.ids.swap_remove(neighbor_id)
  }

  db.trust.put(tx.user_id, Private(tx.user_id, trust))
}
