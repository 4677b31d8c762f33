// Places people on two rings around the reader, who is at (0, 0).
import unicode
import ../../src/chains { Chain }

pub const inner_radius = 82.0
pub const outer_radius = 156.0
const full_turn = 6.283185307179586

pub data Spot { chain: Chain, x: F64, y: F64 }

// Each friend gets a wedge that's wide enough for the people who are reached through them. Someone
// with several links goes behind the first.
pub fn arrange(chains: [Chain]) -> List<Spot> {
  friends = chains.filter(chain => chain.circle is :trusted)
  slot_count = friends.sum(friend => max(1, behind(friend, chains).size))
  var spots = List<Spot>(), first_slot = 0.0
  for friend in friends {
    reached = behind(friend, chains)
    width = F64(max(1, reached.size))
    spots.push(on_ring(friend, inner_radius, (first_slot + width / 2.0) / F64(slot_count)))
    for i, chain in reached {
      spots.push(on_ring(chain, outer_radius, (first_slot + F64(i) + 0.5) / F64(slot_count)))
    }

    first_slot += width
  }

  spots
}

fn behind(friend: Chain, chains: [Chain]) -> List<Chain> {
  chains.filter(chain => chain.through.first()?.id == friend.id)
}

// `turns` is measured clockwise from the top.
fn on_ring(chain: Chain, radius: F64, turns: F64) -> Spot {
  Spot { chain, x: radius * (turns * full_turn).sin(), y: -radius * (turns * full_turn).cos() }
}

pub fn label(name: Str) -> Text { unicode.truncate(name.trim().cut(' ').0, 7) }

// Whether any two people are too close together for their names to fit.
pub fn is_crowded(spots: [Spot]) -> Bool {
  spots.any(
    a => spots.any(
      b => a.chain.id != b.chain.id and (a.x - b.x).abs() < 40.0 and (a.y - b.y).abs() < 22.0
    )
  )
}
