// Places people on two rings around the reader, who is at (0, 0).
import unicode
import ../../share/names
import ../../src/chains { Chain }

pub const inner_radius = 82.0
pub const outer_radius = 156.0
const padding = 7.0  // on each side of a label
const full_turn = 6.283185307179586

pub data Spot { chain: Chain, label: Text, width: F64, x: F64, y: F64 }

// Each friend gets a wedge that's wide enough for the people who are reached through them. Someone
// with several links goes behind the first.
pub fn arrange(chains: [Chain]) -> List<Spot> {
  friends = chains.filter(chain => chain.circle is :trusted)
  slot_count = friends.sum(friend => max(1, behind(friend, chains).size))
  var spots = List<Spot>(), first_slot = 0.0
  for friend in friends {
    reached = behind(friend, chains)
    width = F64(max(1, reached.size))
    spots.push(on_ring(friend, inner_radius, (first_slot + width / 2.0) / F64(slot_count)))
    for i, chain in reached {
      spots.push(on_ring(chain, outer_radius, (first_slot + F64(i) + 0.5) / F64(slot_count)))
    }

    first_slot += width
  }

  spots
}

fn behind(friend: Chain, chains: [Chain]) -> List<Chain> {
  chains.filter(chain => chain.through.first()?.id == friend.id)
}

// `turns` is measured clockwise from the top.
fn on_ring(chain: Chain, radius: F64, turns: F64) -> Spot {
  text = label(chain.name)
  Spot {
    chain,
    label: text,
    width: 2.0 * padding + 6.5 * F64(unicode.display_width(text)),
    x: radius * (turns * full_turn).sin(),
    y: -radius * (turns * full_turn).cos(),
  }
}

// A name's first word, and the initial of its second.
fn label(name: Str) -> Text {
  words = names.words(name)
  first = unicode.truncate(words.first() else "", 7)  // A saved name may be invisible.
  second = words.get(1) else return first
  "{first} {unicode.first_graphemes(names.visible(second), 1)}"
}

// Whether any two people are too close together for their names to fit.
pub fn is_crowded(spots: [Spot]) -> Bool {
  spots.any(a => spots.any(b => a.chain.id != b.chain.id and are_too_close(a, b)))
}

// One marker may cover another's padding, but not its initial.
fn are_too_close(a: Spot, b: Spot) -> Bool {
  (a.x - b.x).abs() < max(40.0, (a.width + b.width) / 2.0 - padding) and (a.y - b.y).abs() < 22.0
}
