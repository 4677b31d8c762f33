// Works out how close someone is to a reader. In the code, a reader's "friends" are the neighbors
// whom they trust.
import ../share/circles { Circle }
import ./state { State }
import ./terms { distance, trusts }

// All the trust that matters to one reader. `friends` has the ids that each friend trusts in turn.
pub data Network { reader: Text, friends: Map<Text, Set<Text>> = Map() }

// Whether it has just the ticks that are saved, apart from those that point at the reader.
pub spec fn Network.matches(self, db: State) -> Bool {
  every id: Text { @friends.has(id) == trusts(db, @reader, id) }
    and every friend, theirs in @friends {
      every id: Text { theirs.has(id) == (id != @reader and trusts(db, friend, id)) }
    }
}

pub fn Network.circle_of(self, person: Str) -> Circle {
  if person == @reader { return :you }
  if @friends.has(person) { return :trusted }
  if @friends.any((_, trusted) => trusted.has(person)) { return :trusted_by_friends }
  :outside
}

pub proof fn circle_is_distance(db: State, network: Network) {
  require network.matches(db)

  claim every id: Text {
    network.circle_of(id).distance == distance(db, network.reader, id)
  }
}

pub fn Network.friends_who_trust(self, person: Str) -> List<Text> {
  claim every id: Text {
    result.has(id) == (@friends.get(id) is some(theirs) and theirs.has(person))
  }

  claim result.all_distinct(id => id)

  @friends.keys().filter(id => @friends.get(id) is some(trusted) and trusted.has(person))
}
