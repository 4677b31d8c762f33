import ./state { Opinion }

type Person = Int where 0 <= it < 7

// Person 0 is the reader.
fn network_of(ticks: [(Person, Person)]) -> Network {
  var network = Network { reader: "0" }
  for (truster, friend) in ticks {
    if truster != 0 { continue }
    network.friends["{friend}"] = Set.of(ticks.filter(it => it.0 == friend).map(it => "{it.1}"))
  }

  network
}

fn reviews_of(stars: [(Person, Stars)]) -> Map<Text, Review> {
  Map.of(
    stars,
    it => (
      "{it.0}",
      Review { opinion: Opinion { stars: it.1, job: "A leak" }, written_at: Moment.epoch() },
    ),
  )
}

// Finds each person's distance from the reader by following every tick, with no limit on the steps.
fn distances(ticks: [(Person, Person)]) -> List<Int> {
  var found = List.filled(7, 99)
  found[0] = 0
  for _ in 0..7 {
    for (truster, trusted) in ticks { found[trusted] = min(found[trusted], found[truster] + 1) }
  }

  found
}

test "a rating matches a plain search of the whole neighborhood" (
  ticks: List<(Person, Person)>,
  stars: List<(Person, Stars)>,
) {
  (distance, latest) = (distances(ticks), Map.of(stars, it => it))
  nearest = latest.keys().map(person => distance[person]).min() else 99
  rating = rate(network_of(ticks), reviews_of(stars))
  if nearest > 2 {
    expect rating is none
    return
  }

  counted = latest.filter((person, _) => distance[person] == nearest).values()
  expect rating is some(found)
    and found.circle.distance == nearest
    and found.votes.size == counted.size
    and F64(found.tenths) == (F64(10 * counted.sum(it => it)) / F64(counted.size)).round()
}

fn average_of(stars: [Stars]) -> Int {
  average_tenths(stars.map(it => Vote { reviewer: "", stars: it }))
}

expect average_of([5, 4, 4]) == 43
expect average_of([5, 5, 4]) == 47
expect average_of([5, 4, 4, 4]) == 43
expect rate(network_of([]), reviews_of([])) is none
