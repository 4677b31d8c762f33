import server/backend
import server/private_rows { Private }
import ./businesses
import ./directory
import ./state { Business, Details, Profile, Trust }
import ./helpers/reviewing { opinion }

// The order of their names isn't that of their ids, their bytes or the ticks.
const friends: [Str] = ["Zoe", "al", "Émile", "Fay", "Bo", "cy"]
const reviewers: [Str] = ["Yan", "di", "Ève", "Gus", "Abe"]

// There's one for each reviewer. A friend whose bit is set in `trusters` has ticked them.
data Drawn { trusters: u8, stars: state.Stars }

fn neighborhood(drawn: [Drawn]) -> State {
  var db = State {}
  for i, name in friends {
    db.profiles.insert("f{i}", Profile { name, is_disabled: i % 2 == 0 })
  }

  for i, name in reviewers { db.profiles.insert("r{i}", Profile { name }) }
  friend_ids = List.filled_by(friends.size, i => Text("f{i}"))
  db.trust.insert("ann", Private("ann", Trust { ids: Set.of(friend_ids) }))
  for bit, id in friend_ids {
    var trust = Trust {}
    for i, it in drawn {
      if (it.trusters >> bit) & 1 == 1 { trust.ids.add("r{i}") }
    }

    db.trust.insert(id, Private(id, trust))
  }

  db
}

fn add_reviewed(edit db: State, name: Str, drawn: [Drawn]) {
  db.businesses.insert(name, Business {
    details: Details { name, trade: :plumber },
    added_by: "ann",
  })

  for i, it in drawn {
    review = Review { opinion: opinion(it.stars), written_at: Moment.epoch() }
    db.reviews.insert((name, "r{i}"), review)
  }
}

test "a card has the start of what the business's page has, and counts the rest" (
  drawn: [Drawn; 5],
) {
  var db = neighborhood(drawn)
  add_reviewed(edit db, "Able", drawn)
  ann = backend.fake_user("ann")
  (on_card, on_page) =
    (directory.list(ann, db)[0].verdict, businesses.page(ann, db, "Able").verdict)
  expect on_card?.tenths == on_page?.tenths
  (some(card), some(page)) = (on_card, on_page) else return
  expect card.reviewer_count == page.voices.size and card.voices.size == min(3, page.voices.size)
  for i, voice in card.voices {
    whole = page.voices[i].chain
    expect voice.chain.id == whole.id and voice.stars == page.voices[i].stars
    expect voice.chain.through == whole.through[..min(3, whole.through.size)]
    expect voice.chain.through.size + voice.more_links == whole.through.size
  }
}

test "a card names the first three by name, and those whom it leaves out still decide its place" {
  drawn = List.filled(5, Drawn { trusters: 0xff, stars: 4 })
  var db = neighborhood(drawn)
  add_reviewed(edit db, "Able", drawn[..4])
  add_reviewed(edit db, "Best", drawn)
  entries = directory.list(backend.fake_user("ann"), db)
  expect entries.map(it => it.id) == ["Best", "Able"]
  voices = entries[0].verdict?.voices else never
  expect voices.map(it => it.chain.name) == ["Abe", "di", "Ève"]
  expect voices[0].chain.through.map(it => it.name) == ["al", "Bo", "cy"]
}
