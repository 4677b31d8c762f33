import test_tabs { css }
import server/saved_state
import server/scenarios { wait }
import ./main { play }
import ./state { Business, Details, Profile }
import ./helpers/accounts { joined, signed_in }
import ./helpers/reviewing { opinion, own_seen_now, review, stars_shown }
import ./helpers/ticking { trust }
import ./helpers/tidying { listed }

test "a neighbor writes, updates and deletes a review" with scenarios, test_tabs {
  play(() => {
    ann = joined("Ann")
    id = listed(ann, "Drip Stop")
    tab = ann.open_tab("/businesses/{id}")
    tab.click("Write a review")
    tab.type("What was the job?", "Fixed a leak")
    tab.click("Post review")
    expect stars_shown(ann, id).is_empty() and tab.value("What was the job?") == "Fixed a leak"
    tab.click("4 stars")
    tab.click("Post review")
    expect tab.count(css(".review .star.lit")) == 4 and tab.is_visible("Mar 1, 2027")

    tab.hide()
    wait(24h)
    tab.show()
    tab.click("Update review")
    tab.click("2 stars")
    tab.type("What should neighbors know? (optional)", "It leaks again.")
    tab.click("Save review")
    expect tab.count(css(".review .star.lit")) == 2 and tab.is_visible("It leaks again.")
    expect tab.is_visible("Mar 2, 2027")

    tab.click("Delete review")
    tab.click("Delete it")
    expect tab.is_visible("Write a review") and stars_shown(ann, id).is_empty()
  })
}

test "reviews are in order of closeness to the reader, and then newest first"
    with scenarios, test_tabs {
  play(() => {
    neighbors = ["Ann", "Bo", "Cy", "Di", "Ed"].map(name => joined(name))
    id = listed(neighbors[0], "Drip Stop")
    for name in ["Bo", "Ed"] { trust(neighbors[0], name) }
    trust(neighbors[1], "Di")
    for neighbor in neighbors {
      review(neighbor, id, 3)
      wait(1m)
    }

    chain = css(".review .chain")
    expect neighbors[0].open_tab("/businesses/{id}").texts(chain)
      == ["You", "You → Ed", "You → Bo", "You → Bo → Di", "Cy"]
    expect neighbors[1].open_tab("/businesses/{id}").texts(chain)
      == ["You", "You → Di", "Ed", "Cy", "Ann"]
  })
}

test "a screen that's out of date can't replace or delete a review" with scenarios {
  play(() => {
    ann = joined("Ann")
    id = listed(ann, "Drip Stop")
    review(ann, id, 5)
    seen = own_seen_now(ann, id)
    _ = ann.send(Server.reviews.update(id, Edit.of(opinion(5), opinion(4))))
    expect review(ann, id, 1) fails e and e.message.contains("You've already reviewed")
    expect ann.send(Server.reviews.update(id, Edit.of(opinion(5), opinion(1)))) fails e
      and e.code == "changed_elsewhere"
    expect ann.send(Server.reviews.delete(id, seen)) fails e and e.code == "changed_elsewhere"
    expect review(ann, "nope", 1) fails e and e.kind is :not_found
    expect stars_shown(ann, id) == [4]
  })
}

test "not even an admin can change or delete someone else's review" with scenarios {
  play(() => {
    (ann, admin) = (joined("Ann"), signed_in("admin"))
    id = listed(ann, "Drip Stop")
    review(ann, id, 5)
    expect admin.send(Server.reviews.update(id, Edit.of(opinion(5), opinion(1)))) fails e
      and e.kind is :not_found
    expect admin.send(Server.reviews.delete(id, own_seen_now(ann, id))) fails e
      and e.kind is :not_found
    expect stars_shown(ann, id) == [5]
  })
}

test "a review is saved once, even if the server crashes or its disk fails" with scenarios {
  play(() => {
    ann = joined("Ann")
    id = listed(ann, "Drip Stop")
    same_call = ann.with_header("idempotency-key", "first-review")
    _ = simulate(() => same_call.post_call(Server.reviews.write(id, opinion(5))))
    review(same_call, id, 5)
    expect stars_shown(ann, id) == [5]
  })
}

// The claims allow either one to be the newest.
test "of two reviews from the same instant, the one that's shown is the one that's updated" {
  var db = State {}, tx = saved_state.fake_tx("ann", Moment.epoch())
  (kept, duplicate) = each(("a", "b"), ("b", "a"))
  listing = Business { details: Details { name: "Drip Stop", trade: :plumber }, added_by: "ann" }
  db.profiles.put("ann", Profile { name: "Ann" })
  for (id, stars) in [(kept, 1), (duplicate, 2)] {
    db.businesses.put(id, listing)
    write(edit db, edit tx, id, opinion(stars))
  }

  db.businesses.put(duplicate, Business { ..listing, merged_into: kept })
  network = Network { reader: "ann" }
  shown = access.reviews_of(db, network, kept)["ann"].opinion
  listing_id = copy own(db, "ann", kept)[0].listing_id
  _ = update(edit db, edit tx, listing_id, Edit.of(shown, opinion(5)))
  expect access.reviews_of(db, network, kept)["ann"].opinion == opinion(5)
}
