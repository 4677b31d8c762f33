import test_tabs { css }
import server/saved_state
import server/scenarios { TestClient, move_clock, wait }
import ./businesses
import ./main { play }
import ./state { Business, Details, Profile }
import ./helpers/accounts { id_of, joined, signed_in }
import ./helpers/reviewing { opinion, own_seen_now, review, stars_shown }
import ./helpers/ticking { trust }
import ./helpers/tidying { listed, merge_now, separate_now, set_status_now }

test "a neighbor writes, updates and deletes a review" with scenarios, test_tabs {
  play(() => {
    ann = joined("Ann")
    id = listed(ann, "Drip Stop")
    tab = ann.open_tab("/businesses/{id}")
    tab.click("Write a review")
    tab.type("What was the job?", "Fixed a leak")
    tab.click("Post review")
    expect stars_shown(ann, id).is_empty() and tab.value("What was the job?") == "Fixed a leak"
    tab.click("4 stars")
    tab.click("Post review")
    expect tab.count(css(".review .star.lit")) == 4 and tab.is_visible("Mar 1, 2027")

    tab.hide()
    wait(24h)
    tab.show()
    tab.click("Update review")
    tab.click("2 stars")
    tab.type("What should neighbors know? (optional)", "It leaks again.")
    tab.click("Save review")
    expect tab.count(css(".review .star.lit")) == 2 and tab.is_visible("It leaks again.")
    expect tab.is_visible("Mar 2, 2027")

    tab.click("Delete review")
    tab.click("Delete it")
    expect tab.is_visible("Write a review") and stars_shown(ann, id).is_empty()
  })
}

test "reviews are in order of closeness to the reader, and then newest first"
    with scenarios, test_tabs {
  play(() => {
    neighbors = ["Ann", "Bo", "Cy", "Di", "Ed"].map(name => joined(name))
    id = listed(neighbors[0], "Drip Stop")
    for name in ["Bo", "Ed"] { trust(neighbors[0], name) }
    trust(neighbors[1], "Di")
    for neighbor in neighbors {
      review(neighbor, id, 3)
      wait(1m)
    }

    chain = css(".review .chain")
    expect neighbors[0].open_tab("/businesses/{id}").texts(chain)
      == ["You", "You → Ed", "You → Bo", "You → Bo → Di", "Cy"]
    expect neighbors[1].open_tab("/businesses/{id}").texts(chain)
      == ["You", "You → Di", "Ed", "Cy", "Ann"]
  })
}

test "a screen that's out of date can't replace or delete a review" with scenarios {
  play(() => {
    ann = joined("Ann")
    id = listed(ann, "Drip Stop")
    review(ann, id, 5)
    seen = own_seen_now(ann, id)
    _ = ann.send(Server.reviews.update(id, Edit.of(opinion(5), opinion(4))))
    expect review(ann, id, 1) fails e and e.message.contains("You've already reviewed")
    expect ann.send(Server.reviews.update(id, Edit.of(opinion(5), opinion(1)))) fails e
      and e.code == "changed_elsewhere"
    expect ann.send(Server.reviews.delete(id, seen)) fails e and e.code == "changed_elsewhere"
    expect review(ann, "nope", 1) fails e and e.kind is :not_found
    expect stars_shown(ann, id) == [4]
  })
}

test "not even an admin can change or delete someone else's review" with scenarios {
  play(() => {
    (ann, admin) = (joined("Ann"), signed_in("admin"))
    id = listed(ann, "Drip Stop")
    review(ann, id, 5)
    expect admin.send(Server.reviews.update(id, Edit.of(opinion(5), opinion(1)))) fails e
      and e.kind is :not_found
    expect admin.send(Server.reviews.delete(id, own_seen_now(ann, id))) fails e
      and e.kind is :not_found
    expect stars_shown(ann, id) == [5]
  })
}

test "a review is saved once, even if the server crashes or its disk fails" with scenarios {
  play(() => {
    ann = joined("Ann")
    id = listed(ann, "Drip Stop")
    same_call = ann.with_header("idempotency-key", "first-review")
    _ = simulate(() => same_call.post_call(Server.reviews.write(id, opinion(5))))
    review(same_call, id, 5)
    expect stars_shown(ann, id) == [5]
  })
}

// The claims allow either one to be the newest.
test "of two reviews from the same instant, the one that's shown is the one that's updated" {
  var db = State {}, tx = saved_state.fake_tx("ann", Moment.epoch())
  (kept, duplicate) = each(("a", "b"), ("b", "a"))
  listing = Business { details: Details { name: "Drip Stop", trade: :plumber }, added_by: "ann" }
  db.profiles.put("ann", Profile { name: "Ann" })
  for (id, stars) in [(kept, 1), (duplicate, 2)] {
    db.businesses.put(id, listing)
    write(edit db, edit tx, id, opinion(stars))
  }

  db.businesses.put(duplicate, Business { ..listing, merged_into: kept })
  network = Network { reader: "ann" }
  shown = access.reviews_of(db, network, kept)["ann"].opinion
  listing_id = copy own(db, "ann", kept)[0].listing_id
  _ = update(edit db, edit tx, listing_id, Edit.of(shown, opinion(5)))
  expect access.reviews_of(db, network, kept)["ann"].opinion == opinion(5)
}

// ## Reviews of a removed business

test "only its author sees a review of a removed business, and they can delete it but not change it"
    with scenarios, test_tabs {
  play(() => {
    (admin, ann, ben) = (signed_in("admin"), joined("Ann"), joined("Ben"))
    trust(ann, "Ben")
    (ben_id, cowboy) = (id_of(ann, "Ben"), listed(ben, "Cowboy Pipes"))
    review(ben, listed(ben, "Drip Stop"), 5)
    wait(1m)
    review(ben, cowboy, 1)
    set_status_now(admin, cowboy, :removed)

    for reader in [copy admin, copy ann, copy ben] {
      his_page = reader.open_tab("/neighbors/{ben_id}")
      expect his_page.texts(css(".byline strong")) == ["Drip Stop"]
      expect his_page.is_visible("1 review") and not his_page.received_text().contains("Cowboy")
    }

    tab = ben.open_tab("/your-reviews")
    expect tab.texts(css(".byline strong")) == ["Drip Stop", "Cowboy Pipes"]
    expect tab.texts(css(".review:last-child .badge")) == ["No longer listed"]
    expect tab.count(css(".review .badge")) == 1 and tab.count(css(".review:last-child .lit")) == 1
    expect tab.texts(css(".review a")) == ["Drip Stop"]
    expect tab.texts(css(".review button")) == ["Delete review"]
    expect ben.send(Server.reviews.update(cowboy, Edit.of(opinion(1), opinion(2)))) fails e
      and e.message == "That business isn't listed."

    tab.click("Delete review of Cowboy Pipes")
    tab.click("Delete it")
    expect tab.texts(css(".byline strong")) == ["Drip Stop"]
    set_status_now(admin, cowboy, :open)
    expect stars_shown(ann, cowboy).is_empty()
  })
}

// Ben reviews Able, Best and Cheap, a day apart. This returns their ids.
fn review_three(ben: TestClient) -> List<Text> {
  ["Able", "Best", "Cheap"].map(name => {
    id = listed(ben, name)
    ben.send(Server.reviews.write(id, Opinion { stars: 1, job: "{name}'s job" }))
    move_clock(24h)
    id
  })
}

test "unlisted reviews are newest first, and deleting one warns of an older one that goes too"
    with scenarios, test_tabs {
  play(() => {
    (admin, ben) = (signed_in("admin"), joined("Ben"))
    [able, best, cheap] = review_three(ben) else never
    merge_now(admin, cheap, best)
    for id in [copy best, able] { set_status_now(admin, id, :removed) }

    tab = ben.open_tab("/your-reviews")
    expect tab.texts(css(".byline strong")) == ["Best", "Able"] and tab.count(css(".empty")) == 0
    expect tab.texts(css(".review .job")) == ["Cheap's job", "Able's job"]
    expect tab.texts(css(".byline small")) == ["Mar 3, 2027", "Mar 1, 2027"]
    tab.click("Delete review of Best")
    expect tab.has_text(css("dialog"), "this also deletes what you wrote about “Best's job”.")
    tab.click("Delete it")
    expect tab.texts(css(".byline strong")) == ["Able"]

    separate_now(admin, cheap)
    set_status_now(admin, best, :open)
    expect stars_shown(ben, best).is_empty() and stars_shown(ben, cheap).is_empty()
  })
}

test "if a removed business is merged while its review is being deleted, no other review goes"
    with scenarios, test_tabs {
  play(() => {
    (admin, ben) = (signed_in("admin"), joined("Ben"))
    [able, best, _] = review_three(ben) else never
    set_status_now(admin, best, :removed)
    tab = ben.open_tab("/your-reviews")
    tab.click("Delete review of Best")
    seen = Seen.of(ben.send(Server.reviews.unlisted())[0].own_reviews)
    merge_now(admin, best, able)
    tab.click("Delete it")
    expect ben.send(Server.reviews.delete(best, seen)) fails e and e.code == "changed_elsewhere"
    expect ben.send(Server.businesses.page(able)).own_reviews.size == 2
  })
}
