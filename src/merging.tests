import calls { Edit }
import tasks
import test_tabs { css }
import server/scenarios { TestClient, move_clock, wait }
import ./businesses
import ./directory
import ./main { play }
import ./reviews { Opinion }
import ./helpers/accounts { invited, joined, signed_in }
import ./helpers/neighborhood { moderated }
import ./helpers/reviewing { opinion, own_seen_now, review, stars_shown }
import ./helpers/ticking { trust }
import ./helpers/tidying { listed, merge_now, seen_now, separate_now, set_status_now }
import ./helpers/waiting { let_pages_catch_up }

test "someone who reviewed both listings counts once after a merge, which can be undone"
    with scenarios, test_tabs {
  play(() => {
    (ann, bo, cy) = (joined("Ann"), joined("Bo"), joined("Cy"))
    for name in ["Bo", "Cy"] { trust(ann, name) }
    (kept, duplicate) = (listed(bo, "Drip Stop"), listed(cy, "Joe the Plumber"))
    for (author, id, stars) in [
      (copy bo, copy kept, 1),
      (copy cy, copy duplicate, 2),
      (bo, copy duplicate, 5),
      (cy, copy kept, 4),
    ] {
      review(author, id, stars)
      wait(1m)
    }

    desk = signed_in("admin").open_tab("/listings/{duplicate}")
    desk.type("Listing to keep", "drip")
    desk.click("Drip Stop (Plumber)")
    desk.click("Merge")
    tab = ann.open_tab("/?search=joe")
    expect tab.texts(css("h3")) == ["Drip Stop"] and tab.texts(css(".score")) == ["4.5"]
    tab.visit("/businesses/{duplicate}")
    expect tab.title() == "Drip Stop" and tab.is_visible("Also known as Joe the Plumber")
    expect listed(ann, "joe the plumber") fails e and e.message == "Drip Stop is already listed."

    desk.click("Separate them")
    expect stars_shown(ann, kept) == [4, 1] and stars_shown(ann, duplicate) == [5, 2]
  })
}

test "a page that was open before a merge can still write, update and delete a review"
    with scenarios {
  play(() => {
    (ann, bo) = (joined("Ann"), joined("Bo"))
    (kept, duplicate) = (listed(ann, "Drip Stop"), listed(ann, "Dripstop"))
    review(ann, kept, 1)
    wait(1m)
    review(ann, duplicate, 2)
    merge_now(signed_in("admin"), duplicate, kept)

    (id, stars) = each((copy kept, 1), (copy duplicate, 2))
    _ = ann.send(Server.reviews.update(id, Edit.of(opinion(stars), opinion(3))))
    wait(1m)
    review(bo, id, 5)
    expect review(bo, each(copy kept, copy duplicate), 5) fails _
    expect stars_shown(bo, kept) == [5, 3]
    ann.send(Server.reviews.delete(id, own_seen_now(ann, id)))
    expect stars_shown(bo, kept) == [5]  // Ann's older review doesn't come back.
  })
}

test "an update still hides an older review of a duplicate, after the clock is set back"
    with scenarios {
  play(() => {
    ann = joined("Ann")
    (kept, duplicate) = (listed(ann, "Drip Stop"), listed(ann, "Dripstop"))
    move_clock(1h)
    review(ann, kept, 1)
    wait(1m)
    review(ann, duplicate, 2)
    merge_now(signed_in("admin"), duplicate, kept)

    move_clock(-1h)
    (id, stars) = each((copy kept, 1), (copy duplicate, 2))
    _ = ann.send(Server.reviews.update(id, Edit.of(opinion(stars), opinion(5))))
    expect stars_shown(ann, kept) == [5]
  })
}

test "if two moderators merge a pair in opposite directions at once, one listing is left"
    with scenarios {
  play(() => {
    moderators = [signed_in("admin"), invited("Mo", :moderator)]
    ids = [listed(moderators[0], "Drip Stop"), listed(moderators[0], "Dripstop")]
    merges = [0, 1].map(i => Server.merging.merge(seen_now(moderators[i], ids[i]), ids[1 - i]))
    replies = tasks.map_index(2, i => moderators[i].post_call(merges[i]))
    expect replies.count(reply => reply.contains("has been merged or removed")) == 1
    expect moderators[0].send(Server.directory.list()).size == 1
  })
}

test "someone who reviews both listings just as they're merged counts once" with scenarios {
  play(() => {
    (ann, admin) = (joined("Ann"), signed_in("admin"))
    ids = [listed(ann, "Drip Stop"), listed(ann, "Dripstop")]
    racing = [
      ann.new_call(Server.reviews.write(ids[0], opinion(1))),
      ann.new_call(Server.reviews.write(ids[1], opinion(2))),
      admin.new_call(Server.merging.merge(seen_now(admin, ids[1]), ids[0])),
    ]
    replies = simulate(only: [], () => tasks.map_index(racing.size, i => racing[i].send()))
    expect replies.all(it => it.status() == 200 or it.contains("You've already reviewed"))
    expect stars_shown(ann, ids[0]) is [stars] and replies[stars - 1].status() == 200

    // Just the reviews that were accepted are saved.
    separate_now(admin, ids[1])
    for i, id in ids {
      expect stars_shown(ann, id).has(i + 1) == (replies[i].status() == 200)
    }
  })
}

test "a merge that would strand reviews is refused, and so is a neighbor's" with scenarios {
  play(() => {
    (ann, admin) = (joined("Ann"), signed_in("admin"))
    (a, b, c) = (listed(ann, "A"), listed(ann, "B"), listed(ann, "C"))
    merge_now(admin, a, b)
    expect merge_now(admin, b, c) fails e and e.message.contains("Other listings are merged")
    expect merge_now(admin, c, c) fails e and e.message.contains("into itself")
    set_status_now(admin, b, :removed)
    expect merge_now(admin, c, b) fails e and e.message.contains("merged or removed")
    expect ann.send(Server.merging.merge(seen_now(admin, c), b)) fails e and e.kind is :forbidden
    expect ann.send(Server.merging.separate(seen_now(admin, a))) fails e and e.kind is :forbidden
  })
}

test "a review that's being typed survives a merge" with scenarios, test_tabs {
  play(() => {
    ann = joined("Ann")
    (kept, duplicate) = (listed(ann, "Drip Stop"), listed(ann, "Dripstop"))
    tab = ann.open_tab("/businesses/{duplicate}")
    tab.click("Write a review")
    tab.click("4 stars")
    tab.type("What was the job?", "Fixed a leak")
    merge_now(signed_in("admin"), duplicate, kept)
    let_pages_catch_up()
    expect tab.title() == "Drip Stop" and tab.value("What was the job?") == "Fixed a leak"
    tab.click("Post review")
    expect stars_shown(ann, kept) == [4]
  })
}

// Ann has given one plumber 1 star, and then another 5. A moderator is about to confuse the two.
fn two_plumbers(ann: TestClient) -> (Text, Text) {
  (able, best) = (listed(ann, "Able"), listed(ann, "Best"))
  ann.send(Server.reviews.write(able, Opinion { stars: 1, job: "A flood" }))
  wait(1m)
  review(ann, best, 5)
  (able, best)
}

test "a merge can't make someone delete a review that they weren't asked about"
    with scenarios, test_tabs {
  play(() => {
    (ann, admin) = (joined("Ann"), signed_in("admin"))
    (able, best) = two_plumbers(ann)
    tab = ann.open_tab("/businesses/{best}")
    tab.click("Delete review")
    deleting = Server.reviews.delete(best, own_seen_now(ann, best))
    merge_now(admin, best, able)
    let_pages_catch_up()
    tab.click("Delete it")
    expect ann.send(deleting) fails e and e.code == "changed_elsewhere"
    separate_now(admin, best)
    expect stars_shown(ann, able) == [1]
  })
}

test "before a deletion takes an older review too, its author is told" with scenarios, test_tabs {
  play(() => {
    ann = joined("Ann")
    (able, best) = two_plumbers(ann)
    merge_now(signed_in("admin"), best, able)
    tab = ann.open_tab("/businesses/{able}")
    tab.click("Delete review")
    expect tab.has_text(css("dialog"), "this also deletes what you wrote about “A flood”.")
    tab.click("Delete it")
    expect stars_shown(ann, able).is_empty()
  })
}

test "an update that's typed during a merge changes the review that was opened"
    with scenarios, test_tabs {
  play(() => {
    (ann, admin) = (joined("Ann"), signed_in("admin"))
    (able, best) = two_plumbers(ann)
    tab = ann.open_tab("/businesses/{able}")
    tab.click("Update review")
    tab.type("What should neighbors know? (optional)", "Able never came back.")
    merge_now(admin, best, able)
    let_pages_catch_up()
    tab.click("Save review")
    expect tab.texts(css(".review .comment")) == ["Able never came back."]

    separate_now(admin, best)
    expect ann.send(Server.businesses.page(best)).reviews[0].opinion == opinion(5)
    expect ann.send(Server.businesses.page(able)).reviews[0].opinion
      == Opinion { stars: 1, job: "A flood", comment: "Able never came back." }
  })
}

test "a new review stays with the business that was shown when it was begun"
    with scenarios, test_tabs {
  play(() => {
    (ann, admin) = (joined("Ann"), signed_in("admin"))
    ids = Map.of(["Able", "Best"], name => (Text(name), listed(ann, name)))
    is_merged_first = each(true, false)
    if is_merged_first { merge_now(admin, ids["Best"], ids["Able"]) }
    tab = ann.open_tab("/businesses/{ids["Best"]}")
    shown_name = tab.title()
    tab.click("Write a review")
    tab.click("1 star")
    tab.type("What was the job?", "A flood")
    if not is_merged_first { merge_now(admin, ids["Best"], ids["Able"]) }
    let_pages_catch_up()
    tab.click("Post review")

    separate_now(admin, ids["Best"])
    expect stars_shown(ann, ids[shown_name]) == [1]
  })
}

test "a comment isn't lost if its listing is separated while it's typed" with scenarios, test_tabs {
  play(() => {
    (ann, admin) = (joined("Ann"), signed_in("admin"))
    (able, best) = two_plumbers(ann)
    merge_now(admin, best, able)
    tab = ann.open_tab("/businesses/{able}")
    tab.click("Update review")
    tab.type("What should neighbors know? (optional)", "A long story")
    separate_now(admin, best)
    let_pages_catch_up()
    expect tab.screen().contains("A long story")
  })
}

test "the listing to keep is found as it is in the directory" with scenarios, test_tabs {
  play(() => {
    admin = signed_in("admin")
    (_, _, duplicate) =
      (listed(admin, "Ortiz & Sons"), listed(admin, "Able"), listed(admin, "Luis"))
    desk = admin.open_tab("/listings/{duplicate}")
    desk.type("Listing to keep", each("ortiz and sons", "Ortiz & Sons (Plumber)"))
    expect desk.is_visible("Ortiz & Sons (Plumber)") and not desk.is_visible("Able (Plumber)")
  })
}

test "a listing that's merged while it's removed gives its reviews, but only moderators see its name"
    with scenarios, test_tabs {
  play(() => {
    street = moderated()
    (ann, mo) = (street.people["Ann"], street.people["Mo"])
    (rooter, drip) = (street.business_ids["Rapid Rooter"], street.business_ids["Drip Stop"])
    set_status_now(mo, rooter, :removed)
    merge_now(mo, rooter, drip)

    tab = ann.open_tab("/?search=rooter")
    expect tab.is_visible("No business matches that.")
    tab.visit("/businesses/{rooter}")
    expect tab.title() == "Drip Stop" and not tab.screen().contains("Also known as")
    expect tab.texts(css(".score, .voices .chain")) == ["1.0", "You → Carla"]

    desk = mo.open_tab("/listings")
    rows = desk.texts(css("tbody td")).chunks(5).list()
    expect rows.filter(row => row[3] == "Merged").map(row => row[0]) == ["Rapid Rooter"]
    desk.visit("/listings/{drip}")
    expect desk.texts(css(".merge h2, .merge a")) == ["Merged into this one", "Rapid Rooter"]
  })
}

test "the listing to keep is found by its own name and trade, and the directory goes by more"
    with scenarios, test_tabs {
  play(() => {
    street = moderated()
    (mo, ids) = (street.people["Mo"], street.business_ids)
    set_status_now(mo, ids["Drip Stop"], :closed)
    set_status_now(mo, ids["Rapid Rooter"], :removed)
    merge_now(mo, ids["Green Thumb"], ids["Able Locks"])

    (desk, offered) = (mo.open_tab("/listings/{ids["Fresh Coat"]}"), css("[role=option]"))
    desk.type("Listing to keep", "plumbers")
    expect desk.texts(offered) == ["Drip Stop (Plumber)", "Ortiz & Sons (Plumber)"]
    for (search, found) in [("green", "Able Locks"), ("drains", "Drip Stop")] {
      desk.type("Listing to keep", search)
      expect desk.count(offered) == 0
      expect street.people["Ann"].open_tab("/?search={search}").texts(css("h3")) == [found]
    }
  })
}
