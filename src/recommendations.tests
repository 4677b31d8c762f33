import tasks
import test_tabs { BrowserTab, css }
import server/scenarios { stored_rows }
import ./main { play }
import ./requests
import ./helpers/accounts { joined, signed_in }
import ./helpers/neighborhood { answered }
import ./helpers/requesting { asked, recommend_as, standing_for }
import ./helpers/reviewing { review }
import ./helpers/tidying { listed, set_status_now }

test "only a neighbor's own 4 or 5 stars let them recommend, and never on their own request"
    with scenarios {
  play(() => {
    (ann, bo, stars) = (joined("Ann"), joined("Bo"), each(1..=5))
    (request_id, id) = (asked(ann), listed(ann, "Able Locks", :locksmith))
    review(ann, id, 5)
    expect recommend_as(ann, request_id, id) fails e
      and e.message == "You can't answer your own request."
    expect recommend_as(bo, request_id, id) fails e and e.kind is :invalid

    review(bo, id, stars)
    reply = bo.post_call(Server.recommendations.recommend(request_id, id))
    expect (reply.status() == 200) == (stars >= 4)
    expect standing_for(bo, request_id)
      == if stars >= 4 { some(:shown("Able Locks")) } else { none }
  })
}

test "a business that's closed or removed can't be recommended" with scenarios {
  play(() => {
    bo = joined("Bo")
    (request_id, id) = (asked(joined("Ann")), listed(bo, "Drip Stop"))
    review(bo, id, 5)
    set_status_now(signed_in("admin"), id, each(:closed, :removed))
    expect recommend_as(bo, request_id, id) fails e and e.kind is :invalid
  })
}

test "a second recommendation replaces the first, and can be withdrawn from a closed request"
    with scenarios {
  play(() => {
    (ann, bo) = (joined("Ann"), joined("Bo"))
    (request_id, first, second) = (asked(ann), listed(bo, "Drip"), listed(bo, "Drop"))
    for id in [copy first, copy second] {
      review(bo, id, 5)
      recommend_as(bo, request_id, id)
    }

    ann.send(Server.requests.close(request_id))
    expect recommend_as(bo, request_id, first) fails e and e.message == "This request is closed."
    expect bo.send(Server.recommendations.withdraw(request_id, Seen.of(first))) fails _
    expect standing_for(bo, request_id) == some(:shown("Drop"))
    bo.send(Server.recommendations.withdraw(request_id, Seen.of(second)))
    expect standing_for(bo, request_id) is none
  })
}

test "deleting a request takes just its own recommendations, even one that arrives meanwhile"
    with scenarios {
  play(() => {
    (ann, bo, cy) = (joined("Ann"), joined("Bo"), joined("Cy"))
    (doomed, kept, id) = (asked(ann), asked(ann), listed(bo, "Drip"))
    for author in [copy bo, copy cy] { review(author, id, 5) }
    for request_id in [copy doomed, copy kept] { recommend_as(bo, request_id, id) }
    racing = [
      ann.new_call(Server.requests.delete(doomed)),
      cy.new_call(Server.recommendations.recommend(doomed, id)),
    ]
    _ = simulate(only: [], () => tasks.map_index(racing.size, i => racing[i].send()))
    expect stored_rows("recommendations").size == 1
    expect standing_for(bo, kept) == some(:shown("Drip"))
  })
}

test "a neighbor is offered what they rated well, with the request's trade first"
    with scenarios, test_tabs {
  play(() => {
    street = answered()
    for (name, stars) in [("Drip Stop", 4), ("Rapid Rooter", 3), ("Able Locks", 5)] {
      review(street.people["Ben"], street.business_ids[name], stars)
    }

    set_status_now(street.people["Mo"], street.business_ids["Able Locks"], :closed)
    tab = street.open_as("Ben")
    tab.click("Recommend a business")
    expect tab.texts(css(".offered strong")) == ["Ortiz & Sons", "Drip Stop", "Fresh Coat"]
    tab.click("Recommend Fresh Coat")
    expect tab.is_visible("You recommended Fresh Coat.") and tab.is_visible("5 recommendations")
    tab.click("Recommend another instead")
    tab.click("Recommend Drip Stop")
    expect tab.texts(css(".candidate h3")) == ["Drip Stop", "Ortiz & Sons", "Rapid Rooter"]
    expect tab.is_visible("You recommended Drip Stop.") and tab.is_visible("5 recommendations")
  })
}

test "nothing is offered to the asker, or on a closed request" with scenarios, test_tabs {
  play(() => {
    street = answered()
    id = street.request_ids["Ann"]
    (name, reason) =
      each(("Ann", "You can't answer your own request."), ("Ben", "This request is closed."))
    if name == "Ben" { street.people["Ann"].send(Server.requests.close(id)) }
    tab = street.open_as(name)
    expect tab.is_visible("4 recommendations") and not tab.is_visible("Recommend a business")
    tab.visit("/requests/{id}/recommend")
    expect tab.is_visible(reason) and tab.count(css("main button")) == 0
  })
}

fn post_review(tab: BrowserTab, stars: Str) {
  tab.click(stars)
  tab.type("What was the job?", "A new tap")
  tab.click("Post review")
}

test "a neighbor adds a business from a request, reviews it and is brought back to recommend it"
    with scenarios, test_tabs {
  play(() => {
    street = answered()
    tab = street.open_as("Grace")
    tab.click("Recommend a business")
    tab.click("Add a business")
    tab.type("Business name", "Pipe Dream")
    tab.type("Trade", "Handyperson")
    tab.click("Add business")
    tab.reload()
    post_review(tab, "5 stars")
    expect tab.texts(css(".offered strong")) == ["Pipe Dream", "Top Notch Roofing"]
    tab.click("Recommend Pipe Dream")
    expect tab.is_visible("You recommended Pipe Dream.")

    anns = street.open_as("Ann")
    expect anns.texts(css(".candidate h3"))[2] == "Pipe Dream"
      and anns.texts(css(".score"))[2] == "5.0"
    expect anns.texts(css(".voices"))[2] == "You → Dev → Grace"
  })
}

test "a review from a request leads back to it, where too few stars are explained and can be changed"
    with scenarios, test_tabs {
  play(() => {
    tab = answered().open_as("Grace")
    tab.click("Recommend a business")
    tab.click("Add a business")
    tab.click("Cancel")
    tab.click("Add a business")
    tab.type("Business name", "Drip Stop")
    tab.click(css(".similar a"))
    post_review(tab, "3 stars")
    expect tab.is_visible("You can't recommend Drip Stop, since you haven't given it 4 or 5 stars.")

    tab.type("Business to review", "drip")
    tab.click("Drip Stop (Plumber)")
    tab.click("Review it")
    tab.click("Update review")
    tab.click("4 stars")
    tab.click("Save review")
    tab.click("Recommend Drip Stop")
    expect tab.is_visible("You recommended Drip Stop.")
  })
}
