import test_tabs { css }
import server/scenarios
import ../share/statuses { Status }
import ./businesses
import ./main { play }
import ./requests
import ./reviews
import ./helpers/accounts { disable, id_of }
import ./helpers/neighborhood { ElmStreet, answered, moderated }
import ./helpers/requesting { asked, recommend_as, standing_for }
import ./helpers/reviewing { own_seen_now, review }
import ./helpers/ticking { trust }
import ./helpers/tidying { listed, merge_now, separate_now, set_status_now }
import ./helpers/waiting { let_pages_catch_up }

// Each business on Ann's request, with its rating in tenths and its recommenders.
fn ElmStreet.read_by(self, name: Str) -> List<Text> {
  @people[name].send(Server.requests.page(@request_ids["Ann"])).candidates.map(it => {
    rating = it.verdict.map(verdict => "{verdict.tenths}") else "unrated"
    "{it.details.name} {rating}: {it.recommendations.map(shown => shown.author.name).join(" ")}"
  })
}

fn ElmStreet.count_on_anns_list(self) -> Int {
  @people["Ann"].send(Server.requests.list()).open[0].recommendation_count
}

const first_read_by_ann: List<Text> = [
  "Ortiz & Sons 47: Dev",
  "Drip Stop 45: Femi Ellen",
  "Rapid Rooter 10: Hugo",
]

test "each reader gets their own order and ratings" with scenarios {
  play(() => {
    street = answered()
    expect street.read_by("Ann") == first_read_by_ann and street.count_on_anns_list() == 4
    expect street.read_by("Ellen")
      == ["Drip Stop 40: Ellen Femi", "Rapid Rooter 50: Hugo", "Ortiz & Sons 10: Dev"]
    expect street.read_by("Mo") == [
      "Drip Stop unrated: Femi Ellen",
      "Ortiz & Sons unrated: Dev",
      "Rapid Rooter unrated: Hugo",
    ]
  })
}

test "a business is placed by its recommenders, and not by its rating" with scenarios {
  play(() => {
    var street = answered()
    expect street.recommend("Femi", "Ortiz & Sons") fails e and e.kind is :invalid
    expect street.recommend("Grace", "Drip Stop") fails e and e.kind is :invalid
    id = listed(street.people["Grace"], "Pipe Dream", :handyperson)
    street.business_ids["Pipe Dream"] = id
    review(street.people["Grace"], id, 5)
    street.recommend("Grace", "Pipe Dream")
    expect street.read_by("Ann")[2] == "Pipe Dream 50: Grace"

    review(street.people["Ellen"], id, 4)
    street.recommend("Ellen", "Pipe Dream")
    expect street.read_by("Ann")[1..3] == ["Pipe Dream 45: Ellen Grace", "Drip Stop 45: Femi"]
    review(street.people["Ann"], id, 5)
    expect street.read_by("Ann")[1] == "Pipe Dream 50: Ellen Grace"
    expect street.recommend("Ann", "Pipe Dream") fails e and e.kind is :invalid
  })
}

test "a recommendation is hidden while its review has too few stars, or is gone" with scenarios {
  play(() => {
    street = answered()
    (dev, id, request_id) =
      (street.people["Dev"], street.business_ids["Ortiz & Sons"], street.request_ids["Ann"])
    street.change_stars("Dev", "Ortiz & Sons", 3)
    expect street.read_by("Ann") == first_read_by_ann[1..] and street.count_on_anns_list() == 3
    expect standing_for(dev, request_id) == some(:needs_good_review("Ortiz & Sons"))
    street.change_stars("Dev", "Ortiz & Sons", 4)
    expect street.read_by("Ann") == first_read_by_ann
    dev.send(Server.reviews.delete(id, own_seen_now(dev, id)))
    expect street.read_by("Ann") == first_read_by_ann[1..]
  })
}

test "recommendations are hidden while their business is closed or removed" with scenarios {
  play(() => {
    street = answered()
    (mo, id, is_closed) = (street.people["Mo"], street.business_ids["Drip Stop"], each(true, false))
    set_status_now(mo, id, if is_closed { :closed } else { :removed })
    expect street.read_by("Ann") == ["Ortiz & Sons 47: Dev", "Rapid Rooter 10: Hugo"]
    expect street.count_on_anns_list() == 2
    expect standing_for(street.people["Femi"], street.request_ids["Ann"])
      == if is_closed { some(:closed("Drip Stop")) } else { some(:removed) }
    set_status_now(mo, id, :open)
    expect street.read_by("Ann") == first_read_by_ann
  })
}

test "a recommendation follows the listing that was shown into a merge and out again"
    with scenarios {
  play(() => {
    street = answered()
    (mo, id) = (street.people["Mo"], street.business_ids["Drip Stop"])
    street.change_stars("Femi", "Ortiz & Sons", 1)
    merge_now(mo, id, street.business_ids["Ortiz & Sons"])

    // Ellen may send hers again, from a screen that's out of date or from one that isn't.
    shown = each("", "Drip Stop", "Ortiz & Sons")
    if shown != "" { street.recommend("Ellen", shown) }
    expect street.read_by("Ann") == ["Ortiz & Sons 47: Dev Ellen", "Rapid Rooter 10: Hugo"]

    separate_now(mo, id)
    var expected = copy first_read_by_ann
    if shown == "Ortiz & Sons" { expected[1] = "Drip Stop 45: Femi" }
    expect street.read_by("Ann") == expected
  })
}

test "a disabled neighbor's recommendation only shows in the reader's circles" with scenarios {
  play(() => {
    street = answered()
    for name in ["Hugo", "Femi"] {
      disable(street.people["Mo"], id_of(street.people["Mo"], name))
    }

    expect street.read_by("Ann") == first_read_by_ann[..2] and street.count_on_anns_list() == 3
    expect street.read_by("Ellen")
      == ["Drip Stop 40: Ellen", "Rapid Rooter 50: Hugo", "Ortiz & Sons 10: Dev"]
    (request_id, id) = (street.request_ids["Hugo"], street.business_ids["Drip Stop"])
    expect recommend_as(street.people["Ellen"], request_id, id) fails e and e.kind is :not_found
  })
}

// Every business's page, as each neighbor is sent it.
fn ElmStreet.all_pages(self) -> List<businesses.BusinessPage> {
  @people.values()
    .flat_map(reader => @business_ids.values().map(id => reader.send(Server.businesses.page(id))))
}

test "closing and deleting a request leave every review and rating as it was" with scenarios {
  play(() => {
    street = answered()
    before = street.all_pages()
    street.people["Ann"].send(Server.requests.close(street.request_ids["Ann"]))
    street.people["Mo"].send(Server.requests.delete(street.request_ids["Ann"]))
    expect street.all_pages() == before
  })
}

test "a request's page has each business's phone, link, rating and recommendations"
    with scenarios, test_tabs {
  play(() => {
    street = answered()
    tab = street.open_as("Ann")
    expect tab.texts(css(".candidate h3")) == ["Ortiz & Sons", "Drip Stop", "Rapid Rooter"]
    expect tab.texts(css(".score")) == ["4.7", "4.5", "1.0"]
    expect tab.texts(css("a[href^='tel:']")) == ["555-0102", "555-0101", "555-0103"]
    expect tab.texts(css(".voices .chain")) == [
      "You → Ben",
      "You → Carla",
      "You → Dev",
      "You → Ben → Ellen",
      "You → Ben or Carla → Femi",
      "You → Carla",
    ]
    expect tab.texts(css(".recommendations .chain"))
      == ["You → Dev", "You → Ben or Carla → Femi", "You → Ben → Ellen", "Hugo"]
    expect tab.texts(css(".job"))
      == ["Moved the kitchen sink", "Leak under the tub", "Running toilet", "Blocked drain"]
    expect tab.texts(css(".recommendations .badge")) == ["Outside your circles"]
    expect street.open_as("Mo").count(css(".score")) == 0

    for name in ["Hugo", "Femi"] {
      disable(street.people["Mo"], id_of(street.people["Mo"], name))
    }

    let_pages_catch_up()
    expect tab.texts(css(".recommendations .chain"))
      == ["You → Dev", "You → Ben or Carla → Femi Account disabled", "You → Ben → Ellen"]
    tab.click("Drip Stop")
    expect tab.title() == "Drip Stop"
    tab.visit("/requests")
    expect tab.texts(css(".tally"))[..2] == ["3 recommendations", "No recommendations"]
  })
}

test "just its author is told that a recommendation is hidden, and withdraws it after the close"
    with scenarios, test_tabs {
  play(() => {
    street = answered()
    (tab, notice) = (street.open_as("Dev"), css(".your-answer"))
    expect tab.is_visible("You recommended Ortiz & Sons.")
    street.change_stars("Dev", "Ortiz & Sons", 3)
    street.people["Ann"].send(Server.requests.close(street.request_ids["Ann"]))
    let_pages_catch_up()
    expect tab.has_text(notice, "Your recommendation of Ortiz & Sons is hidden, since you have no")
    expect not street.open_as("Ann").screen().contains("Ortiz")
    for (status, reason) in [(Status.closed, "it has closed"), (:removed, "no longer listed")] {
      set_status_now(street.people["Mo"], street.business_ids["Ortiz & Sons"], status)
      let_pages_catch_up()
      expect tab.has_text(notice, reason)
    }

    tab.click("Withdraw")
    expect tab.count(notice) == 0
  })
}

test "a request has every reviewer who counts, where a directory card has three"
    with scenarios, test_tabs {
  play(() => {
    var street = moderated()
    ann = copy street.people["Ann"]
    trust(ann, "Hugo")
    street.request_ids["Ann"] = asked(ann)
    street.recommend("Dev", "Ortiz & Sons")

    (card, rating) = (ann.open_tab("/?search=ortiz"), css(".score, .voices .chain"))
    expect card.texts(rating) == ["3.8", "You → Ben", "You → Carla", "You → Dev"]
    expect card.is_visible("And 1 more in this circle")
    tab = street.open_as("Ann")
    expect tab.texts(rating) == ["3.8", "You → Ben", "You → Carla", "You → Dev", "You → Hugo"]
    expect tab.is_visible("From 4 neighbors you trust.")
  })
}

test "a request has whole chains, where a directory card counts the rest"
    with scenarios, test_tabs {
  play(() => {
    var street = moderated()
    ann = copy street.people["Ann"]
    for name in ["Ellen", "Femi"] { trust(ann, name) }
    for name in ["Ben", "Carla", "Dev", "Ellen", "Femi"] { trust(street.people[name], "Grace") }
    street.request_ids["Ann"] = asked(ann, trade: :roofer)
    street.recommend("Grace", "Top Notch Roofing")

    (tab, whole) = (street.open_as("Ann"), "You → Ben, Carla, Dev, Ellen, or Femi → Grace")
    expect tab.texts(css(".voices .chain")) == [whole]
    expect tab.texts(css(".recommendations .chain")) == [whole]
    expect ann.open_tab("/?search=notch").texts(css(".chain"))
      == ["You → Ben, Carla, Dev, or 2 more → Grace"]
  })
}
