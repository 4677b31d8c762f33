import test_tabs { BrowserTab, css, open_tab }
import server/scenarios { anonymous, wait }
import ./main { play }
import ./helpers/accounts { disable, enable, id_of, join_by_form, joined, signed_in }
import ./helpers/neighborhood { elm_street, moderated }
import ./helpers/reviewing { review }
import ./helpers/ticking { trust }
import ./helpers/tidying { listed }
import ./helpers/waiting { let_pages_catch_up }

test "the directory is for those who have joined, and a sign-out clears every tab"
    with scenarios, test_tabs {
  play(() => {
    expect anonymous().send(Server.directory.list()) fails e and e.kind is :signed_out
    tab = open_tab("/")
    join_by_form(tab, "ann")
    expect tab.is_visible("No businesses yet")
    other_tab = open_tab("/")
    other_tab.click("Your menu")
    other_tab.click("Sign out")
    expect tab.is_visible("Sign in") and not tab.is_visible("No businesses yet")
  })
}

test "businesses are in order of circle, and then of rating" with scenarios, test_tabs {
  play(() => {
    tab = elm_street().people["Ann"].open_tab("/")
    expect tab.texts(css(".group.circle-you h3")) == ["Fresh Coat"]
    expect tab.texts(css(".group.circle-trusted h3"))
      == ["Ortiz & Sons", "Bright Spark", "Rapid Rooter"]
    expect tab.texts(css(".group.circle-trusted_by_friends h3"))
      == ["Top Notch Roofing", "Drip Stop"]
    expect tab.texts(css(".group.circle-outside h3")) == ["Able Locks", "Green Thumb"]
    expect tab.texts(css(".score")) == ["3.0", "4.7", "4.0", "1.0", "5.0", "4.5"]
    expect tab.texts(css(".group.circle-trusted_by_friends .chain"))
      == ["You → Dev → Grace", "You → Ben → Ellen", "You → Ben or Carla → Femi"]
    expect tab.texts(css(".footnote")) == [
      "1 review from farther away, not counted",
      "2 reviews from farther away, not counted",
      "1 review from farther away, not counted",
      "No reviews yet",
      "1 review from outside your circles",
    ]
  })
}

test "a search and a trade narrow the list together, and last through a reload"
    with scenarios, test_tabs {
  play(() => {
    tab = elm_street().people["Ann"].open_tab("/")
    tab.click("Plumber")
    expect tab.texts(css("h3")) == ["Ortiz & Sons", "Rapid Rooter", "Drip Stop"]
    tab.type("Search businesses", "DRAINS leak")
    wait(1s)  // for the address to follow what was typed
    tab.reload()
    expect tab.texts(css("h3")) == ["Drip Stop"]
    tab.click("Roofer")
    expect tab.is_visible("No business matches that.")
  })
}

test "a search finds a trade's plural, takes & for and, and ignores apostrophes"
    with scenarios, test_tabs {
  play(() => {
    ann = elm_street().people["Ann"]
    for name in ["Joe's Plumbing", "Hill and Dale"] { _ = listed(ann, name, :other) }
    tab = ann.open_tab("/")
    searches: [(Str, List<Text>)] = [
      ("plumbers", ["Ortiz & Sons", "Rapid Rooter", "Drip Stop"]),
      ("Electricians", ["Bright Spark"]),
      ("plumbers ortiz", ["Ortiz & Sons"]),
      ("ortiz and sons", ["Ortiz & Sons"]),
      ("joes", ["Joe's Plumbing"]),
      ("joe’s", ["Joe's Plumbing"]),
      ("hill & dale", ["Hill and Dale"]),
      ("gas", []),
    ]

    for (search, found) in searches {
      tab.type("Search businesses", search)
      expect tab.texts(css("h3")) == found
    }
  })
}

test "a newcomer has no ratings until they trust someone" with scenarios, test_tabs {
  play(() => {
    (_, ivy) = (elm_street(), joined("Ivy"))
    tab = ivy.open_tab("/?search=ortiz")
    expect tab.count(css(".score")) == 0 and tab.is_visible("Choose whom you trust")
    for name in ["Ben", "Carla", "Dev", "Femi", "Hugo"] { trust(ivy, name) }
    let_pages_catch_up()
    expect tab.texts(css(".score")) == ["3.4"] and tab.is_visible("And 2 more in this circle")
    expect not tab.is_visible("Choose whom you trust")
  })
}

test "a card names three of the friends who link to a reviewer, and the page names them all"
    with scenarios, test_tabs {
  play(() => {
    (street, admin) = (elm_street(), signed_in("admin"))
    ann = street.people["Ann"]
    for name in ["Femi", "Ellen"] { trust(ann, name) }
    for name in ["Ben", "Carla", "Ellen", "Femi"] { trust(street.people[name], "Grace") }
    card = ann.open_tab("/?search=notch")
    page = ann.open_tab("/businesses/{street.business_ids["Top Notch Roofing"]}")
    expect card.texts(css(".score")) == ["5.0"]
    expect chains_in(card) == ["You → Ben, Carla, Dev, or 2 more → Grace"]
    expect chains_in(page) == ["You → Ben, Carla, Dev, Ellen, or Femi → Grace"]

    ids = ["Dev", "Femi"].map(name => id_of(ann, name))
    for id in ids { disable(admin, id) }
    expect chains_in(card) == ["You → Ben, Carla, Dev Account disabled, or 2 more → Grace"]
    expect chains_in(page)
      == ["You → Ben, Carla, Dev Account disabled, Ellen, or Femi Account disabled → Grace"]

    for id in ids { enable(admin, id) }
    trust(ann, "Femi", is_trusted: false)
    expect chains_in(card) == ["You → Ben, Carla, Dev, or 1 more → Grace"]
    trust(ann, "Ellen", is_trusted: false)
    expect chains_in(card) == ["You → Ben, Carla, or Dev → Grace"]
  })
}

// The rating's chains, once the page has caught up.
fn chains_in(tab: BrowserTab) -> List<Text> {
  let_pages_catch_up()
  tab.texts(css(".voices .chain"))
}

test "of equal ratings, the one with more reviewers comes first" with scenarios {
  play(() => {
    (ann, bo, cy) = (joined("Ann"), joined("Bo"), joined("Cy"))
    for name in ["Bo", "Cy"] { trust(ann, name) }
    ids = ["Zed", "Best", "able"].map(name => listed(bo, name))
    for id in ids { review(bo, id, 4) }
    review(cy, ids[0], 4)
    expect ann.send(Server.directory.list()).map(it => Text(it.details.name))
      == ["Zed", "able", "Best"]
  })
}

test "a disabled neighbor's review is only on the cards of those whose circles include them"
    with scenarios, test_tabs {
  play(() => {
    street = moderated()
    mo = street.people["Mo"]
    disable(mo, id_of(mo, "Hugo"))
    for name in ["Ann", "Mo"] {
      card = street.people[name].open_tab("/?search=green")
      expect card.texts(css("h3, .score, .footnote")) == ["Green Thumb", "No reviews yet"]
    }

    desk = mo.open_tab("/listings/{street.business_ids["Green Thumb"]}")
    expect desk.is_visible("Added by Ben · 1 review")
    expect street.people["Ellen"].open_tab("/?search=green").texts(css(".score, .chain"))
      == ["5.0", "You → Hugo Account disabled"]
  })
}

test "README.md's example ends with Ann reading Ben's rating" with scenarios, test_tabs {
  play(() => {
    tab = open_tab("/")
    join_by_form(tab, "Ben")
    tab.click("Add a business")
    tab.type("Business name", "Drip Stop")
    tab.type("Trade", "Plumber")
    tab.click("Add business")
    tab.click("Write a review")
    tab.click("4 stars")
    tab.type("What was the job?", "Fixed a leak")
    tab.click("Post review")
    tab.click("Your menu")
    tab.click("Sign out")

    join_by_form(tab, "Ann")
    expect tab.is_visible("Drip Stop") and tab.count(css(".score")) == 0
    tab.click("Neighbors")
    tab.click("I trust Ben")
    tab.click("Businesses")
    expect tab.texts(css("h3, .score, .chain")) == ["Drip Stop", "4.0", "You → Ben"]
  })
}
