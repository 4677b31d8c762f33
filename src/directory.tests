import test_tabs { css, open_tab }
import server/scenarios { anonymous, wait }
import ./account { join_by_form, joined }
import ./neighborhood { elm_street }
import ./businesses { listed }
import ./main { play }
import ./neighbors { trust }
import ./reviews { review }

test "the directory is for those who have joined, and a sign-out clears every tab"
    with scenarios, test_tabs {
  play(() => {
    expect anonymous().send(Server.directory.list()) fails e and e.kind is :signed_out
    tab = open_tab("/")
    join_by_form(tab, "ann")
    expect tab.is_visible("No businesses yet")
    other_tab = open_tab("/")
    other_tab.click("Your menu")
    other_tab.click("Sign out")
    expect tab.is_visible("Sign in") and not tab.is_visible("No businesses yet")
  })
}

test "businesses are in order of circle, and then of rating" with scenarios, test_tabs {
  play(() => {
    tab = elm_street().people["Ann"].open_tab("/")
    expect tab.texts(css(".group.circle-you h3")) == ["Fresh Coat"]
    expect tab.texts(css(".group.circle-trusted h3"))
      == ["Ortiz & Sons", "Bright Spark", "Rapid Rooter"]
    expect tab.texts(css(".group.circle-trusted_by_friends h3"))
      == ["Top Notch Roofing", "Drip Stop"]
    expect tab.texts(css(".group.circle-outside h3")) == ["Able Locks", "Green Thumb"]
    expect tab.texts(css(".score")) == ["3.0", "4.7", "4.0", "1.0", "5.0", "4.5"]
    expect tab.texts(css(".group.circle-trusted_by_friends .chain"))
      == ["You → Dev → Grace", "You → Ben → Ellen", "You → Ben or Carla → Femi"]
    expect tab.texts(css(".footnote")) == [
      "1 review from farther away, not counted",
      "2 reviews from farther away, not counted",
      "1 review from farther away, not counted",
      "No reviews yet",
      "1 review from outside your circles",
    ]
  })
}

test "a search and a trade narrow the list together, and last through a reload"
    with scenarios, test_tabs {
  play(() => {
    tab = elm_street().people["Ann"].open_tab("/")
    tab.click("Plumber")
    expect tab.texts(css("h3")) == ["Ortiz & Sons", "Rapid Rooter", "Drip Stop"]
    tab.type("Search businesses", "DRAINS leak")
    wait(1s)
    tab.reload()
    expect tab.texts(css("h3")) == ["Drip Stop"]
    tab.click("Roofer")
    expect tab.is_visible("No business matches that.")
  })
}

test "a newcomer has no ratings until they trust someone" with scenarios, test_tabs {
  play(() => {
    (_, ivy) = (elm_street(), joined("Ivy"))
    tab = ivy.open_tab("/?search=ortiz")
    expect tab.count(css(".score")) == 0 and tab.is_visible("Choose whom you trust")
    for name in ["Ben", "Carla", "Dev", "Femi", "Hugo"] { trust(ivy, name) }
    wait(3s)
    expect tab.texts(css(".score")) == ["3.4"] and tab.is_visible("And 2 more in this circle")
    expect not tab.is_visible("Choose whom you trust")
  })
}

test "of equal ratings, the one with more reviewers comes first" with scenarios {
  play(() => {
    (ann, bo, cy) = (joined("Ann"), joined("Bo"), joined("Cy"))
    for name in ["Bo", "Cy"] { trust(ann, name) }
    ids = ["Zed", "Best", "able"].map(name => listed(bo, name))
    for id in ids { review(bo, id, 4) }
    review(cy, ids[0], 4)
    expect ann.send(Server.directory.list()).map(it => Text(it.details.name))
      == ["Zed", "able", "Best"]
  })
}
