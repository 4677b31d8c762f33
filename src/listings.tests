import test_tabs { css }
import server/scenarios { TestClient }
import ./main { play }
import ./helpers/accounts { invited, joined, signed_in }
import ./helpers/reviewing { review, stars_shown }
import ./helpers/tidying { listed, merge_now, seen_now, set_status_now }
import ./helpers/waiting { let_pages_catch_up }

test "a moderator passes one new listing and corrects another" with scenarios, test_tabs {
  play(() => {
    ann = joined("Ann")
    review(ann, listed(ann, "drip stpo"), 5)
    _ = listed(ann, "Able Locks", :locksmith)
    tab = invited("Mo", :moderator).open_tab("/listings")
    expect tab.texts(css(".waiting a")) == ["Able Locks", "drip stpo"]
    tab.click("Able Locks looks fine")
    tab.click("Tidy drip stpo")
    tab.type("Business name", "Drip Stop")
    tab.click("Save details")
    expect tab.is_visible("Added by Ann · 1 review")
    tab.click("Tidy up")
    expect tab.is_visible("All tidy. Nothing is waiting for you.")
    expect tab.texts(css("tbody td"))
      == ["Able Locks", "Locksmith", "", "Open", "0", "Drip Stop", "Plumber", "", "Open", "1"]
  })
}

test "a closed business is found by a search, a removed one isn't, and both come back whole"
    with scenarios, test_tabs {
  play(() => {
    ann = joined("Ann")
    id = listed(ann, "Drip Stop")
    review(ann, id, 5)
    (desk, tab) = (signed_in("admin").open_tab("/listings/{id}"), ann.open_tab("/"))
    desk.click("Mark as closed")
    let_pages_catch_up()
    expect not tab.is_visible("Drip Stop")
    tab.type("Search businesses", "drip")
    expect tab.is_visible("Closed")
    tab.click("Drip Stop")
    expect tab.is_visible("This business has closed.")

    desk.click("Remove")
    expect ann.open_tab("/?search=drip").is_visible("No businesses yet")
    expect stars_shown(ann, id) fails e and e.kind is :not_found
    expect review(joined("Bo"), id, 1) fails e and e.message == "That business isn't listed."
    desk.click("Put back as open")
    expect stars_shown(ann, id) == [5]
  })
}

test "a neighbor can't tidy a listing, even one that they added" with scenarios, test_tabs {
  play(() => {
    ann = joined("Ann")
    id = listed(ann, "Drip Stop")
    seen = seen_now(signed_in("admin"), id)
    renaming = Edit.of(seen.value.details, Details { name: "Mine", trade: :plumber })
    expect ann.send(Server.listings.update(id, renaming)) fails e and e.kind is :forbidden
    expect ann.send(Server.listings.set_status(seen, :removed)) fails e and e.kind is :forbidden
    expect ann.send(Server.listings.mark_checked(seen)) fails e and e.kind is :forbidden
    expect not ann.open_tab("/businesses/{id}").screen().contains("Tidy")
  })
}

test "a moderator can't decide about a listing that another has just changed" with scenarios {
  play(() => {
    (mo, admin) = (invited("Mo", :moderator), signed_in("admin"))
    id = listed(mo, "asdf")
    seen = seen_now(mo, id)
    _ = admin.send(Server.listings.update(id, Edit.of(seen.value.details, Details {
      name: "Drip Stop",
      trade: :plumber,
    })))

    expect mo.send(Server.listings.set_status(seen, :removed)) fails e
      and e.code == "changed_elsewhere"
  })
}

test "a likely duplicate is pointed out as it's typed, and again to the moderators"
    with scenarios, test_tabs {
  play(() => {
    ann = joined("Ann")
    for name in ["Drip Stop", "Able Locks"] { _ = listed(ann, name) }
    tab = ann.open_tab("/add")
    tab.type("Business name", "Dripstop Inc")
    expect tab.texts(css(".similar a")) == ["Drip Stop"]
    tab.type("Trade", "Plumber")
    tab.click("Add business")
    expect signed_in("admin").open_tab("/listings").texts(css(".waiting .warning"))
      == ["May be the same as Dripstop Inc", "May be the same as Drip Stop"]
  })
}

test "the queue points from a new listing to a removed one with its name or phone"
    with scenarios, test_tabs {
  play(() => {
    (admin, dev) = (signed_in("admin"), joined("Dev"))
    removed_id = listed(admin, "Cowboy Pipes", phone: "555-0199")
    set_status_now(admin, removed_id, :removed)
    _ = listed(dev, "Cowboy Pipes")
    _ = listed(dev, "Honest Drains", phone: "(212) 555-0199")
    _ = listed(dev, "Able Locks", phone: "555-0108")

    desk = admin.open_tab("/listings")
    expect desk.texts(css(".waiting div > a")) == ["Able Locks", "Cowboy Pipes", "Honest Drains"]
    expect desk.count(css(".waiting li:first-child strong")) == 0
    for row in [2, 3] {
      warning: Text = ".waiting li:nth-child({row}) strong"
      expect desk.texts(css(warning)) == ["Looks like Cowboy Pipes, which was removed"]
      expect desk.attribute(css("{warning} a"), "href") == "/listings/{removed_id}"
    }
  })
}

// Expects the queue to have these rows, each pointing to just that removed listing, if any.
fn expect_queue(moderator: TestClient, rows: [(Str, Str?)]) {
  desk = moderator.open_tab("/listings")
  expect desk.texts(css(".waiting div > a")) == rows.map(row => Text(row.0))
  for i, (_, removed) in rows {
    warnings = desk.texts(css(".waiting li:nth-child({i + 1}) .danger"))
    expect warnings
      == if removed is some(name) { ["Looks like {name}, which was removed"] } else { [] }
  }
}

test "a removed name that comes back is pointed out, however short it is or whatever it hides"
    with scenarios, test_tabs {
  play(() => {
    (admin, dev) = (signed_in("admin"), joined("Dev"))
    for name in ["ABC", "A-1", "J.R.", "Cowboy Pipes"] {
      set_status_now(admin, listed(admin, name), :removed)
    }

    for name in ["ABC", "A-1", "J.R.", "Cow\u{200b}boy Pipes", "ABC Plumbing"] {
      _ = listed(dev, name)
    }

    expect_queue(admin, [
      ("A-1", "A-1"), ("ABC", "ABC"), ("ABC Plumbing", none),
      ("Cow\u{200b}boy Pipes", "Cowboy Pipes"), ("J.R.", "J.R."),
    ])

    expect admin.open_tab("/listings").count(css(".waiting .warning")) == 0

    tab = dev.open_tab("/add")
    expect tab.count(css(".similar")) == 0
    tab.type("Business name", "abc")
    expect tab.texts(css(".similar a")) == ["ABC"]
  })
}

test "a phone is pointed out even if other digits follow it" with scenarios, test_tabs {
  play(() => {
    (admin, dev) = (signed_in("admin"), joined("Dev"))
    for (name, phone) in [("Cowboy Pipes", "555-0199"), ("Shady Roofs", "555-0188 / 555-0187")] {
      set_status_now(admin, listed(admin, name, phone: phone), :removed)
    }

    _ = listed(dev, "Honest Drains", phone: "555-0199 ext 2")
    _ = listed(dev, "Fine Tiles", phone: "555-0199 (24 hours)")
    _ = listed(dev, "Good Slates", phone: "555-0188")
    _ = listed(dev, "Ortiz & Sons", phone: "555-0102")
    _ = listed(dev, "Able Locks", phone: "(415) 555-0161")
    _ = listed(dev, "Bright Spark", phone: "(415) 555-0162")
    expect_queue(admin, [
      ("Able Locks", none), ("Bright Spark", none), ("Fine Tiles", "Cowboy Pipes"),
      ("Good Slates", "Shady Roofs"), ("Honest Drains", "Cowboy Pipes"), ("Ortiz & Sons", none),
    ])

    // Both of those have 5501992 in their digits.
    expect admin.open_tab("/listings").texts(css(".waiting .warning"))
      == ["May be the same as Honest Drains", "May be the same as Fine Tiles"]

    tab = dev.open_tab("/add")
    tab.type("Phone (optional)", "555-0102 ext 2")
    expect tab.texts(css(".similar a")) == ["Ortiz & Sons"]
  })
}

test "every removed lookalike is named beside a listed one, until it's merged"
    with scenarios, test_tabs {
  play(() => {
    admin = signed_in("admin")
    ids = ["Cowboy Drains", "Cowboy Pipes", "Cowboy Roofs"].map(name => listed(admin, name))
    for i, status in [Status.removed, :removed, :closed] { set_status_now(admin, ids[i], status) }
    _ = listed(joined("Dev"), "Cowboy")
    warnings: List<Text> = [
      "May be the same as Cowboy Roofs",
      "Looks like Cowboy Drains, which was removed",
      "Looks like Cowboy Pipes, which was removed",
    ]
    expect admin.open_tab("/listings").texts(css(".waiting strong")) == warnings
    merge_now(admin, ids[1], ids[2])
    expect admin.open_tab("/listings").texts(css(".waiting strong")) == warnings[..2]
  })
}
