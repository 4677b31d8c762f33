// What a reader is shown of whom a neighbor trusts.
import test_tabs { BrowserTab, css, open_tab }
import extra/text_order
import server/scenarios { anonymous, becomes_true }
import ./main { play }
import ./profiles
import ./helpers/accounts { disable, enable, go_by, id_of, invited, joined, signed_in }
import ./helpers/neighborhood { ElmStreet, elm_street }
import ./helpers/ticking { trust }

const outside = "Outside your circles"

fn address_of(name: Str) -> Href { "/neighbors/{id_of(signed_in("admin"), name)}" }

fn page_of(street: ElmStreet, name: Str, reader: Str) -> BrowserTab {
  street.people[reader].open_tab(address_of(name))
}

fn heading(tab: BrowserTab) -> Text { tab.texts(css(".trusted h2")).join("") }
fn names(tab: BrowserTab) -> List<Text> { tab.texts(css(".trusted .name")) }
fn connections(tab: BrowserTab) -> List<Text> { tab.texts(css(".trusted li small")) }

fn lists_nobody(tab: BrowserTab) -> Bool {
  tab.is_visible("There's nobody to list.") and names(tab).is_empty()
}

test "a neighbor's page lists whom they trust, with the reader's own chains and a link to each"
    with scenarios, test_tabs {
  play(() => {
    tab = page_of(elm_street(), "Carla", reader: "Ann")
    expect heading(tab) == "Whom Carla trusts 1" and not lists_nobody(tab)
    expect names(tab) == ["Femi"] and connections(tab) == ["You → Ben or Carla → Femi"]
    tab.click(css(".trusted .name"))
    expect heading(tab) == "Whom Femi trusts" and lists_nobody(tab)
    tab.visit(address_of("Ellen"))
    expect names(tab) == ["Hugo"] and connections(tab) == [outside]
  })
}

// What each row on the Neighbors screen says under its name, by that name.
fn summaries(tab: BrowserTab) -> Map<Text, Text> {
  Map.of(
    tab.texts(css(".neighbors .name, .name + small")).chunks(2).list(),
    row => (row[0], row[1]),
  )
}

test "each row on the Neighbors screen has the number, and no zero" with scenarios, test_tabs {
  play(() => {
    _ = elm_street()
    tab = invited("Mo", :moderator).open_tab("/neighbors")
    expect summaries(tab).map((name, line) => "{name}: {line}") == [
      "Admin: 0 reviews",
      "Ann: 1 review · trusts 3",
      "Ben: 2 reviews · trusts 4",
      "Carla: 2 reviews · trusts 1",
      "Dev: 2 reviews · trusts 1",
      "Ellen: 1 review · trusts 1",
      "Femi: 2 reviews",
      "Grace: 1 review · trusts 1",
      "Hugo: 3 reviews · trusts 1",
    ]
  })
}

test "a row doesn't count the reader, or a disabled person outside their circles"
    with scenarios, test_tabs {
  play(() => {
    (street, admin) = (elm_street(), signed_in("admin"))
    femi_id = id_of(admin, "Femi")
    disable(admin, femi_id)
    anns = summaries(street.people["Ann"].open_tab("/neighbors"))
    expect anns["Ben"] == "2 reviews · trusts 3" and anns["Hugo"] == "3 reviews"
    expect anns["Carla"] == "2 reviews · trusts 1"

    tab = street.people["Grace"].open_tab("/neighbors")
    expect summaries(tab)["Carla"] == "2 reviews"
      and summaries(tab)["Ben"] == "2 reviews · trusts 3"
    enable(admin, femi_id)
    expect becomes_true(5s, () => summaries(tab)["Ben"] == "2 reviews · trusts 4")
  })
}

test "the list is there before a tick, which only changes its chains" with scenarios, test_tabs {
  play(() => {
    tab = page_of(elm_street(), "Ben", reader: "Dev")
    four: List<Text> = ["Ann", "Carla", "Ellen", "Femi"]
    expect names(tab) == four and connections(tab) == four.map(_ => Text(outside))
    tab.click("I trust Ben")
    expect names(tab) == four and connections(tab) == four.map(name => "You → Ben → {name}")
  })
}

test "the list follows the neighbor's ticks" with scenarios, test_tabs {
  play(() => {
    street = elm_street()
    tab = page_of(street, "Ben", reader: "Hugo")
    expect names(tab) == ["Ann", "Carla", "Ellen", "Femi"]
    expect connections(tab) == ["You → Ann", "You → Ann → Carla", outside, outside]
    trust(street.people["Ben"], "Ellen", is_trusted: false)
    trust(street.people["Ben"], "Grace")
    expect becomes_true(5s, () => names(tab) == ["Ann", "Carla", "Femi", "Grace"])
    expect heading(tab) == "Whom Ben trusts 4"
  })
}

test "a disabled person is only listed inside the reader's circles, even for a moderator"
    with scenarios, test_tabs {
  play(() => {
    (street, admin) = (elm_street(), signed_in("admin"))
    femi_id = id_of(admin, "Femi")
    disable(admin, femi_id)
    anns = page_of(street, "Carla", reader: "Ann")
    expect names(anns) == ["Femi"]
    expect connections(anns) == ["You → Ben or Carla → Femi Account disabled"]

    tab = each(copy street.people["Grace"], invited("Mo", :moderator)).open_tab(address_of("Carla"))
    expect lists_nobody(tab)
    tab.visit(address_of("Ben"))
    expect names(tab) == ["Ann", "Carla", "Ellen"] and heading(tab) == "Whom Ben trusts 3"
    expect not tab.received_text().contains(femi_id)

    enable(admin, femi_id)
    expect becomes_true(5s, () => heading(tab) == "Whom Ben trusts 4")
  })
}

test "a neighbor's page reads the same whether or not they trust the reader"
    with scenarios, test_tabs {
  play(() => {
    street = elm_street()
    (bens, hugos) = (page_of(street, "Ben", reader: "Ann"), page_of(street, "Hugo", reader: "Ann"))
    expect names(bens) == ["Carla", "Ellen", "Femi"] and heading(bens) == "Whom Ben trusts 3"
    expect lists_nobody(hugos)
    for (name, tab) in [("Ben", bens), ("Hugo", hugos)] {
      expect tab.is_visible("You're never listed or counted here, whether or not they trust you.")
      before = tab.screen()
      trust(street.people[name], "Ann", is_trusted: false)
      tab.reload()
      expect tab.screen() == before
    }
  })
}

test "the reader's own page has the list, and a visitor is shown no names"
    with scenarios, test_tabs {
  play(() => {
    tab = elm_street().people["Ann"].open_tab("/your-reviews")
    tab.click("See your page, and whom you trust")
    expect heading(tab) == "Whom you trust 3" and names(tab) == ["Ben", "Carla", "Dev"]
    expect tab.address() == "{address_of("Ann")}" and not tab.screen().contains("never listed")

    visitors = open_tab(tab.address(), browser: "visitor")
    expect visitors.is_visible("Sign in")
    for name in ["Ann", "Ben", "Carla", "Dev"] { expect not visitors.screen().contains(name) }
    asking = Server.profiles.page(id_of(signed_in("admin"), "Ann"))
    expect anonymous().send(asking) fails e and e.kind is :signed_out
  })
}

test "on a phone, a long list comes after the reviews, and a link leads to it"
    with scenarios, test_tabs {
  set_time_limit(2m)
  play(() => {
    street = elm_street()
    for number in 0..12 {
      _ = joined("Neighbor{number}")
      trust(street.people["Ben"], "Neighbor{number}")
    }

    tab = page_of(street, "Ben", reader: "Dev")
    tab.resize(390, 800)
    expect names(tab).size == 16 and not tab.overflows_horizontally(css("html"))
    expect tab.bounding_boxes(css(".review")).map(box => box.y < 700.0) == [true, true]
    tab.click(css("a", text: "Whom Ben trusts"))
    expect becomes_true(5s, () => 50.0 < tab.bounding_box(css(".trusted h2")).y < 200.0)
  })
}

test "the people whom a neighbor trusts are in order of name, whatever its case or accents"
    with scenarios {
  play(() => {
    (ann, ben) = (joined("Ann"), joined("Ben"))
    for (login, name) in [("zoe", "Zoe"), ("emile", "Émile"), ("al", "al"), ("fay", "Fay")] {
      go_by(joined(login), name)
      trust(ben, name)
    }

    page = ann.send(Server.profiles.page(id_of(ann, "Ben")))
    expect page.trusted.map(it => it.name) == ["al", "Émile", "Fay", "Zoe"]
  })
}

test "the order of two names that sort alike doesn't tell the reader that they were ticked"
    with scenarios {
  play(() => {
    (ann, ben, _) = (joined("Ann"), joined("Ben"), joined("Zoe"))
    go_by(joined("other"), "Zoë")
    expect text_order.sort_key("Zoe") == text_order.sort_key("Zoë")
    if each(false, true) { trust(ben, "Ann") }
    for name in ["Zoe", "Zoë"] { trust(ben, name) }
    if each(false, true) { trust(ben, "Ann", is_trusted: false) }
    page = ann.send(Server.profiles.page(id_of(ann, "Ben")))
    expect page.trusted.map(it => it.name) == ["Zoe", "Zoë"]
  })
}
