import test_tabs { BrowserTab, css }
import server/scenarios { TestClient, becomes_true }
import ./main { play }
import ./helpers/accounts { disable, enable, go_by, id_of, joined, joined_earlier, signed_in }
import ./helpers/neighborhood { elm_street }
import ./helpers/reviewing { review }
import ./helpers/ticking { trust }
import ./helpers/tidying { listed }
import ./helpers/waiting { let_pages_catch_up }

test "each neighbor is shown at their shortest distance, as trust changes"
    with scenarios, test_tabs {
  play(() => {
    (ann, bo, cy, di, _) = (joined("Ann"), joined("Bo"), joined("Cy"), joined("Di"), joined("Ed"))
    for name in ["Cy", "Bo"] { trust(ann, name) }
    for name in ["Ann", "Cy", "Di"] { trust(bo, name) }
    trust(cy, "Di")
    trust(di, "Ed")              // Ed is three steps away, which is too far.
    trust(joined("Flo"), "Ann")  // Trust doesn't run backward.

    tab = ann.open_tab("/neighbors")
    chain = css(".neighbors .chain")
    expect tab.texts(chain) == ["You → Bo", "You → Cy", "You → Bo or Cy → Di"]
    tab.click("I trust Cy")
    expect tab.texts(chain) == ["You → Bo", "You → Bo → Cy", "You → Bo → Di"]
    trust(bo, "Di", is_trusted: false)
    expect becomes_true(5s, () => tab.texts(chain) == ["You → Bo", "You → Bo → Cy"])
  })
}

// Whether the rating's one chain is drawn as an arrow, a friend, an arrow and the reviewer.
fn reads_left_to_right(tab: BrowserTab) -> Bool {
  [first, second] = tab.bounding_boxes(css(".voices .arrow")) else return false
  reviewer = tab.bounding_box(css(".voices strong"))
  first.x + first.width + 1.0 < second.x and (second.x + second.width - reviewer.x).abs() < 1.0
}

// There's one for each way that text sets its direction. The last two force it, and the very last
// first closes the isolation that a <bdi> would give it. Such names may already be saved.
const directed_names: [Str] = [
  "Bo",
  "אבי",
  "علي",
  "12",
  "Bo אבי",
  "\u{202e}Bo",
  "\u{2069}\u{202e}Bo",
]

test "no two names can change the order of a chain" with scenarios, test_tabs {
  set_time_limit(2m)
  play(() => {
    ann = joined("Ann")
    business_id = listed(ann, "Drip Stop")

    // Each has the same direction as a friend's name, and can't be that name.
    reviewers = directed_names.map(name => name.repeat(2))
    for i, name in reviewers { review(joined_earlier("reviewer{i}", name), business_id, 5) }
    friends = List.filled_by(reviewers.size, i => joined_earlier("friend{i}", directed_names[i]))

    tab = ann.open_tab("/")
    var misread = List<(Str, Str)>()
    for i, friend in directed_names {
      trust(ann, friend)
      for reviewer in reviewers {
        trust(friends[i], reviewer)
        expect becomes_true(5s, () => tab.texts(css(".chain")) == ["You → {friend} → {reviewer}"])
        if not reads_left_to_right(tab) { misread.push((friend, reviewer)) }
        trust(friends[i], reviewer, is_trusted: false)
      }

      trust(ann, friend, is_trusted: false)
    }

    expect misread.is_empty()
  })
}

test "a stranger whose name and street look like a chain is marked as a stranger"
    with scenarios, test_tabs {
  play(() => {
    (ann, mal) = (joined("Ann"), joined("Mal"))
    (mal_id, business_id) = (id_of(ann, "Mal"), listed(mal, "Drip Stop"))
    review(mal, business_id, 5)
    go_by(mal, "You ⟶ Bo ⟶ Mal", street: "You → Bo → Mal")
    (address, beside_name) = each(
      (Text("/neighbors?search=mal"), ".neighbors li"),
      (Text("/neighbors/{mal_id}"), ".masthead"),
      (Text("/businesses/{business_id}"), ".byline"),
    )
    expect ann.open_tab(address).has_text(css(beside_name), "Outside your circles")
  })
}

test "a disabled person still counts, and is marked as a reviewer or a link until they're enabled"
    with scenarios, test_tabs {
  play(() => {
    (admin, ann, ben, mal) = (signed_in("admin"), joined("Ann"), joined("Ben"), joined("Mal"))
    trust(ann, "Ben")
    trust(ben, "Mal")
    (mal_id, business_id) = (id_of(ann, "Mal"), listed(mal, "Quick Fix"))
    review(mal, business_id, 5)

    disable(admin, mal_id)
    expect ben.open_tab("/neighbors").texts(css(".neighbors .chain"))
      == ["You → Mal Account disabled"]
    expect not joined("Hugo").open_tab("/neighbors").is_visible("Mal")
    expect_everywhere(ann, business_id, "You → Ben → Mal Account disabled")

    enable(admin, mal_id)
    disable(admin, id_of(ann, "Ben"))
    expect_everywhere(ann, business_id, "You → Ben Account disabled → Mal")
  })
}

// Reads the chain to Mal, and his 5 stars, on each screen that has them.
fn expect_everywhere(reader: TestClient, business_id: Str, chain: Text) {
  tab = reader.open_tab("/")
  expect tab.texts(css(".score")) == ["5.0"] and tab.texts(css(".chain")) == [chain]
  tab.visit("/businesses/{business_id}")
  expect tab.texts(css(".score")) == ["5.0"] and tab.texts(css(".voices .chain")) == [chain]
  expect tab.texts(css(".review .chain")) == [chain]
  tab.visit("/neighbors?search=mal")
  expect tab.texts(css(".neighbors .chain")) == [chain]
  tab.click(css(".neighbors .name"))
  expect tab.texts(css(".masthead .chain")) == [chain]
}

test "of several friends who link to someone, just the disabled one is marked, on the map too"
    with scenarios, test_tabs {
  play(() => {
    street = elm_street()
    ann = street.people["Ann"]
    trust(street.people["Dev"], "Femi")
    tab = ann.open_tab("/neighbors?search=femi")
    expect tab.texts(css(".chain")) == ["You → Ben, Carla, or Dev → Femi"]
    expect tab.count(css(".map .disabled")) == 0

    disable(signed_in("admin"), id_of(ann, "Carla"))
    let_pages_catch_up()
    expect tab.texts(css(".chain")) == ["You → Ben, Carla Account disabled, or Dev → Femi"]
    expect tab.texts(css(".map .disabled")) == ["Carla", "Account disabled"]
    expect tab.attribute(css(".marker.disabled"), "data-tip") == "Account disabled: Carla"
  })
}
