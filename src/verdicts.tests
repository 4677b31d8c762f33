import test_tabs { BrowserTab, css }
import server/scenarios
import ./main { play }
import ./helpers/accounts { joined }
import ./helpers/reviewing { review }
import ./helpers/ticking { trust }
import ./helpers/tidying { listed }
import ./helpers/waiting { let_pages_catch_up }

// The score, its source and its chains, once the page has caught up.
fn verdict_in(tab: BrowserTab) -> List<Text> {
  let_pages_catch_up()
  [".score", ".source", ".chain"].flat_map(part => tab.texts(css(".verdict-card {part}")))
}

test "each nearer circle takes over the rating, on a page that's already open"
    with scenarios, test_tabs {
  play(() => {
    (ann, bo, cy, di, ed) = (joined("Ann"), joined("Bo"), joined("Cy"), joined("Di"), joined("Ed"))
    for name in ["Bo", "Cy"] { trust(ann, name) }
    for name in ["Ann", "Cy", "Di"] { trust(bo, name) }
    for name in ["Di", "Ed"] { trust(cy, name) }
    id = listed(ann, "Drip Stop")
    tab = ann.open_tab("/businesses/{id}")

    review(joined("Mal"), id, 5)
    trust(di, "Mal")
    expect verdict_in(tab) == ["No rating, since nobody in your circles has reviewed them."]

    // Two chains lead to Di. If she counted twice, this would be 4.0.
    review(di, id, 5)
    review(ed, id, 2)
    expect verdict_in(tab) == [
      "3.5",
      "From 2 people trusted by neighbors you trust.",
      "You → Bo or Cy → Di",
      "You → Cy → Ed",
    ]
    expect tab.count(css(".voices li:first-child .lit")) == 5
    expect tab.count(css(".voices li:last-child .lit")) == 2

    review(cy, id, 1)
    expect verdict_in(tab) == ["1.0", "From 1 neighbor you trust.", "You → Cy"]
    expect tab.texts(css(".circle-heading .badge"))
      == ["Sets your rating", "Not counted", "Not counted"]

    review(ann, id, 4)
    expect verdict_in(tab) == ["4.0", "From your own review.", "You"]
    expect verdict_in(bo.open_tab("/businesses/{id}"))
      == ["3.3", "From 3 neighbors you trust.", "You → Ann", "You → Cy", "You → Di"]
  })
}
