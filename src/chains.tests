import test_tabs { css }
import server/scenarios { becomes_true }
import ./account { joined }
import ./main { play }
import ./neighbors { trust }

test "each neighbor is shown at their shortest distance, as trust changes"
    with scenarios, test_tabs {
  play(() => {
    (ann, bo, cy, di, _) = (joined("Ann"), joined("Bo"), joined("Cy"), joined("Di"), joined("Ed"))
    for name in ["Cy", "Bo"] { trust(ann, name) }
    for name in ["Ann", "Cy", "Di"] { trust(bo, name) }
    trust(cy, "Di")
    trust(di, "Ed")              // Ed is three steps away, which is too far.
    trust(joined("Flo"), "Ann")  // Trust doesn't run backward.

    tab = ann.open_tab("/neighbors")
    chain = css(".neighbors .chain")
    expect tab.texts(chain) == ["You → Bo", "You → Cy", "You → Bo or Cy → Di"]
    tab.click("I trust Cy")
    expect tab.texts(chain) == ["You → Bo", "You → Bo → Cy", "You → Bo → Di"]
    trust(bo, "Di", is_trusted: false)
    expect becomes_true(5s, () => tab.texts(chain) == ["You → Bo", "You → Bo → Cy"])
  })
}
