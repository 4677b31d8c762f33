// The map on the Neighbors screen. site/src/map_layout.tests has its labels and its spacing.
import test_tabs { BrowserTab, css }
import server/scenarios
import ./main { play }
import ./helpers/accounts { go_by, joined }
import ./helpers/neighborhood { elm_street }
import ./helpers/ticking { trust }

// Where a name is on the map. The reader is in the middle.
fn position(tab: BrowserTab, name: Str) -> (Text, Text) {
  if name == "You" { return ("0", "0") }
  label = css(".map [data-tip={name}] text")
  (tab.attribute(label, "x") else never, tab.attribute(label, "y") else never)
}

fn distance_from_middle(tab: BrowserTab, name: Str) -> F64 {
  spot = position(tab, name)
  (x, y) = (spot.0.to_float() else never, spot.1.to_float() else never)
  (x * x + y * y).sqrt()
}

test "the map has each person on their ring, and a line for each link" with scenarios, test_tabs {
  play(() => {
    tab = elm_street().people["Ann"].open_tab("/neighbors")
    tab.click("I trust Grace")
    expect tab.texts(css(".map .circle-trusted text")) == ["Ben", "Carla", "Dev", "Grace"]
    expect tab.texts(css(".map .circle-trusted_by_friends text")) == ["Ellen", "Femi"]
    expect tab.texts(css(".legend strong")) == ["4", "2"] and tab.count(css(".map line")) == 7
    for (truster, trusted) in [
      ("You", "Grace"), ("Ben", "Ellen"), ("Ben", "Femi"), ("Carla", "Femi"),
    ] {
      ((x1, y1), (x2, y2)) = (position(tab, truster), position(tab, trusted))
      expect tab.count(css(".map line[x1='{x1}'][y1='{y1}'][x2='{x2}'][y2='{y2}']")) == 1
    }

    for (name, ring) in [("Grace", "trusted"), ("Femi", "trusted_by_friends")] {
      radius = tab.attribute(css(".ring.circle-{ring}"), "r") else never
      expect (distance_from_middle(tab, name) - (radius.to_float() else never)).abs() < 0.01
    }

    tab.type("Find a neighbor", "hugo")
    expect tab.texts(css(".neighbors small")) == ["3 reviews", "Outside your circles"]
  })
}

test "the map tells Ben K from Ben, and You Tan from the reader" with scenarios, test_tabs {
  play(() => {
    people = elm_street().people
    go_by(people["Dev"], "Ben K")
    go_by(joined("Tan"), "You Tan")
    trust(people["Dev"], "You Tan")
    expect people["Ann"].open_tab("/neighbors").texts(css(".map text")).sorted()
      == ["Ben", "Ben K", "Carla", "Ellen", "Femi", "Grace", "You", "You T"]
  })
}
