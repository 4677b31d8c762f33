import test_tabs { css }
import server/scenarios
import ./main { play }
import ./helpers/accounts { joined }
import ./helpers/neighborhood { elm_street }

test "a reviewer's page has their reviews, beside what the reader gave" with scenarios, test_tabs {
  play(() => {
    tab = elm_street().people["Ann"].open_tab("/")
    tab.click("Fresh Coat")
    tab.click(css(".review a", text: "You → Ben"))
    expect tab.texts(css(".review a")) == ["Ortiz & Sons", "Fresh Coat"]
      and tab.is_visible("2 reviews")
    expect tab.texts(css(".review .badge")) == ["You gave them 3 stars"]
    expect tab.count(css(".star.lit")) == 10 and tab.is_checked("I trust Ben")

    tab.click("Your menu")
    tab.click("Your reviews")
    expect tab.texts(css(".review .job")) == ["Painted the hallway"]
    tab.visit("/neighbors/nobody")
    expect tab.is_visible("That neighbor isn't here.")
  })
}

test "a neighbor gives their full name and street, and is found by them" with scenarios, test_tabs {
  play(() => {
    own_tab = joined("Sam").open_tab("/account")
    own_tab.type("Your name", "Sam Okafor")
    own_tab.type("Your street (optional)", "Elm Street")
    own_tab.click("Save")
    tab = joined("Ann").open_tab("/neighbors?search=elm")
    expect tab.texts(css(".neighbors .name")) == ["Sam Okafor"]
    expect tab.is_visible("Elm Street · 0 reviews")
  })
}
