import test_tabs { css }
import server/scenarios
import ./account { joined, signed_in }
import ./main { play }
import ./neighborhood { elm_street }
import ./neighbors { id_of }
import ./reviews { stars_shown }
import ./directory
import ./people

test "a reviewer's page has their reviews, beside what the reader gave" with scenarios, test_tabs {
  play(() => {
    tab = elm_street().people["Ann"].open_tab("/")
    tab.click("Fresh Coat")
    tab.click(css(".review a", text: "You → Ben"))
    expect tab.texts(css(".review a")) == ["Ortiz & Sons", "Fresh Coat"]
      and tab.is_visible("2 reviews")
    expect tab.texts(css(".review .badge")) == ["You gave them 3 stars"]
    expect tab.count(css(".star.lit")) == 10 and tab.is_checked("I trust Ben")

    tab.click("Your menu")
    tab.click("Your reviews")
    expect tab.texts(css(".review .job")) == ["Painted the hallway"]
    tab.visit("/neighbors/nobody")
    expect tab.is_visible("That neighbor isn't here.")
  })
}

test "a neighbor gives their full name and street, and is found by them" with scenarios, test_tabs {
  play(() => {
    own_tab = joined("Sam").open_tab("/account")
    own_tab.type("Your name", "Sam Okafor")
    own_tab.type("Your street (optional)", "Elm Street")
    own_tab.click("Save")
    tab = joined("Ann").open_tab("/neighbors?search=elm")
    expect tab.texts(css(".neighbors .name")) == ["Sam Okafor"]
    expect tab.is_visible("Elm Street · 0 reviews")
  })
}

test "a disabled account is hidden from strangers, and nobody's rating changes" with scenarios {
  play(() => {
    (street, admin) = (elm_street(), signed_in("admin"))
    (ann, ben) = (street.people["Ann"], street.people["Ben"])
    (hugo_id, rooter_id) = (id_of(ann, "Hugo"), street.business_ids["Rapid Rooter"])
    bens_directory = ben.send(Server.directory.list())  // Ben reaches Hugo through Ellen.

    admin.send(Server.people.set_disabled(hugo_id, true))
    expect ben.send(Server.directory.list()) == bens_directory
    expect stars_shown(ann, rooter_id) == [1]
    expect ann.send(Server.neighbors.list()).all(it => it.chain.id != hugo_id)
    expect ann.send(Server.profiles.page(hugo_id)) fails e and e.kind is :not_found
    expect ann.send(Server.neighbors.set_trust(hugo_id, true)) fails e and e.kind is :not_found

    admin.send(Server.people.set_disabled(hugo_id, false))
    expect stars_shown(ann, rooter_id) == [1, 5]
  })
}
