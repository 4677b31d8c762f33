import test_tabs { css }
import server/scenarios { TestClient }
import ./account { joined, name_is_taken, signed_in }
import ./businesses { listed }
import ./main { play }
import ./neighborhood { elm_street }
import ./neighbors { id_of, trust }
import ./reviews { review, stars_shown }
import ./directory
import ./people

pub fn go_by(neighbor: TestClient, name: Text, street: Text = "") {
  change = Edit.of(neighbor.send(Server.profiles.introduction()), Introduction { name, street })
  _ = neighbor.send(Server.profiles.introduce(change))
}

test "a reviewer's page has their reviews, beside what the reader gave" with scenarios, test_tabs {
  play(() => {
    tab = elm_street().people["Ann"].open_tab("/")
    tab.click("Fresh Coat")
    tab.click(css(".review a", text: "You → Ben"))
    expect tab.texts(css(".review a")) == ["Ortiz & Sons", "Fresh Coat"]
      and tab.is_visible("2 reviews")
    expect tab.texts(css(".review .badge")) == ["You gave them 3 stars"]
    expect tab.count(css(".star.lit")) == 10 and tab.is_checked("I trust Ben")

    tab.click("Your menu")
    tab.click("Your reviews")
    expect tab.texts(css(".review .job")) == ["Painted the hallway"]
    tab.visit("/neighbors/nobody")
    expect tab.is_visible("That neighbor isn't here.")
  })
}

test "a neighbor gives their full name and street, and is found by them" with scenarios, test_tabs {
  play(() => {
    own_tab = joined("Sam").open_tab("/account")
    own_tab.type("Your name", "Sam Okafor")
    own_tab.type("Your street (optional)", "Elm Street")
    own_tab.click("Save")
    tab = joined("Ann").open_tab("/neighbors?search=elm")
    expect tab.texts(css(".neighbors .name")) == ["Sam Okafor"]
    expect tab.is_visible("Elm Street · 0 reviews")
  })
}

test "a disabled account is hidden from strangers, and nobody's rating changes" with scenarios {
  play(() => {
    (street, admin) = (elm_street(), signed_in("admin"))
    (ann, ben) = (street.people["Ann"], street.people["Ben"])
    (hugo_id, rooter_id) = (id_of(ann, "Hugo"), street.business_ids["Rapid Rooter"])
    bens_directory = ben.send(Server.directory.list())  // Ben reaches Hugo through Ellen.
    var with_marks = copy bens_directory
    for edit entry in with_marks {
      if edit entry.verdict is some(verdict) {
        for edit voice in verdict.voices { voice.chain.is_disabled = voice.chain.id == hugo_id }
      }
    }

    admin.send(Server.people.set_disabled(hugo_id, true))
    expect ben.send(Server.directory.list()) == with_marks and with_marks != bens_directory
    expect stars_shown(ann, rooter_id) == [1]
    expect ann.send(Server.neighbors.list()).all(it => it.chain.id != hugo_id)
    expect ann.send(Server.profiles.page(hugo_id)) fails e and e.kind is :not_found
    expect ann.send(Server.neighbors.set_trust(hugo_id, true)) fails e and e.kind is :not_found

    admin.send(Server.people.set_disabled(hugo_id, false))
    expect ben.send(Server.directory.list()) == bens_directory
    expect stars_shown(ann, rooter_id) == [1, 5]
  })
}

test "a neighbor can't pass for another, for the reader or for a chain" with scenarios, test_tabs {
  play(() => {
    (ann, _, dev) = (joined("Ann"), joined("Ben"), joined("Dev"))
    for name in ["Ben", "Dev"] { trust(ann, name) }
    review(dev, listed(dev, "Drip Stop"), 5)
    tab = dev.open_tab("/account")
    for (name, refusal) in [
      ("Ben", name_is_taken),
      ("you", "“You” is what each reader is called. Choose another name."),
      (" bEN ", name_is_taken),
      ("Ben → Carla", "A name can't have “→”, which shows who trusts whom."),
      ("B\u{200b}en", name_is_taken),
    ] {
      tab.type("Your name", name)
      tab.click("Save")
      expect ann.open_tab("/").texts(css(".chain")) == ["You → Dev"]
      expect tab.is_visible(refusal)
    }

    for name in ["DEV", "Ben K", "Young"] {
      tab.type("Your name", name)
      tab.click("Save")
      expect ann.open_tab("/").texts(css(".chain")) == ["You → {name}"]
    }
  })
}
