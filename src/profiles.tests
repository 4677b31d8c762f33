import test_tabs { css }
import server/scenarios { TestClient, move_clock, wait }
import ./businesses
import ./directory
import ./main { play }
import ./neighbors
import ./reviews
import ./helpers/accounts { disable, enable, go_by, id_of, joined, signed_in }
import ./helpers/neighborhood { elm_street }
import ./helpers/reviewing { opinion, review, stars_shown }
import ./helpers/ticking { trust }
import ./helpers/tidying { listed, merge_now, separate_now, set_status_now }

test "a reviewer's page has their reviews, beside what the reader gave" with scenarios, test_tabs {
  play(() => {
    tab = elm_street().people["Ann"].open_tab("/")
    tab.click("Fresh Coat")
    tab.click(css(".review a", text: "You → Ben"))
    expect tab.texts(css(".review a")) == ["Ortiz & Sons", "Fresh Coat"]
      and tab.is_visible("2 reviews")
    expect tab.texts(css(".review .badge")) == ["You gave them 3 stars"]
    expect tab.count(css(".star.lit")) == 10 and tab.is_checked("I trust Ben")

    tab.click("Your menu")
    tab.click("Your reviews")
    expect tab.texts(css(".review .job")) == ["Painted the hallway"]
    tab.visit("/neighbors/nobody")
    expect tab.is_visible("That neighbor isn't here.")
  })
}

test "the people whom a neighbor trusts are in order of name, whatever its case or accents"
    with scenarios {
  play(() => {
    (ann, ben) = (joined("Ann"), joined("Ben"))
    for (login, name) in [("zoe", "Zoe"), ("emile", "Émile"), ("al", "al"), ("fay", "Fay")] {
      go_by(joined(login), name)
      trust(ben, name)
    }

    page = ann.send(Server.profiles.page(id_of(ann, "Ben")))
    expect page.trusted.map(it => it.name) == ["al", "Émile", "Fay", "Zoe"]
  })
}

test "the order of two names that sort alike doesn't tell the reader that they were ticked"
    with scenarios {
  play(() => {
    (ann, ben, _) = (joined("Ann"), joined("Ben"), joined("Zoe"))
    go_by(joined("other"), "Zoë")
    expect text_order.sort_key("Zoe") == text_order.sort_key("Zoë")
    if each(false, true) { trust(ben, "Ann") }
    for name in ["Zoe", "Zoë"] { trust(ben, name) }
    if each(false, true) { trust(ben, "Ann", is_trusted: false) }
    page = ann.send(Server.profiles.page(id_of(ann, "Ben")))
    expect page.trusted.map(it => it.name) == ["Zoe", "Zoë"]
  })
}

test "a neighbor gives their full name and street, and is found by them" with scenarios, test_tabs {
  play(() => {
    own_tab = joined("Sam").open_tab("/account")
    own_tab.type("Your name", "Sam Okafor")
    own_tab.type("Your street (optional)", "Elm Street")
    own_tab.click("Save")
    tab = joined("Ann").open_tab("/neighbors?search=elm")
    expect tab.texts(css(".neighbors .name")) == ["Sam Okafor"]
    expect tab.is_visible("Elm Street · 0 reviews")
  })
}

test "a disabled account is hidden from strangers, and nobody's rating changes" with scenarios {
  play(() => {
    (street, admin) = (elm_street(), signed_in("admin"))
    (ann, ben) = (street.people["Ann"], street.people["Ben"])
    (hugo_id, rooter_id) = (id_of(ann, "Hugo"), street.business_ids["Rapid Rooter"])
    bens_directory = ben.send(Server.directory.list())  // Ben reaches Hugo through Ellen.
    var with_marks = copy bens_directory
    for edit entry in with_marks {
      if edit entry.verdict is some(verdict) {
        for edit voice in verdict.voices { voice.chain.is_disabled = voice.chain.id == hugo_id }
      }
    }

    disable(admin, hugo_id)
    expect ben.send(Server.directory.list()) == with_marks and with_marks != bens_directory
    expect stars_shown(ann, rooter_id) == [1]
    expect ann.send(Server.neighbors.list()).all(it => it.chain.id != hugo_id)
    expect ann.send(Server.profiles.page(hugo_id)) fails e and e.kind is :not_found
    expect ann.send(Server.neighbors.set_trust(hugo_id, true)) fails e and e.kind is :not_found

    enable(admin, hugo_id)
    expect ben.send(Server.directory.list()) == bens_directory
    expect stars_shown(ann, rooter_id) == [1, 5]
  })
}

test "only its author sees a review of a removed business, and they can delete it but not change it"
    with scenarios, test_tabs {
  play(() => {
    (admin, ann, ben) = (signed_in("admin"), joined("Ann"), joined("Ben"))
    trust(ann, "Ben")
    (ben_id, cowboy) = (id_of(ann, "Ben"), listed(ben, "Cowboy Pipes"))
    review(ben, listed(ben, "Drip Stop"), 5)
    wait(1m)
    review(ben, cowboy, 1)
    set_status_now(admin, cowboy, :removed)

    for reader in [copy admin, copy ann, copy ben] {
      his_page = reader.open_tab("/neighbors/{ben_id}")
      expect his_page.texts(css(".byline strong")) == ["Drip Stop"]
      expect his_page.is_visible("1 review") and not his_page.received_text().contains("Cowboy")
    }

    tab = ben.open_tab("/your-reviews")
    expect tab.texts(css(".byline strong")) == ["Drip Stop", "Cowboy Pipes"]
    expect tab.texts(css(".review:last-child .badge")) == ["No longer listed"]
    expect tab.count(css(".review .badge")) == 1 and tab.count(css(".review:last-child .lit")) == 1
    expect tab.texts(css(".review a")) == ["Drip Stop"]
    expect tab.texts(css(".review button")) == ["Delete review"]
    expect ben.send(Server.reviews.update(cowboy, Edit.of(opinion(1), opinion(2)))) fails e
      and e.message == "That business isn't listed."

    tab.click("Delete review of Cowboy Pipes")
    tab.click("Delete it")
    expect tab.texts(css(".byline strong")) == ["Drip Stop"]
    set_status_now(admin, cowboy, :open)
    expect stars_shown(ann, cowboy).is_empty()
  })
}

// Ben reviews Able, Best and Cheap, a day apart. This returns their ids.
fn review_three(ben: TestClient) -> List<Text> {
  ["Able", "Best", "Cheap"].map(name => {
    id = listed(ben, name)
    ben.send(Server.reviews.write(id, Opinion { stars: 1, job: "{name}'s job" }))
    move_clock(24h)
    id
  })
}

test "unlisted reviews are newest first, and deleting one warns of an older one that goes too"
    with scenarios, test_tabs {
  play(() => {
    (admin, ben) = (signed_in("admin"), joined("Ben"))
    [able, best, cheap] = review_three(ben) else never
    merge_now(admin, cheap, best)
    for id in [copy best, able] { set_status_now(admin, id, :removed) }

    tab = ben.open_tab("/your-reviews")
    expect tab.texts(css(".byline strong")) == ["Best", "Able"] and tab.count(css(".empty")) == 0
    expect tab.texts(css(".review .job")) == ["Cheap's job", "Able's job"]
    expect tab.texts(css(".byline small")) == ["Mar 3, 2027", "Mar 1, 2027"]
    tab.click("Delete review of Best")
    expect tab.has_text(css("dialog"), "this also deletes what you wrote about “Best's job”.")
    tab.click("Delete it")
    expect tab.texts(css(".byline strong")) == ["Able"]

    separate_now(admin, cheap)
    set_status_now(admin, best, :open)
    expect stars_shown(ben, best).is_empty() and stars_shown(ben, cheap).is_empty()
  })
}

test "if a removed business is merged while its review is being deleted, no other review goes"
    with scenarios, test_tabs {
  play(() => {
    (admin, ben) = (signed_in("admin"), joined("Ben"))
    [able, best, _] = review_three(ben) else never
    set_status_now(admin, best, :removed)
    tab = ben.open_tab("/your-reviews")
    tab.click("Delete review of Best")
    seen = calls.Seen.of(ben.send(Server.reviews.unlisted())[0].own_reviews)
    merge_now(admin, best, able)
    tab.click("Delete it")
    expect ben.send(Server.reviews.delete(best, seen)) fails e and e.code == "changed_elsewhere"
    expect ben.send(Server.businesses.page(able)).own_reviews.size == 2
  })
}
