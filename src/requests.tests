import tasks
import test_tabs { css }
import time
import server/saved_state
import server/scenarios { TestClient, anonymous, checkpoint, kill, move_clock, start, wait }
import ./main { play }
import ./recommendations
import ./helpers/accounts { disable, enable, id_of, invited, joined, signed_in }
import ./helpers/neighborhood { answered, ask_around, elm_street }
import ./helpers/requesting { asked, recommend_as }
import ./helpers/ticking { trust }
import ./helpers/waiting { let_pages_catch_up }

fn askers_read_by(reader: TestClient) -> List<Text> {
  reader.send(Server.requests.list()).open.map(it => it.asker.name)
}

test "open requests are in order of the reader's circles, and then newest first" with scenarios {
  play(() => {
    (street, since) = (elm_street(), checkpoint())
    _ = ask_around(street)
    expect askers_read_by(street.people["Ann"]) == ["Ann", "Ben", "Dev", "Grace", "Hugo"]
    expect askers_read_by(street.people["Femi"]) == ["Ben", "Dev", "Grace", "Hugo", "Ann"]
    expect since.outgoing_calls("MAIL").is_empty()
  })
}

test "a visitor can't read a request, or make one" with scenarios {
  play(() => {
    id = asked(joined("Ann"))
    expect anonymous().send(Server.requests.list()) fails e and e.kind is :signed_out
    expect anonymous().send(Server.requests.page(id)) fails e and e.kind is :signed_out
    expect asked(anonymous()) fails e and e.kind is :signed_out
  })
}

test "a need has 1 to 300 characters, and something to see" with scenarios {
  for need in [Text(""), "   ", "é".repeat(301)] { expect Need.of(need) is none }
  play(() => {
    ann = joined("Ann")
    expect asked(ann, "\u{a0}\u{ad}") fails e and e.field == "need"
    id = asked(ann, "é".repeat(300))
    expect ann.send(Server.requests.page(id)).request.need == "é".repeat(300)
  })
}

test "of several requests at once, only as many are accepted as make three" with scenarios {
  play(() => {
    (ann, bo) = (joined("Ann"), joined("Bo"))
    for _ in 0..2 { _ = asked(ann) }
    asking = [copy ann, copy ann, copy ann, bo].map(
      it => it.new_call(Server.requests.ask(:roofer, "A tile"))
    )
    replies = simulate(only: [], () => tasks.map_index(asking.size, i => asking[i].send()))
    expect replies.count(reply => reply.status() == 200) == 2
    expect replies.count(reply => reply.contains("You have 3 open requests.")) == 2
    expect askers_read_by(ann) == ["Ann", "Ann", "Ann", "Bo"]
  })
}

test "a disabled neighbor's request is hidden from everyone until they're enabled" with scenarios {
  play(() => {
    (street, admin) = (elm_street(), signed_in("admin"))
    (id, hugo_id) = (asked(street.people["Hugo"]), id_of(admin, "Hugo"))
    reader = each(copy street.people["Ellen"], copy admin)
    disable(admin, hugo_id)
    expect askers_read_by(reader).is_empty()
    expect reader.send(Server.requests.page(id)) fails e and e.kind is :not_found
    enable(admin, hugo_id)
    expect askers_read_by(reader) == ["Hugo"]
    expect reader.send(Server.requests.page(id)).request.is_open
  })
}

test "while its asker is disabled, nobody can delete a request or withdraw from it" with scenarios {
  play(() => {
    (street, admin) = (answered(), signed_in("admin"))
    (id, ann_id) = (street.request_ids["Ann"], id_of(admin, "Ann"))
    withdrawing =
      Server.recommendations.withdraw(id, calls.Seen.of(street.business_ids["Ortiz & Sons"]))
    disable(admin, ann_id)
    expect street.people["Dev"].send(withdrawing) fails e and e.kind is :not_found
    expect admin.send(Server.requests.delete(id)) fails e and e.kind is :not_found

    enable(admin, ann_id)
    street.people["Dev"].send(withdrawing)
    admin.send(Server.requests.delete(id))
  })
}

test "only the asker can close a request, which makes room and leaves it readable" with scenarios {
  play(() => {
    (ann, ben, mo) = (joined("Ann"), joined("Ben"), invited("Mo", :moderator))
    (first, second, _) = (asked(ann), asked(ann), asked(ann))
    expect asked(ann) fails e and e.message == "You have 3 open requests. Close one to ask again."
    for other in [copy ben, mo] {
      expect other.send(Server.requests.close(first)) fails e and e.kind is :forbidden
    }

    for id in [copy second, copy first] { ann.send(Server.requests.close(id)) }
    _ = asked(ann)
    expect ann.send(Server.requests.list()).own_closed.map(it => it.id) == [second, first]
    expect askers_read_by(ben) == ["Ann", "Ann"]
    expect ben.send(Server.requests.list()).own_closed.is_empty()
    expect not ben.send(Server.requests.page(first)).request.is_open
  })
}

test "the asker or a moderator can delete a request, and nobody else" with scenarios {
  play(() => {
    (ann, ben, mo) = (joined("Ann"), joined("Ben"), invited("Mo", :moderator))
    id = asked(ann)
    expect ben.send(Server.requests.delete(id)) fails e and e.kind is :forbidden
    each(copy ann, mo).send(Server.requests.delete(id))
    expect ann.send(Server.requests.page(id)) fails e and e.kind is :not_found
  })
}

fn ask_at(edit db: State, moment: Str, times: Int = 1) {
  var tx = saved_state.fake_tx("ann", time.parse(moment) else never)
  for _ in 0..times { _ = ask(edit db, edit tx, :plumber, "x".repeat(300)) }
}

test "a request is one of the asker's three for just 30 days, with no job to close it" {
  var db = State {}
  ask_at(edit db, "2027-03-01T09:00:00Z", times: 3)
  expect ask_at(edit db, "2027-03-31T08:59:59.999Z") fails _
  ask_at(edit db, "2027-03-31T09:00:00Z")
}

test "a request expires while the server is stopped, and setting the clock back doesn't reopen it"
    with scenarios {
  play(() => {
    id = asked(joined("Ann"))
    move_clock(720h - 1m)
    expect signed_in("Ann").send(Server.requests.page(id)).request.is_open
    kill()
    wait(1m)
    start([])
    ann = signed_in("Ann")
    expect not ann.send(Server.requests.page(id)).request.is_open
    wait(2s)  // for the job that saves it as closed
    move_clock(-24h)
    lists = ann.send(Server.requests.list())
    expect lists.open.is_empty() and lists.own_closed.map(it => it.id) == [id]
  })
}

test "a neighbor asks from the directory, with its trade, after being told of mistakes"
    with scenarios, test_tabs {
  play(() => {
    street = elm_street()
    tab = street.people["Ann"].open_tab("/?trade=roofer")
    tab.click("Ask the neighbors")
    expect tab.has_text(css("hgroup"), "Every neighbor can read your request.")
    for need in [Text("   "), "x".repeat(301)] {
      tab.type("What do you need?", need)
      tab.click("Post request")
      expect tab.is_visible("Say what you need, in up to 300 characters.")
    }

    tab.type("What do you need?", "A loose tile")
    tab.click("Post request")
    expect tab.title() == "Request: Roofer" and tab.texts(css(".need")) == ["A loose tile"]

    friend = street.people["Ellen"].open_tab("/requests")
    expect friend.texts(css(".request .chain")) == ["You → Hugo → Ann"]
    expect friend.texts(css(".byline small")) == ["Mar 1, 2027"]
    friend.click(css(".subject"))
    expect friend.is_visible("A loose tile") and friend.count(css(".question button")) == 0
    expect street.people["Dev"].open_tab("/requests")
      .has_text(css(".request"), "Outside your circles")
  })
}

test "a request is closed by its asker and deleted by a moderator, who are each asked first"
    with scenarios, test_tabs {
  play(() => {
    ann = joined("Ann")
    id = asked(ann)
    (tab, office) =
      (ann.open_tab("/requests/{id}"), invited("Mo", :moderator).open_tab("/requests/{id}"))
    expect office.texts(css(".question button")) == ["Delete request"]
    tab.click("Close request")
    tab.click("Close it")
    expect tab.is_visible("This request is closed.") and not tab.is_visible("Close request")
    tab.click("Requests")
    expect tab.is_visible("Nobody is asking just now.")

    office.click("Delete request")
    office.click("Cancel")
    let_pages_catch_up()
    expect tab.texts(css(".closed-requests .need")) == ["A leak"]
    office.click("Delete request")
    office.click("Delete it")
    expect office.address() == "/requests"
    let_pages_catch_up()
    expect tab.count(css(".request")) == 0
  })
}

test "the navigation counts what the reader's circles have asked, and shows no zero"
    with scenarios, test_tabs {
  play(() => {
    street = elm_street()
    (ids, count) = (ask_around(street), css("nav .unanswered"))
    expect street.people["Ann"].open_tab("/").texts(count) == ["3"]
    expect street.people["Femi"].open_tab("/").count(count) == 0

    tab = street.people["Hugo"].open_tab("/")
    expect tab.texts(count) == ["3"]
    recommend_as(street.people["Hugo"], ids["Ann"], street.business_ids["Rapid Rooter"])
    let_pages_catch_up()
    expect tab.texts(count) == ["2"]

    devs = street.people["Dev"].open_tab("/requests")
    expect devs.texts(count) == ["1"]
    before = devs.screen()
    trust(street.people["Ann"], "Dev", is_trusted: false)
    devs.reload()
    expect devs.screen() == before
  })
}

test "a request isn't counted while the reader has a hidden recommendation on it" with scenarios {
  play(() => {
    street = answered()
    street.change_stars("Hugo", "Rapid Rooter", 1)
    expect street.people["Hugo"].send(Server.requests.unanswered_count()) == 2
  })
}
