import tasks
import server/scenarios { TestClient, anonymous, checkpoint, wait }
import ./account { joined, signed_in }
import ./main { play }
import ./neighborhood { ElmStreet, elm_street }
import ./neighbors { id_of }
import ./people

// Makes a request, and returns its id.
pub fn asked(asker: TestClient, need: Str = "A leak", trade: Trade = :plumber) -> Text {
  id = asker.send(Server.requests.ask(trade, need))
  wait(1s)
  id
}

// Five neighbors ask in turn. Returns their requests' ids, by their names.
pub fn ask_around(street: ElmStreet) -> Map<Text, Text> {
  Map.of(
    ["Ann", "Hugo", "Grace", "Dev", "Ben"],
    name => (Text(name), asked(street.people[name], "A job for {name}")),
  )
}

fn askers_read_by(reader: TestClient) -> List<Text> {
  reader.send(Server.requests.list()).open.map(it => it.asker.name)
}

test "open requests are in order of the reader's circles, and then newest first" with scenarios {
  play(() => {
    (street, since) = (elm_street(), checkpoint())
    _ = ask_around(street)
    expect askers_read_by(street.people["Ann"]) == ["Ann", "Ben", "Dev", "Grace", "Hugo"]
    expect askers_read_by(street.people["Femi"]) == ["Ben", "Dev", "Grace", "Hugo", "Ann"]
    expect since.outgoing_calls("MAIL").is_empty()
  })
}

test "a visitor can't read a request, or make one" with scenarios {
  play(() => {
    id = asked(joined("Ann"))
    expect anonymous().send(Server.requests.list()) fails e and e.kind is :signed_out
    expect anonymous().send(Server.requests.page(id)) fails e and e.kind is :signed_out
    expect asked(anonymous()) fails e and e.kind is :signed_out
  })
}

test "a need has 1 to 300 characters, and something to see" with scenarios {
  for need in [Text(""), "   ", "é".repeat(301)] { expect Need.of(need) is none }
  play(() => {
    ann = joined("Ann")
    expect asked(ann, "\u{a0}\u{ad}") fails e and e.field == "need"
    id = asked(ann, "é".repeat(300))
    expect ann.send(Server.requests.page(id)).request.need == "é".repeat(300)
  })
}

test "of several requests at once, only as many are accepted as make three" with scenarios {
  play(() => {
    (ann, bo) = (joined("Ann"), joined("Bo"))
    for _ in 0..2 { _ = asked(ann) }
    asking = [copy ann, copy ann, copy ann, bo].map(
      it => it.new_call(Server.requests.ask(:roofer, "A tile"))
    )
    replies = simulate(only: [], () => tasks.map_index(asking.size, i => asking[i].send()))
    expect replies.count(reply => reply.status() == 200) == 2
    expect replies.count(reply => reply.contains("You have 3 open requests.")) == 2
    expect askers_read_by(ann) == ["Ann", "Ann", "Ann", "Bo"]
  })
}

test "a disabled neighbor's request is hidden from everyone until they're enabled" with scenarios {
  play(() => {
    (street, admin) = (elm_street(), signed_in("admin"))
    (id, hugo_id) = (asked(street.people["Hugo"]), id_of(admin, "Hugo"))
    reader = each(copy street.people["Ellen"], copy admin)
    admin.send(Server.people.set_disabled(hugo_id, true))
    expect askers_read_by(reader).is_empty()
    expect reader.send(Server.requests.page(id)) fails e and e.kind is :not_found
    admin.send(Server.people.set_disabled(hugo_id, false))
    expect askers_read_by(reader) == ["Hugo"]
    expect reader.send(Server.requests.page(id)).request.is_open
  })
}
