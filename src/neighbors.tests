import tasks
import test_tabs { css }
import server/scenarios { TestClient, kill, start, wait }
import ./main { play }
import ./people
import ./helpers/accounts { id_of, invited, joined, signed_in }

fn trusted_names(truster: TestClient) -> List<Text> {
  truster.send(Server.neighbors.list())
    .filter(it => it.chain.circle is :trusted)
    .map(it => it.chain.name)
}

test "a tick goes one way, lasts through a restart, and can be taken back"
    with scenarios, test_tabs {
  play(() => {
    (ann, _, bo) = (joined("Ann"), joined("Cy"), joined("Bo"))
    tab = ann.open_tab("/neighbors")
    expect tab.texts(css(".neighbors .name")) == ["Admin", "Bo", "Cy"]
    expect tab.screen().contains("They aren't told, but they may still find out.")
    expect tab.screen().contains("Every other neighbor can see whom you've ticked, on your page.")
    tab.click("I trust Bo")
    kill()
    start([])
    expect trusted_names(ann) == ["Bo"] and trusted_names(bo).is_empty()
    tab.reload()
    expect tab.is_checked("I trust Bo") and not tab.is_checked("I trust Cy")
    tab.click("I trust Bo")
    expect trusted_names(ann).is_empty()
  })
}

test "a tick that can't be saved goes back" with scenarios, test_tabs {
  play(() => {
    (tab, _) = (joined("Ann").open_tab("/neighbors"), joined("Bo"))
    tab.reload()
    tab.set_network(:offline)
    tab.click("I trust Bo")
    expect tab.is_checked("I trust Bo")
    wait(1m)
    expect not tab.is_checked("I trust Bo")
  })
}

test "ticks that are made at once, by several people and devices, are all kept" with scenarios {
  play(() => {
    (ann, bo, _) = (joined("Ann"), joined("Bo"), joined("Cy"))
    ticks = [(copy ann, "Bo"), (copy ann, "Cy"), (copy ann, "Bo"), (copy bo, "Cy")]
    ticking = ticks.map(((truster, name)) => Server.neighbors.set_trust(id_of(truster, name), true))
    _ = simulate(only: [], () => tasks.map_index(ticks.size, i => ticks[i].0.send(ticking[i])))
    expect trusted_names(ann) == ["Bo", "Cy"] and trusted_names(bo) == ["Cy"]
  })
}

test "nobody can trust themselves, or someone who hasn't joined" with scenarios {
  play(() => {
    (ann, admin) = (joined("Ann"), signed_in("admin"))
    expect ann.send(Server.neighbors.set_trust(id_of(admin, "Ann"), true)) fails e
      and e.message == "Your own reviews already come first."

    admin.send(Server.people.invite("Bo", "bo@example.com", :neighbor))
    invitee = admin.send(Server.people.list()).first_where(it => it.is_invited) else never
    expect ann.send(Server.neighbors.list()).map(it => it.chain.name) == ["Admin"]
    for id in [copy invitee.id, "nobody"] {
      expect ann.send(Server.neighbors.set_trust(id, true)) fails e and e.kind is :not_found
    }
  })
}

test "someone who was invited is listed once they accept" with scenarios {
  play(() => {
    _ = invited("Bo")
    expect joined("Ann").send(Server.neighbors.list()).map(it => it.chain.name) == ["Admin", "Bo"]
  })
}
