import test_tabs { open_tab }
import server/scenarios { anonymous, checkpoint, wait }
import ./account
import ./directory
import ./main { play }
import ./neighbors
import ./people
import ./profiles
import ./reset
import ./helpers/accounts {
  disable, enable, id_of, invited, mailed_code, send_invitation, signed_in,
}
import ./helpers/neighborhood { elm_street }
import ./helpers/reviewing { stars_shown }

test "an admin invites someone as a moderator, demotes them, and disables them"
    with scenarios, test_tabs {
  play(() => {
    (office, since) = (signed_in("admin").open_tab("/account"), checkpoint())
    office.click("Accounts")
    office.type("Their name", "ann")
    office.type("Their email", "ann@example.com")
    office.type("Their role", "moderator")
    office.click("Invite")
    anonymous().send(Server.reset.set_password(mailed_code("ann", since), "a-password"))

    ann = signed_in("ann")
    expect ann.send(Server.people.list()).size == 2
    office.click("Change ann@example.com")
    office.click("Make neighbor")
    expect ann.send(Server.people.list()) fails e and e.kind is :forbidden
    office.click("Change ann@example.com")
    office.click("Disable")
    expect ann.send(Server.people.list()) fails e and e.kind is :signed_out
  })
}

test "moderators can't give a role, or change their equals or an admin" with scenarios {
  play(() => {
    (ann, _) = (invited("ann", :moderator), invited("bo", :moderator))
    inviting = Server.people.invite("cy", "cy@example.com", :moderator)
    expect ann.send(inviting) fails e and e.kind is :forbidden
    for person in ann.send(Server.people.list()) {
      expect disable(ann, person.id) fails e and e.kind is :forbidden
    }
  })
}

test "an admin can disable another, even the first, but not themselves" with scenarios {
  play(() => {
    (ann, first) = (invited("ann", :admin), signed_in("admin"))
    ann_id = id_of(first, "ann")
    disable(ann, id_of(ann, "Admin"))
    expect first.send(Server.people.list()) fails e and e.kind is :signed_out
    expect disable(ann, ann_id) fails e and e.kind is :forbidden
  })
}

test "inviting someone again corrects their name, but only until they've joined" with scenarios {
  play(() => {
    admin = signed_in("admin")
    admin.send(Server.people.invite("Bob", "bo@example.com", :neighbor))
    wait(1m)
    (bo, bo_id) = (invited("Bo"), id_of(admin, "Bo"))
    expect admin.post_call(Server.people.invite("Mal", "bo@example.com", :neighbor)).status() == 409
    expect admin.post_call(Server.people.withdraw(bo_id)).status() == 409
    expect bo.send(Server.account.my_name()) == "Bo"
  })
}

test "disabling or enabling someone whose invitation was withdrawn is refused" with scenarios {
  play(() => {
    admin = signed_in("admin")
    id = send_invitation(admin, "Bo")
    admin.send(Server.people.withdraw(id))
    expect admin.post_call(Server.people.set_disabled(id, each(true, false))).status() == 404
  })
}

test "a disabled account is hidden from strangers, and nobody's rating changes" with scenarios {
  play(() => {
    (street, admin) = (elm_street(), signed_in("admin"))
    (ann, ben) = (street.people["Ann"], street.people["Ben"])
    (hugo_id, rooter_id) = (id_of(ann, "Hugo"), street.business_ids["Rapid Rooter"])
    bens_directory = ben.send(Server.directory.list())  // Ben reaches Hugo through Ellen.
    var with_marks = copy bens_directory
    for edit entry in with_marks {
      if edit entry.verdict is some(verdict) {
        for edit voice in verdict.voices { voice.chain.is_disabled = voice.chain.id == hugo_id }
      }
    }

    disable(admin, hugo_id)
    expect ben.send(Server.directory.list()) == with_marks and with_marks != bens_directory
    expect stars_shown(ann, rooter_id) == [1]
    expect ann.send(Server.neighbors.list()).all(it => it.chain.id != hugo_id)
    expect ann.send(Server.profiles.page(hugo_id)) fails e and e.kind is :not_found
    expect ann.send(Server.neighbors.set_trust(hugo_id, true)) fails e and e.kind is :not_found

    enable(admin, hugo_id)
    expect ben.send(Server.directory.list()) == bens_directory
    expect stars_shown(ann, rooter_id) == [1, 5]
  })
}
