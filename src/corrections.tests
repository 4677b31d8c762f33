import test_tabs
import server/scenarios
import ./main { play }
import ./helpers/accounts { joined, signed_in }
import ./helpers/tidying { listed }

test "a correction reaches the moderators, and only they can clear it" with scenarios, test_tabs {
  play(() => {
    (ann, admin) = (joined("Ann"), signed_in("admin"))
    id = listed(ann, "Drip Stop")
    tab = ann.open_tab("/businesses/{id}")
    tab.click("Suggest a correction")
    tab.type("What needs fixing?", "Joe has retired.")
    tab.click("Send")
    expect tab.is_visible("Thank you. A moderator will take a look.")
    expect ann.send(Server.corrections.send(id, "Again")) fails e
      and e.message.contains("still waiting")

    resolving =
      Server.corrections.resolve(Seen.of(admin.send(Server.corrections.waiting())[0].correction))
    expect ann.send(Server.corrections.waiting()) fails e and e.kind is :forbidden
    expect ann.send(resolving) fails e and e.kind is :forbidden

    desk = admin.open_tab("/listings")
    desk.click("Drip Stop looks fine")
    expect desk.is_visible("Ann says: “Joe has retired.”")
      and not desk.screen().contains("All tidy")
    desk.visit("/listings/{id}")
    desk.click("Done with Ann's correction to Drip Stop")
    desk.click("Tidy up")
    expect desk.screen().contains("All tidy")

    // A moderator whose screen still has the first correction can't clear the second unread.
    ann.send(Server.corrections.send(id, "His daughter has taken over."))
    expect admin.send(resolving) fails e and e.code == "changed_elsewhere"
  })
}
