import test_tabs { open_tab }
import server/scenarios { anonymous }
import ./account { join_by_form }
import ./main { play }

test "the directory is for those who have joined, and a sign-out clears every tab"
    with scenarios, test_tabs {
  play(() => {
    expect anonymous().send(Server.directory.list()) fails e and e.kind is :signed_out
    tab = open_tab("/")
    join_by_form(tab, "ann")
    expect tab.is_visible("No businesses yet")
    other_tab = open_tab("/")
    other_tab.click("Your menu")
    other_tab.click("Sign out")
    expect tab.is_visible("Sign in") and not tab.is_visible("No businesses yet")
  })
}
