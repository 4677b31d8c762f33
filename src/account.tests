import test_tabs { open_tab }
import server/scenarios { anonymous, checkpoint }
import ./main { play }
import ./people
import ./helpers/accounts { joined, mailed_code, post_join, sign_in_by_form, signed_in }

pub const name_is_taken = "That name is taken. Try adding an initial."

test "signing in takes the right password, which its owner can change" with scenarios, test_tabs {
  play(() => {
    (_, tab) = (joined("ann"), open_tab("/"))
    sign_in_by_form(tab, "ann", "a-wrong-one")
    expect tab.is_visible("Those details don't match an account.")
    sign_in_by_form(tab, "ann", "a-password")
    tab.visit("/account")
    tab.type("Current password", "a-password")
    tab.type("New password", "another-password")
    tab.click("Change password")
    expect tab.is_visible("Your password has been changed.")
  })
}

test "nobody joins without the code that was mailed to their address" with scenarios {
  play(() => {
    since = checkpoint()
    _ = post_join("ann", none)
    code = if anyone_may_join { mailed_code("ann", since) } else { "" }
    refusal = if anyone_may_join { "That code is wrong" } else { "You need an invitation" }
    expect post_join("bo", code).contains(refusal)
    expect anonymous().send(Server.account.sign_in("bo@example.com", "a-password")) fails _
  })
}

test "someone who joins is told that a name is taken once their code is right, and picks another"
    with scenarios, test_tabs {
  play(() => {
    (ben, tab) = (joined("Ben"), open_tab("/"))
    expect tab.is_visible("Create an account") == anyone_may_join
    if not anyone_may_join { return }

    tab.click("Create an account")
    tab.type("Email", "bent@example.com")
    tab.type("Name", "Ben")
    tab.type("Password", "a-password")
    since = checkpoint()
    tab.click("Join")
    code = mailed_code("bent", since)
    expect not tab.is_visible(name_is_taken)
    tab.type("Code", "k7qm-2x9d-ht4b")
    tab.click("Join")
    expect tab.screen().contains("That code is wrong") and not tab.is_visible(name_is_taken)

    tab.type("Code", code)
    tab.click("Join")
    expect tab.is_visible(name_is_taken)
    expect signed_in("admin").send(Server.people.list()).all(it => it.email != "bent@example.com")

    tab.type("Name", "Ben T")
    tab.click("Join")
    expect tab.is_visible("Your menu")
    expect [ben, signed_in("bent")].map(it => it.send(Server.account.my_name())) == ["Ben", "Ben T"]
  })
}
