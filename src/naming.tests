// Which names are refused, for people and for businesses, and which saved ones stay.
import calls { Edit }
import tasks
import test_tabs { css, open_tab }
import unicode
import server/saved_state
import server/scenarios { Call, anonymous, checkpoint, start, wait }
import ../share/joining { anyone_may_join }
import ../share/trades { Trade }
import ./account
import ./businesses
import ./main { play }
import ./people
import ./profiles { Introduction }
import ./roles { Role }
import ./state { Business, BusinessName, Profile }
import ./helpers/accounts {
  go_by, id_of, invited, joined, joined_earlier, mailed_code, send_invitation, signed_in,
}
import ./helpers/neighborhood { moderated }
import ./helpers/reviewing { review }
import ./helpers/ticking { trust }
import ./helpers/tidying { listed, rename, seen_now, set_status_now }

const name_is_taken = "That name is taken. Try adding an initial."

const control_is_refused =
  "A name can't have invisible controls for the direction or layout of text. Try typing it afresh."

// Changes to a name that a reader wouldn't take for another.
table Disguise      | plain: Str | typed: Str {
  capital           | "r"        | "R"
  two_spaces        | " "        | "  "
  no_break_space    | " "        | "\u{a0}"
  line_break        | " "        | "\n"
  curly_apostrophe  | "'"        | "’"
  separate_accent   | "é"        | "e\u{301}"
  soft_hyphen       | "a"        | "a\u{ad}"
  zero_width_space  | "s"        | "s\u{200b}"
  word_joiner       | "J"        | "\u{2060} J"
  braille_cell      | " "        | "\u{2800}"
  control_character | "i"        | "i\u{1}"
}

type Disguises = List<Disguise> where it.size <= 5

fn disguised(name: Str, disguises: [Disguise]) -> Text {
  var typed = Text(name)
  for disguise in disguises { typed = typed.replace(disguise.plain, disguise.typed) }
  typed
}

// ## Characters that can't be seen

fn chars_with(property: Str) -> List<Char> {
  ranges = unicode.property_ranges(property) else never
  ranges.chunks(2)
    .list()
    .flat_map(range => List.filled_by(range[1] - range[0] + 1, i => range[0] + i))
    .map(code => Char.of(code) else never)
}

// Unicode's own lists, and the others for which Chromium draws nothing and leaves no gap.
fn unseen_chars() -> List<Char> {
  chars_with("Default_Ignorable_Code_Point")
    + chars_with("Cc").filter(char => not char.is_space())
    + ['\u{2028}', '\u{2029}', '\u{fff9}', '\u{fffa}', '\u{fffb}', '\u{fffc}']
}

// Each of these is drawn as a gap.
fn gap_chars() -> List<Char> { chars_with("White_Space") + ['\u{2800}'] }

// Whether a neighbor, and whether a plumber, may be given the name while one of each is "Ben K".
fn are_free(name: Str) -> (Bool, Bool) {
  var db = State {}
  db.profiles.insert("ben", Profile { name: "Ben K" })
  details = Details { name: "Ben K", trade: :plumber }
  db.businesses.insert("bens", Business { details, added_by: "ben" })
  var are_accepted = (true, true)
  check_person(db, "dev", name) catch _ { are_accepted.0 = false }
  check_new_listing(db, Details { ..details, name }) catch _ { are_accepted.1 = false }
  are_accepted
}

test "no character that draws nothing frees a name that's taken, wherever it's put" {
  unseen = unseen_chars().flat_map(it => ["{it}Ben K", "B{it}en K", "Ben {it}K", "Ben K{it}"])
  gaps = gap_chars().flat_map(it => ["{it}Ben K", "Ben{it}K", "Ben {it}K", "Ben K{it}"])
  expect (unseen + gaps).filter(name => are_free(name) != (false, false)) == []
}

test "a free name is refused for a direction control or a separator of lines, and no other" {
  refused = chars_with("Bidi_Control") + chars_with("Zl") + chars_with("Zp")
  for char in unseen_chars() + gap_chars() + refused {
    is_accepted = not refused.has(char)
    expect are_free("Ze{char}d") == (is_accepted, is_accepted)
  }
}

// ## People's names

// Returns calls that change a name to this one, invite someone by it, and join with it.
fn ways_to_take(name: Str) -> List<Call> {
  change = Edit.of(Introduction { name: "Dev", street: "" }, Introduction { name, street: "" })
  var ways: List<Call> = [
    joined("Dev").new_call(Server.profiles.introduce(change)),
    signed_in("admin").new_call(Server.people.invite(name, "zoe@example.com", :neighbor)),
  ]

  if anyone_may_join {
    (visitor, since) = (anonymous(), checkpoint())
    visitor.send(Server.account.join("Flo", "flo@example.com", "a-password", none))
    code = mailed_code("flo", since)
    ways.push(visitor.new_call(Server.account.join(name, "flo@example.com", "a-password", code)))
  }

  ways
}

type Standing = active | disabled | invited

test "a name that's taken is refused in any disguise, whoever has it and however it's asked for" (
  disguises: Disguises,
  standing: Standing,
) with scenarios {
  play(() => {
    (admin, name) = (signed_in("admin"), "José O'Brian")
    if standing is :invited {
      admin.send(Server.people.invite(name, "jose@example.com", :neighbor))
    } else {
      go_by(joined("Jose"), name)
      admin.send(Server.people.set_disabled(id_of(admin, name), standing is :disabled))
    }

    ways = ways_to_take(disguised(name, disguises))
    before = admin.send(Server.people.list())
    for way in ways { expect way.send().contains(name_is_taken) }
    expect admin.send(Server.people.list()) == before
  })
}

test "nobody can join as, be invited as or become the reader or a chain" with scenarios {
  play(() => {
    (name, reason) = each(("You", "“You” is"), (" y\u{200b}OU", "“You” is"), ("Bo→Cy", "“→”"))
    for way in ways_to_take(name) { expect way.send().contains(reason) }
  })
}

test "nobody can join as, be invited as or become a name of only invisible characters"
    with scenarios {
  play(() => {
    name = each("\u{ad}", "\u{200b} \u{a0}\u{1}", "\u{3164}", "\u{2800}")
    for way in ways_to_take(name) { expect way.send().contains("that your neighbors can see") }
  })
}

test "nobody can pass for Ben or the reader by an empty Braille cell or a direction control"
    with scenarios {
  play(() => {
    (name, reason) = each(
      ("Ben\u{2800}", name_is_taken),
      ("You\u{2800}", "“You” is"),
      ("\u{202e}neB", control_is_refused),
      ("Zed\u{200f}", control_is_refused),
    )
    _ = joined("Ben")
    for way in ways_to_take(name) { expect way.send().contains(reason) }
  })
}

test "a name in Hebrew or Arabic is accepted, and an empty Braille cell counts as a space"
    with scenarios {
  play(() => {
    (carla, dev) = (joined("Carla"), joined("Dev"))
    for name in ["דוד", "علي", "Ben K"] { go_by(dev, name) }
    expect go_by(carla, "Ben\u{2800}K") fails e and e.message == name_is_taken
  })
}

test "when several people ask for one name at once, just one of them gets it" with scenarios {
  play(() => {
    ways = ways_to_take("Sam")
    replies = simulate(only: [], () => tasks.map_index(ways.size, i => ways[i].send()))
    expect replies.count(reply => reply.status() == 200) == 1
    expect replies.count(reply => reply.contains(name_is_taken)) == ways.size - 1
    expect signed_in("admin").send(Server.people.list()).count(it => it.name == "Sam") == 1
  })
}

test "a name that's given up is free, and so is one whose letters only look alike" with scenarios {
  play(() => {
    (ben, dev) = (joined("Ben"), joined("Dev"))
    expect go_by(dev, "Ben") fails e and e.message == name_is_taken and e.field == "name"
    go_by(dev, "B\u{435}n")
    go_by(ben, "Ben K")
    go_by(dev, "Ben")
    expect dev.send(Server.account.my_name()) == "Ben"
  })
}

test "a neighbor can't pass for another, for the reader or for a chain" with scenarios, test_tabs {
  play(() => {
    (ann, _, dev) = (joined("Ann"), joined("Ben"), joined("Dev"))
    for name in ["Ben", "Dev"] { trust(ann, name) }
    review(dev, listed(dev, "Drip Stop"), 5)
    tab = dev.open_tab("/account")
    for (name, refusal) in [
      ("Ben", name_is_taken),
      ("you", "“You” is what each reader is called. Choose another name."),
      (" bEN ", name_is_taken),
      ("Ben → Carla", "A name can't have “→”, which shows who trusts whom."),
      ("B\u{200b}en", name_is_taken),
    ] {
      tab.type("Your name", name)
      tab.click("Save")
      expect ann.open_tab("/").texts(css(".chain")) == ["You → Dev"]
      expect tab.is_visible(refusal)
    }

    for name in ["DEV", "Ben K", "Young"] {
      tab.type("Your name", name)
      tab.click("Save")
      expect ann.open_tab("/").texts(css(".chain")) == ["You → {name}"]
    }
  })
}

test "someone who joins is told that a name is taken once their code is right, and picks another"
    with scenarios, test_tabs {
  play(() => {
    (ben, tab) = (joined("Ben"), open_tab("/"))
    expect tab.is_visible("Create an account") == anyone_may_join
    if not anyone_may_join { return }

    tab.click("Create an account")
    tab.type("Email", "bent@example.com")
    tab.type("Name", "Ben")
    tab.type("Password", "a-password")
    since = checkpoint()
    tab.click("Join")
    code = mailed_code("bent", since)
    expect not tab.is_visible(name_is_taken)
    tab.type("Code", "k7qm-2x9d-ht4b")
    tab.click("Join")
    expect tab.screen().contains("That code is wrong") and not tab.is_visible(name_is_taken)

    tab.type("Code", code)
    tab.click("Join")
    expect tab.is_visible(name_is_taken)
    expect signed_in("admin").send(Server.people.list()).all(it => it.email != "bent@example.com")

    tab.type("Name", "Ben T")
    tab.click("Join")
    expect tab.is_visible("Your menu")
    expect [ben, signed_in("bent")].map(it => it.send(Server.account.my_name())) == ["Ben", "Ben T"]
  })
}

test "an invitation holds its name until it's withdrawn" with scenarios, test_tabs {
  play(() => {
    (mo, dev) = (invited("Mo", :moderator), joined("Dev"))
    zoe_id = send_invitation(mo, "Zoe")
    expect go_by(dev, "Zoe") fails e and e.message == name_is_taken

    (office, since) = (mo.open_tab("/people"), checkpoint())
    office.type("Their name", "Zoe")
    office.type("Their email", "other@example.com")
    office.click("Invite")
    expect office.is_visible(name_is_taken)
    wait(1m)
    expect since.outgoing_calls("MAIL other@example.com").is_empty()

    mo.send(Server.people.invite("Zoe", "Zoe@example.com", :neighbor))
    mo.send(Server.people.withdraw(zoe_id))
    go_by(dev, "Zoe")
    expect mo.send(Server.people.list()).map(it => it.name).sorted() == ["Admin", "Mo", "Zoe"]
  })
}

test "a new address in the settings adds another Admin, and both can go on" with scenarios {
  play(() => {
    start(["ADMIN_EMAIL=second@example.com"])
    start([])
    admins = [signed_in("admin"), signed_in("second")]
    for admin in admins { go_by(admin, "Admin", street: "Elm Street") }
    expect admins[1].send(Server.people.list()).map(it => it.name) == ["Admin", "Admin"]
  })
}

test "a person's name with two faults gets one reason" with scenarios, test_tabs {
  play(() => {
    tab = moderated().people["Dev"].open_tab("/account")
    (name, reason) = each(
      ("\u{202e}", "Enter a name that your neighbors can see."),
      ("You\u{200f}", control_is_refused),
      ("Ben\u{200f}", control_is_refused),
      ("Ben → Carla\u{200f}", control_is_refused),
    )
    tab.type("Your name", name)
    tab.click("Save")
    expect tab.is_visible(reason)
  })
}

// ## Businesses' names

test "a name is listed once in each trade, however it's typed" with scenarios {
  play(() => {
    ann = joined("Ann")
    _ = listed(ann, "Ortiz & Sons")
    expect listed(ann, " ORTIZ & sons") fails e and e.message == "Ortiz & Sons is already listed."
    expect BusinessName.of("\u{2003}") is none
    _ = listed(ann, "Ortiz & Sons", :roofer)
  })
}

test "when neighbors add the same business at once, it's listed once" with scenarios {
  play(() => {
    neighbors = ["Ann", "Bo", "Cy"].map(name => joined(name))
    adding = Server.businesses.add(Details { name: "Drip Stop", trade: :plumber })
    replies = tasks.map_index(neighbors.size, i => neighbors[i].post_call(adding))
    expect replies.count(reply => reply.status() == 200) == 1
  })
}

test "a name that can't be seen is refused" with scenarios {
  play(() => {
    name = each("\u{200e}", "\u{3164}", "\u{0} \u{ad}")
    expect listed(joined("Ann"), name) fails e and e.message == "Enter a name."
  })
}

test "no listing can pass for Drip Stop by an empty Braille cell or a direction control"
    with scenarios {
  play(() => {
    (name, reason) = each(
      ("Drip Stop\u{2800}", "Drip Stop is already listed."),
      ("\u{2800}", "Enter a name."),
      ("\u{202e}potS pirD", control_is_refused),
    )
    dev = joined("Dev")
    (_, rooter_id) = (listed(dev, "Drip Stop"), listed(dev, "Rapid Rooter"))
    expect listed(dev, name) fails e and e.message == reason and e.field == "name"
    expect rename(signed_in("admin"), rooter_id, name) fails e and e.message == reason
  })
}

test "a listed name is refused in any disguise, whether it's added or corrected" (
  disguises: Disguises,
) with scenarios {
  name = disguised("José's Drains", disguises)
  play(() => {
    admin = signed_in("admin")
    (id, other_id) = (listed(admin, "José's Drains"), listed(admin, "{name} 2"))
    refusal = "José's Drains is already listed."
    expect listed(admin, name) fails e and e.message == refusal
    expect rename(admin, other_id, name) fails e and e.message == refusal
    rename(admin, id, name)
    expect listed(admin, "José's Drains") fails e and e.message.ends_with("is already listed.")
  })
}

test "correcting a name or a trade can't list a business twice" with scenarios {
  play(() => {
    admin = signed_in("admin")
    _ = listed(admin, "Drip Stop")
    (name, trade) = each(("drip stpo", Trade.plumber), ("Drip Stop", Trade.roofer))
    expect rename(admin, listed(admin, name, trade), "Drip Stop") fails e
      and e.message == "Drip Stop is already listed."
  })
}

test "a listing that's put back beside its namesake can be edited, and a clash is explained"
    with scenarios, test_tabs {
  play(() => {
    admin = signed_in("admin")
    id = listed(admin, "Drip Stop")
    set_status_now(admin, id, :removed)
    for name in ["Drip Stop", "Able"] { _ = listed(admin, name) }
    desk = admin.open_tab("/listings/{id}")
    desk.click("Put back as open")
    desk.type("Phone (optional)", "555-0101")
    desk.click("Save details")
    expect seen_now(admin, id).value.details.phone == "555-0101"
    desk.type("Business name", "able")
    desk.click("Save details")
    expect desk.is_visible("Able is already listed.")
  })
}

test "a business's name with two faults gets one reason, and it may be You or have an arrow"
    with scenarios {
  play(() => {
    dev = moderated().people["Dev"]
    expect listed(dev, "\u{202e}") fails e and e.message == "Enter a name."
    expect listed(dev, "Drip Stop\u{200f}") fails e and e.message == control_is_refused
    for name in ["You", "A → B"] {
      expect dev.send(Server.businesses.page(listed(dev, name))).details.name == name
    }
  })
}

test "a spelling that isn't refused is still pointed out in the queue, and found by a search"
    with scenarios, test_tabs {
  play(() => {
    people = moderated().people
    _ = listed(people["Dev"], "Joe's Pipes")
    expect listed(people["Dev"], "Joe’s Pipes") fails e
      and e.message == "Joe's Pipes is already listed."
    for name in ["Joes Pipes", "Ortiz and Sons"] { _ = listed(people["Dev"], name) }

    expect people["Mo"].open_tab("/listings").texts(css(".waiting a, .waiting .warning")) == [
      "Joe's Pipes", "May be the same as Joes Pipes",
      "Joes Pipes", "May be the same as Joe's Pipes",
      "Ortiz and Sons", "May be the same as Ortiz & Sons",
    ]
    expect people["Ann"].open_tab("/?search=joes").texts(css("h3")) == ["Joe's Pipes", "Joes Pipes"]
  })
}

// ## Saved names that would be refused today

// No request can save these names any more, so the test below starts from the rows.
fn introduce_as(edit db: State, id: Str, name: Str, street: Str) {
  (before, saved) = (copy db, db.profiles.get(id) else never)
  var tx = saved_state.fake_tx(id, Moment.epoch())
  was = Introduction { name: saved.name, street: saved.street }
  _ = profiles.introduce(edit db, edit tx, Edit.of(was, Introduction { name, street }))
  saved_state.run_rules(before, db, edit tx)
  expect tx.broken_rule is none and db.profiles.get(id) == Profile { name, street }
}

test "a saved name that would be refused today stays, until its owner gives it up" {
  name = each("Sam", "You", "Bo → Cy", "\u{202e}neB", "You\u{2800}")
  var db = State {}
  for id in ["one", "other"] { db.profiles.insert(id, Profile { name }) }
  for id in ["one", "other"] { introduce_as(edit db, id, name, "Elm Street") }
  expect introduce_as(edit db, "one", name.upper_ascii(), "Elm Street") fails _
  introduce_as(edit db, "one", "Sam R", "Elm Street")
  expect introduce_as(edit db, "one", name, "Elm Street") fails _
}

test "someone whose saved name is invisible can still change their street" {
  var db = State {}
  db.profiles.insert("dev", Profile { name: "\u{ad}" })
  introduce_as(edit db, "dev", "\u{ad}", "Elm Street")
}

test "a neighbor whose saved name has an override is still listed, and can change their street"
    with scenarios {
  play(() => {
    (carla, ann) = (joined_earlier("carla", "\u{202e}neB"), joined("Ann"))
    go_by(carla, "\u{202e}neB", street: "Elm Street")
    expect ann.send(Server.profiles.page(id_of(ann, "\u{202e}neB"))).neighbor.street == "Elm Street"
  })
}

test "a listing keeps a saved name that would be refused today, while the rest is corrected" {
  saved = Details { name: each("\u{202e}potS pirD", "\u{2800}"), trade: :plumber }
  details = each(Details { ..saved, phone: "555-0101" }, Details { ..saved, trade: :roofer })
  var before = State {}, tx = saved_state.fake_tx("mo", Moment.epoch(), Role.moderator.rank())
  before.businesses.insert("drip", Business { details: saved, added_by: "dev" })
  check_corrected_listing(before, "drip", saved, details)

  var after = copy before
  after.businesses.put("drip", Business { details, added_by: "dev", is_checked: true })
  saved_state.run_rules(before, after, edit tx)
  expect tx.broken_rule is none

  renamed = Details { ..details, name: "{saved.name}\u{2800}" }
  expect check_corrected_listing(before, "drip", saved, renamed) fails _
}
