import tasks
import test_tabs { css }
import server/scenarios { wait }
import ./listings
import ./main { play }
import ./helpers/accounts { joined, signed_in }
import ./helpers/tidying { listed, seen_now }

test "a neighbor adds a business, after being told of a mistake" with scenarios, test_tabs {
  play(() => {
    tab = joined("Ann").open_tab("/")
    tab.click("Add a business")
    tab.type("Business name", " Drip Stop ")
    tab.type("Trade", "Plumber")
    tab.type("Phone (optional)", "555")
    tab.click("Add business")
    expect tab.is_visible("Enter a phone number with at least 7 digits, or leave it empty.")
    tab.type("Phone (optional)", "555-0101")
    tab.click("Add business")
    expect tab.title() == "Drip Stop" and tab.attribute("555-0101", "href") == "tel:5550101"
    expect joined("Bo").open_tab("/").is_visible("Drip Stop")
  })
}

test "only a plain phone number is a call link, and anything else is shown as it was typed"
    with scenarios, test_tabs {
  play(() => {
    (phone, is_link) = each(
      ("555-0101", true),
      ("+1 (212) 555.0101", true),
      ("**21*9005550101#", false),
      ("555-0101 or 555-0102", false),
      ("555-0101 ext 12", false),
      ("1234567890123456", false),
    )
    tab = joined("Ann").open_tab("/add")
    tab.type("Business name", "Drip Stop")
    tab.type("Trade", "Plumber")
    tab.type("Phone (optional)", phone)
    tab.click("Add business")
    expect tab.title() == "Drip Stop" and tab.is_visible(phone)
    expect tab.count(css("a[href^='tel:']")) == if is_link { 1 } else { 0 }
  })
}

// What someone might type among a number's digits.
table Mark       | typed: Str | is_separator: Bool {
  space          | " "        | true
  hyphen         | "-"        | true
  dot            | "."        | true
  opening        | "("        | true
  closing        | ")"        | true
  plus           | "+"        | false
  star           | "*"        | false
  hash           | "#"        | false
  pause          | ","        | false
  wait           | ";"        | false
  letter         | "x"        | false
  slash          | "/"        | false
  line_break     | "\n"       | false
  reversing_mark | "\u{202e}" | false
  arabic_digit   | "٣"        | false
}

type DigitCount = Int where 7 <= it <= 17
type Position = Int where 0 <= it <= 17
type Marks = List<(Position, Mark)> where it.size <= 4

test "a phone is a call link just when it's one plain number, and the link dials that number" (
  digit_count: DigitCount,
  marks: Marks,
) with scenarios, test_tabs {
  var phone = "", number = "", is_plain = digit_count <= 15
  for position in 0..=17 {
    for (_, mark) in marks.filter(it => it.0 == position) {
      phone.add(mark.typed)
      if mark is :plus and number.is_empty() and phone.is_blank() {
        number.add("+")
      } else if not mark.is_separator {
        is_plain = false
      }
    }

    if position >= digit_count { continue }
    phone.add("{position % 9 + 1}")
    number.add("{position % 9 + 1}")
  }

  play(() => {
    admin = signed_in("admin")
    id = listed(admin, "Drip Stop", phone: phone)
    (tab, link) = (admin.open_tab("/businesses/{id}"), css("a[href^='tel:']"))
    expect if is_plain {
      tab.attribute(link, "href") == "tel:{number}"
    } else {
      tab.count(link) == 0
    }
  })
}

test "a neighbor still reaches their new listing if the reply is lost" with scenarios, test_tabs {
  play(() => {
    tab = joined("Ann").open_tab("/add")
    tab.type("Business name", "Drip Stop")
    tab.type("Trade", "Plumber")
    tab.set_network(:lost_reply(1))
    tab.click("Add business")
    wait(45s)
    expect tab.texts(css("h1")) == ["Drip Stop"]
  })
}

test "an unknown business's page says so" with scenarios, test_tabs {
  play(() => {
    expect joined("Ann").open_tab("/businesses/nope").is_visible("That business isn't listed.")
  })
}

test "one account can't flood the directory" with scenarios {
  play(() => {
    mal = joined("Mal")
    for i in 0..48 { _ = listed(mal, "Firm {i}") }
    replies = tasks.map_index(8, i => mal.post_call(Server.businesses.add(Details {
      name: "Spam {i}",
      trade: :plumber,
    })))

    expect replies.count(reply => reply.status() == 200) == 2
    expect replies.count(reply => reply.contains("waiting for a moderator")) == 6
    _ = listed(joined("Ann"), "Drip Stop")
  })
}

test "a moderator can type in a long list, and a neighbor can as theirs are checked"
    with scenarios {
  play(() => {
    (ann, admin) = (joined("Ann"), signed_in("admin"))
    for i in 0..200 { _ = listed(admin, "Old firm {i}") }
    ids = List.filled_by(50, i => listed(ann, "Firm {i}"))
    expect listed(ann, "One more") fails e and e.message.contains("waiting for a moderator")
    admin.send(Server.listings.mark_checked(seen_now(admin, ids[0])))
    _ = listed(ann, "One more")
  })
}
