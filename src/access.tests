import calls { Edit, Seen }
import server/access_test { Customer }
import server/scenarios { TestClient, anonymous }
import server/two_worlds
import ./account { joined, signed_in }
import ./businesses { listed }
import ./listings { seen_now }
import ./main { play }
import ./merging { merge_now }
import ./neighbors { id_of, trust }
import ./people { invited }
import ./reviews { opinion, review }
import ./corrections

// This fails if a user can see or change what's another's, or use what's only for staff. It finds
// each export by itself. What the app is meant to share is listed here.
test "each route keeps users apart" with scenarios {
  set_time_limit(5m)
  access_test.run(play, set_up_users, [
    :shared("/_calls/account/join"),
    :shared("/_calls/reset/*"),
    :shared("/_calls/businesses/*"),
    :shared("/_calls/directory/list"),
    :shared("/_calls/neighbors/list"),
    :shared("/_calls/profiles/page"),
    :shared_input("/_calls/neighbors/set_trust", "neighbor_id"),
    :shared_input("/_calls/reviews/*", "business_id"),
    :shared_input("/_calls/corrections/send", "business_id"),
  ])
}

// The test above lets a `:shared` route send anything. This one plays a scene twice, changing only
// a secret, and fails if any route then sends an outsider something different.
test "only a moderator can tell what a member's email address is" with scenarios {
  set_time_limit(5m)
  two_worlds.run(play, worlds => {
    (admin, (bo, _)) = (signed_in("admin"), invited("bo"))
    _ = worlds.secretly_either(
      owner: admin,
      outsiders: [bo, anonymous()],
      () => admin.post_call(Server.people.invite("Ann", "ann@example.com", :neighbor)),
      () => admin.post_call(Server.people.invite("Ann", "amy@example.com", :neighbor)),
    )
  })
}

test "nobody can tell that they're trusted, not even an admin who trusts you" with scenarios {
  set_time_limit(5m)
  two_worlds.run(play, worlds => {
    (ann, bo, admin) = (joined("Ann"), joined("Bo"), signed_in("admin"))
    trust(admin, "Ann")
    trusting = Server.neighbors.set_trust(id_of(ann, "Admin"), true)
    _ = worlds.secretly(
      owner: ann,
      outsiders: [admin, bo, anonymous()],
      () => ann.post_call(trusting),
    )
  })
}

test "only moderators can tell that a correction was sent" with scenarios {
  set_time_limit(5m)
  two_worlds.run(play, worlds => {
    (ann, bo) = (joined("Ann"), joined("Bo"))
    sending = Server.corrections.send(listed(bo, "Drip Stop"), "It's Bo's own firm.")
    _ = worlds.secretly(
      owner: signed_in("admin"),
      outsiders: [bo, anonymous()],
      () => ann.post_call(sending),
    )
  })
}

// List what a lower role may use after `except`, so that a route that's added later is refused too.
const only_for_admins = """
  /_calls/people/* except /_calls/people/list /_calls/people/invite /_calls/people/withdraw
  /_calls/people/set_disabled
  """

// This is called for each of two users, on one server. If the test can't make an export work, it
// prints a line to add here, and a release waits for that.
fn set_up_users(name: Str) -> Customer {
  (user, signed_out, admin) = (joined(name), joined("old-{name}"), signed_in("admin"))
  expect signed_out.post("/_calls/sign_out", "").status() == 204
  ((clerk, _), (leaver, leaver_id)) =
    (invited("clerk-{name}", :moderator), invited("left-{name}", :moderator))
  withdraw_invitation(admin)
  tidy_own_listings(admin, name)
  use_reviews(user, listed(user, "Used {name.first_bytes(1)}"))
  Customer {
    people: [user],
    staff: [copy admin, copy clerk],  // They may see every user's data.
    staff_only: [
      "/_calls/people/*", "/_calls/listings/*", "/_calls/merging/*", "/_calls/corrections/waiting",
      "/_calls/corrections/resolve",
    ],
    refused: [(signed_out, "/_calls/account/my_name"), (clerk, only_for_admins)],
    leavers: [(leaver, admin.new_call(Server.people.set_disabled(leaver_id, true)))],
  }
}

// Shows the test a call that works for each of the moderators' mutations.
fn tidy_own_listings(moderator: TestClient, name: Str) {
  (id, kept_id) = (
    listed(moderator, "Copy {name.first_bytes(1)}"),
    listed(moderator, "Kept {name.first_bytes(1)}"),
  )
  merge_now(moderator, id, kept_id)
  moderator.send(Server.merging.separate(seen_now(moderator, id)))
  seen = seen_now(moderator, id)
  _ = moderator.send(Server.listings.update(id, Edit.of(seen.value.details, seen.value.details)))
  moderator.send(Server.listings.mark_checked(seen))
  moderator.send(Server.listings.set_status(seen, :open))
}

// The same for a neighbor's review.
fn use_reviews(author: TestClient, business_id: Str) {
  review(author, business_id, 3)
  author.send(Server.reviews.delete(business_id, Seen.of(opinion(3))))
  review(author, business_id, 3)
  _ = author.send(Server.reviews.update(business_id, Edit.of(opinion(3), opinion(3))))
}

fn withdraw_invitation(admin: TestClient) {
  admin.send(Server.people.invite("Guest", "guest@example.com", :neighbor))
  invitee = admin.send(Server.people.list()).first_where(it => it.is_invited) else never
  admin.send(Server.people.withdraw(invitee.id))
}
