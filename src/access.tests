import calls { Edit, Seen }
import server/access_test { Customer }
import server/scenarios { Reply, TestClient, anonymous, checkpoint }
import server/two_worlds
import ./account
import ./corrections
import ./listings
import ./main { play }
import ./neighbors
import ./people
import ./recommendations
import ./reset
import ./reviews { Opinion }
import ./helpers/accounts {
  disable, id_of, invited, joined, mailed_code, send_invitation, signed_in,
}
import ./helpers/requesting { asked, recommend_as }
import ./helpers/reviewing { opinion, own_seen_now, review }
import ./helpers/ticking { trust }
import ./helpers/tidying { listed, merge_now, seen_now, separate_now, set_status_now }

// This fails if a user can see or change what's another's, or use what's only for staff. It finds
// each export by itself. What the app is meant to share is listed here.
test "each route keeps users apart" with scenarios {
  set_time_limit(5m)
  access_test.run(play, set_up_users, [
    :shared("/_calls/account/join"),
    :shared("/_calls/reset/*"),
    :shared("/_calls/businesses/*"),
    :shared("/_calls/directory/list"),
    :shared("/_calls/neighbors/list"),
    :shared("/_calls/profiles/page"),
    :shared("/_calls/requests/list"),
    :shared("/_calls/requests/page"),
    :shared_input("/_calls/neighbors/set_trust", "neighbor_id"),
    :shared_input("/_calls/reviews/*", "business_id"),
    :shared_input("/_calls/reviews/update", "listing_id"),
    :shared_input("/_calls/corrections/send", "business_id"),
    :shared_input("/_calls/recommendations/*", "request_id"),
    :shared_input("/_calls/recommendations/recommend", "listing_id"),
  ])
}

// The test above lets a `:shared` route send anything. This one plays a scene twice, changing only
// a secret, and fails if any route then sends an outsider something different.
test "only a moderator can tell what a member's email address is" with scenarios {
  set_time_limit(5m)
  two_worlds.run(play, worlds => {
    street = busy_street()
    (admin, outsiders) = (street.admin, [copy street.bo, anonymous()])
    _ = worlds.secretly_either(
      owner: admin,
      outsiders: outsiders,
      () => admin.post_call(Server.people.invite("Eve", "eve@example.com", :neighbor)),
      () => admin.post_call(Server.people.invite("Eve", "eva@example.com", :neighbor)),
    )
    street.send_unguessable_writes(outsiders)
  })
}

test "a visitor with no code can't tell that a name is taken" with scenarios {
  set_time_limit(5m)
  two_worlds.run(play, worlds => {
    (street, visitor) = (busy_street(), anonymous())
    (admin, outsiders) = (street.admin, [copy visitor])
    _ = worlds.secretly_either(
      owner: admin,
      outsiders: outsiders,
      () => admin.post_call(Server.people.invite("Eve", "eve@example.com", :neighbor)),
      () => admin.post_call(Server.people.invite("Eva", "eve@example.com", :neighbor)),
    )
    for code in [none, some(Text("k7qm-2x9d-ht4b"))] {
      _ = visitor.post_call(Server.account.join("Eve", "spy@example.com", "a-password", code))
    }

    street.send_unguessable_writes(outsiders)
  })
}

// The admin has ticked Eve, and Bo hasn't. Any other neighbor may see her tick, but not a visitor.
test "nobody can tell that they're trusted, not even an admin who trusts you" with scenarios {
  set_time_limit(5m)
  name = each("Admin", "Bo")
  two_worlds.run(play, worlds => {
    // It's Eve's first tick, so only one world has a row for her trust.
    (street, eve) = (busy_street(), joined("Eve"))
    trust(street.admin, "Eve")
    outsiders = [if name == "Bo" { copy street.bo } else { copy street.admin }, anonymous()]
    trusting = Server.neighbors.set_trust(id_of(eve, name), true)
    _ = worlds.secretly(owner: eve, outsiders: outsiders, () => eve.post_call(trusting))
    street.send_unguessable_writes(outsiders)
  })
}

// From Bo, Ann is one step away, Cy is two, and the admin is outside his circles.
test "nobody can tell that a reviewer in any circle has ticked or unticked them" with scenarios {
  set_time_limit(5m)
  (position, is_trusted) = each((0, false), (1, true), (2, true))
  two_worlds.run(play, worlds => {
    street = busy_street()
    truster = [copy street.ann, copy street.cy, copy street.admin][position]
    ticking = Server.neighbors.set_trust(id_of(truster, "Bo"), is_trusted)
    outsiders = [copy street.bo]
    _ = worlds.secretly(owner: truster, outsiders: outsiders, () => truster.post_call(ticking))
    street.send_unguessable_writes(outsiders)
  })
}

test "only moderators can tell that a correction was sent" with scenarios {
  set_time_limit(5m)
  two_worlds.run(play, worlds => {
    street = busy_street()
    outsiders = [copy street.bo, anonymous()]
    sending = Server.corrections.send(street.business_id, "It's Bo's own firm.")
    _ = worlds.secretly(
      owner: street.admin,
      outsiders: outsiders,
      () => street.ann.post_call(sending),
    )
    street.send_unguessable_writes(outsiders)
  })
}

test "not even an admin can tell what someone wrote of a removed business" with scenarios {
  set_time_limit(5m)
  two_worlds.run(play, worlds => {
    street = busy_street()
    (id, outsiders) = (listed(street.bo, "Cowboy Pipes"), [copy street.admin, copy street.bo])
    for outsider in outsiders { review(outsider, id, 3) }
    _ = worlds.secretly_either(
      owner: street.ann,
      outsiders: outsiders,
      () => street.review_and_remove(id, 1),
      () => street.review_and_remove(id, 5),
    )
    street.send_unguessable_writes(outsiders)
  })
}

test "not even the asker or an admin can tell that there's a hidden recommendation" with scenarios {
  set_time_limit(5m)
  two_worlds.run(play, worlds => {
    street = busy_street()
    (id, outsiders) = (listed(street.bo, "Old Pipes"), [copy street.admin, copy street.bo])
    review(street.cy, id, 5)
    recommending = Server.recommendations.recommend(asked(street.bo), id)
    closing = Server.listings.set_status(seen_now(street.admin, id), :closed)
    _ = worlds.secretly_either(
      owner: street.cy,
      outsiders: outsiders,
      () => {
        street.cy.send(recommending)
        street.admin.post_call(closing)
      },
      () => street.admin.post_call(closing),
    )
    street.send_unguessable_writes(outsiders)
  })
}

fn BusyStreet.review_and_remove(self, id: Str, stars: Int) -> Reply {
  reply = @ann.post_call(Server.reviews.write(id, opinion(stars)))
  set_status_now(@admin, id, :removed)
  reply
}

data BusyStreet {
  admin: TestClient,
  ann: TestClient,
  bo: TestClient,
  cy: TestClient,
  business_id: Text,
  anns_request_id: Text,
}

// Gives a secret every way to leak: through a rating, a chain, a merge, a disabled account, a
// request or a recommendation.
fn busy_street() -> BusyStreet {
  (admin, ann, bo, cy, di) =
    (signed_in("admin"), joined("Ann"), joined("Bo"), joined("Cy"), joined("Di"))
  trust(bo, "Ann")
  for name in ["Bo", "Cy"] { trust(ann, name) }
  trust(cy, "Di")
  trust(admin, "Cy")

  (business_id, duplicate_id) = (listed(bo, "Drip"), listed(bo, "Drop"))
  for author in [copy admin, copy ann, copy bo] { review(author, business_id, 3) }
  review(cy, duplicate_id, 4)
  merge_now(admin, duplicate_id, business_id)
  other_id = listed(bo, "Pipes")
  for stars, author in [copy admin, copy cy, di] { review(author, other_id, stars + 3) }

  (request_id, liked_id) = (asked(bo), listed(bo, "Flow"))
  for author in [copy admin, copy ann] {
    review(author, liked_id, 5)
    recommend_as(author, request_id, liked_id)
  }

  recommend_as(cy, request_id, duplicate_id)
  recommend_as(di, request_id, other_id)
  for asker in [copy admin, copy cy, di] { _ = asked(asker) }
  disable(admin, id_of(admin, "Di"))
  BusyStreet { admin, ann, bo, cy, business_id, anns_request_id: asked(ann) }
}

// two_worlds can't make up a review as it was seen, a recommendation, a mailed code or an
// invitee's id.
fn BusyStreet.send_unguessable_writes(self, outsiders: [TestClient]) {
  for i, outsider in outsiders {
    is_signed_in = outsider.post_call(Server.account.my_name()).status() == 200
    updating = Server.reviews.update(@business_id, Edit.of(opinion(3), opinion(5)))
    expect outsider.post_call(updating).status() == if is_signed_in { 200 } else { 401 }
    if is_signed_in {
      recommend_as(outsider, @anns_request_id, @business_id)
      outsider.send(Server.recommendations.withdraw(@anns_request_id, Seen.of(@business_id)))
    }

    since = checkpoint()
    @admin.send(Server.people.invite("Guest {i}", "guest{i}@example.com", :neighbor))
    outsider.send(Server.reset.set_password(mailed_code("guest{i}", since), "a-password"))
    _ = outsider.post_call(Server.people.withdraw(send_invitation(@admin, "late{i}")))
  }
}

// List what a lower role may use after `except`, so that a route that's added later is refused too.
const only_for_admins = """
  /_calls/people/* except /_calls/people/list /_calls/people/invite /_calls/people/withdraw
  /_calls/people/set_disabled
  """

// This is called for each of two users, on one server. If the test can't make an export work, it
// prints a line to add here, and a release waits for that.
fn set_up_users(name: Str) -> Customer {
  (user, signed_out, admin) = (joined(name), joined("old-{name}"), signed_in("admin"))
  expect signed_out.post("/_calls/sign_out", "").status() == 204
  (clerk, leaver) = (invited("clerk-{name}", :moderator), invited("left-{name}", :moderator))
  leaver_id = id_of(admin, "left-{name}")
  use_reviews(user, listed(user, "Used {name.first_bytes(1)}"))
  admin.send(Server.people.withdraw(send_invitation(admin, "guest")))
  tidy_own_listings(admin, name)
  leave_unlisted_review(user, admin, name)
  use_recommendations(user, asked(clerk), listed(user, "Liked {name.first_bytes(1)}"))
  Customer {
    people: [user],
    staff: [copy admin, copy clerk],  // They may see every user's data.
    staff_only: [
      "/_calls/people/*", "/_calls/listings/*", "/_calls/merging/*", "/_calls/corrections/waiting",
      "/_calls/corrections/resolve",
    ],
    refused: [(signed_out, "/_calls/account/my_name"), (clerk, only_for_admins)],
    leavers: [(leaver, admin.new_call(Server.people.set_disabled(leaver_id, true)))],
  }
}

// Shows the test a call that works for each of the moderators' mutations.
fn tidy_own_listings(moderator: TestClient, name: Str) {
  (id, kept_id) = (
    listed(moderator, "Copy {name.first_bytes(1)}"),
    listed(moderator, "Kept {name.first_bytes(1)}"),
  )
  merge_now(moderator, id, kept_id)
  separate_now(moderator, id)
  seen = seen_now(moderator, id)
  _ = moderator.send(Server.listings.update(id, Edit.of(seen.value.details, seen.value.details)))
  moderator.send(Server.listings.mark_checked(seen))
  moderator.send(Server.listings.set_status(seen, :open))
}

// The same for a neighbor's review.
fn use_reviews(author: TestClient, business_id: Str) {
  review(author, business_id, 3)
  author.send(Server.reviews.delete(business_id, own_seen_now(author, business_id)))
  review(author, business_id, 3)
  _ = author.send(Server.reviews.update(business_id, Edit.of(opinion(3), opinion(3))))
}

// And for their recommendation.
fn use_recommendations(author: TestClient, request_id: Str, business_id: Text) {
  // If both users wrote the same, an edit of one's own review would look like use of the other's.
  author.send(Server.reviews.write(business_id, Opinion { stars: 5, job: "Job {business_id}" }))
  recommend_as(author, request_id, business_id)
  author.send(Server.recommendations.withdraw(request_id, Seen.of(business_id)))
  recommend_as(author, request_id, business_id)
}

// Only its author may see this review, so it has their name in it.
fn leave_unlisted_review(author: TestClient, moderator: TestClient, name: Str) {
  id = listed(moderator, "Gone {name.first_bytes(1)}")
  author.send(Server.reviews.write(id, Opinion { stars: 1, job: "A job for {name}" }))
  set_status_now(moderator, id, :removed)
}
