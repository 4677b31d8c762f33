// These tests break each rule in `State.rules` on purpose. The mutations never do, so nothing else
// would notice if a rule were weakened or removed.

fn listing(added_by: Str) -> Business {
  Business { details: Details { name: "Pipes", trade: :plumber }, added_by }
}

fn review(stars: Int) -> Review {
  Review { opinion: Opinion { stars, job: "A leak" }, written_at: Moment.epoch() }
}

fn request(asker: Str) -> Request {
  Request { asker, trade: :roofer, need: "A loose tile", asked_at: Moment.epoch() }
}

// Ann has listed, reviewed and corrected a plumber, and trusts Cy, who has three open requests. She
// has answered one, and closed one of her own. Di is invited, and Ed disabled.
fn sample_state() -> State {
  var sample = State {}
  sample.profiles.insert("cy", Profile { name: "Cy" })
  sample.profiles.insert("di", Profile { name: "Di", is_invited: true })
  sample.profiles.insert("ed", Profile { name: "Ed", is_disabled: true })
  sample.businesses.insert("pipes", listing("ann"))
  sample.trust.insert("ann", Private("ann", Trust { ids: Set.of(["cy"]) }))
  sample.reviews.insert(("pipes", "ann"), review(5))
  sample.corrections.insert(("pipes", "ann"), Private("ann", Correction { text: "Closed" }))
  for id in ["roof", "porch", "shed"] { sample.requests.insert(id, request("cy")) }
  sample.requests.insert("done", Request { ..request("ann"), is_closed: true })
  sample.recommendations.insert(("roof", "ann"), Recommendation { listing_id: "pipes" })
  sample
}

// Returns whether the rules let `user_id` make this edit to the sample.
fn is_allowed(user_id: Str, role: Int = 0, make_edit: fn(edit State)) -> Bool {
  before = sample_state()
  var after = copy before, tx = saved_state.fake_tx(user_id, Moment.epoch(), role)
  make_edit(edit after)
  saved_state.run_rules(before, after, edit tx)
  tx.broken_rule is none  // It's an Error, whose text() is the rule's message, or else its name.
}

test "only a moderator can change someone else's profile" {
  profile = Profile { name: "Ann" }
  expect is_allowed("ann", current => current.profiles.put("ann", profile))
  expect not is_allowed("bo", current => current.profiles.put("ann", profile))
  expect is_allowed("bo", Role.moderator.rank(), current => current.profiles.put("ann", profile))
}

test "once you've joined, only you can change your name and street, whatever anyone's role" {
  role = each(Role.all).rank()
  changed = each(Profile { name: "Mal" }, Profile { name: "Cy", street: "Elm Street" })
  expect is_allowed("cy", role, current => current.profiles.put("cy", changed))
  expect not is_allowed("bo", role, current => current.profiles.put("cy", changed))
}

test "an invitation can be renamed or withdrawn, but a neighbor can't become one again" {
  (role, invitee) = (Role.admin.rank(), Profile { name: "Cy", is_invited: true })
  renamed = Profile { ..invitee, name: "Dee" }
  expect is_allowed("bo", role, current => current.profiles.put("di", renamed))
  expect is_allowed("bo", role, current => current.profiles.remove("di"))
  expect not is_allowed("bo", role, current => current.profiles.put("cy", invitee))
  expect not is_allowed("bo", role, current => current.profiles.remove("cy"))
}

test "nobody can take another account's name, or pass for the reader or a chain" {
  name = each("Flo", " cY", "Di", "Ed", "YOU", "Bo → Flo", "\u{ad}", "\u{202e}yC")
  (user_id, role) = each(("flo", Role.neighbor), ("bo", Role.moderator), ("bo", Role.admin))
  expect is_allowed(user_id, role.rank(), current => current.profiles.put("flo", Profile { name }))
    == (name == "Flo")
}

test "an admin whom the settings add may share a name, but no admin can change to a taken one" {
  (role, namesake) = (Role.admin.rank(), Profile { name: "Ed" })
  expect is_allowed("flo", role, current => current.profiles.put("flo", namesake))
  expect not is_allowed("cy", role, current => current.profiles.put("cy", namesake))
}

test "only a moderator can disable or enable a profile" {
  (id, changed) =
    each(("cy", Profile { name: "Cy", is_disabled: true }), ("ed", Profile { name: "Ed" }))
  expect is_allowed("bo", Role.moderator.rank(), current => current.profiles.put(id, changed))
  expect not is_allowed(id, current => current.profiles.put(id, changed))
}

test "nobody can add a business in someone else's name" {
  expect is_allowed("ann", current => current.businesses.put("more", listing("ann")))
  expect not is_allowed("bo", current => current.businesses.put("more", listing("ann")))
}

test "no listing is given a name that's invisible or has a direction control" {
  (id, name) = (each("pipes", "more"), each("Drains", "\u{2800}", "\u{202e}sepiP"))
  named = Business { ..listing("ann"), details: Details { name, trade: :plumber } }
  expect is_allowed("ann", Role.admin.rank(), current => current.businesses.put(id, named))
    == (name == "Drains")
}

test "a neighbor can't have more than 50 listings waiting" {
  (count, role) = (each(50, 51), each(Role.all))
  is_accepted = is_allowed("bo", role.rank(), current => {
    for i in 0..count { current.businesses.put("{i}", listing("bo")) }
  })

  expect is_accepted == (count == 50 or role is not :neighbor)
}

test "a neighbor's listing can't begin as checked, or as a duplicate" {
  added = each(
    Business { ..listing("bo"), is_checked: true },
    Business { ..listing("bo"), merged_into: "pipes" },
  )
  expect not is_allowed("bo", current => current.businesses.put("more", added))
}

test "only you can change whom you trust, whatever anyone's role" {
  role = each(Role.all).rank()
  anns_trust = Private("ann", Trust { ids: Set.of(["bo"]) })
  expect is_allowed("ann", role, current => current.trust.put("ann", anns_trust))
  expect not is_allowed("bo", role, current => current.trust.put("ann", anns_trust))
  expect not is_allowed("bo", role, current => current.trust.put("cy", Private("cy", Trust {})))
  expect not is_allowed("bo", role, current => current.trust.remove("ann"))
}

test "someone's ticks are saved as their own" {
  expect not is_allowed("ann", current => current.trust.put("ann", Private("bo", Trust {})))
}

test "only you can write, change or delete your review, whatever anyone's role" {
  role = each(Role.all).rank()
  expect is_allowed("bo", role, current => current.reviews.put(("pipes", "bo"), review(1)))
  expect not is_allowed("bo", role, current => current.reviews.put(("pipes", "ann"), review(1)))
  expect not is_allowed("bo", role, current => current.reviews.put(("pipes", "cy"), review(1)))
  expect not is_allowed("bo", role, current => current.reviews.remove(("pipes", "ann")))
}

test "only a moderator can change a listing, and nobody can delete one" {
  closed = Business { ..listing("ann"), status: :closed }
  expect is_allowed("bo", Role.moderator.rank(), current => current.businesses.put("pipes", closed))
  expect not is_allowed("ann", current => current.businesses.put("pipes", closed))
  expect not is_allowed("bo", Role.admin.rank(), current => current.businesses.remove("pipes"))
}

test "tidying a listing changes no review, even the moderator's own" {
  expect not is_allowed("ann", Role.moderator.rank(), current => {
    current.businesses.put("pipes", Business { ..listing("ann"), status: :removed })
    current.reviews.remove(("pipes", "ann"))
  })
}

fn force_merge(edit current: State, id: Str, kept_id: Str) {
  current.businesses.put(id, Business { ..listing("ann"), merged_into: kept_id })
}

test "a duplicate points straight at a listing that was kept" {
  role = Role.moderator.rank()
  expect is_allowed("ann", role, current => force_merge(edit current, "copy", "pipes"))
  expect not is_allowed(
    "ann",
    role,
    current => force_merge(edit current, "pipes", each("pipes", "nope")),
  )
  expect not is_allowed("ann", role, current => {
    force_merge(edit current, "copy", "pipes")
    force_merge(edit current, "another", "copy")
  })
}

test "a listing that has a duplicate can't itself be merged" {
  var before = sample_state(), tx = saved_state.fake_tx("ann", Moment.epoch(), Role.admin.rank())
  before.businesses.put("other", listing("ann"))
  has_duplicate = each(false, true)
  if has_duplicate { force_merge(edit before, "copy", "pipes") }
  var after = copy before
  force_merge(edit after, "pipes", "other")
  saved_state.run_rules(before, after, edit tx)
  expect (tx.broken_rule is not none) == has_duplicate
}

test "only you can send your correction, and only a moderator can clear it" {
  key = ("pipes", "ann")
  row = Private("ann", Correction { text: "Moved" })
  expect is_allowed("ann", current => current.corrections.put(key, row))
  expect not is_allowed("bo", Role.admin.rank(), current => current.corrections.put(key, row))
  expect is_allowed("bo", Role.moderator.rank(), current => current.corrections.remove(key))
  expect not is_allowed("bo", current => current.corrections.remove(key))
}

test "nobody can ask in someone else's name, or with three open, whatever their role" {
  role = each(Role.all).rank()
  expect is_allowed("bo", role, current => current.requests.put("more", request("bo")))
  expect not is_allowed("bo", role, current => current.requests.put("more", request("ann")))
  expect not is_allowed("cy", role, current => current.requests.put("more", request("cy")))
}

test "only its asker can close a request, and nobody can edit one" {
  (role, closed) = (each(Role.all).rank(), Request { ..request("cy"), is_closed: true })
  expect is_allowed("cy", role, current => current.requests.put("roof", closed))
  expect not is_allowed("bo", role, current => current.requests.put("roof", closed))
  edited = each(
    Request { ..closed, need: "A new roof" },
    Request { ..request("cy"), asked_at: Moment.epoch() + 1h },
  )
  expect not is_allowed("cy", role, current => current.requests.put("roof", edited))
}

test "nobody can reopen a request" {
  expect not is_allowed(
    "ann",
    each(Role.all).rank(),
    current => current.requests.put("done", request("ann")),
  )
}

test "only its asker or a moderator can delete a request" {
  expect is_allowed("cy", current => current.requests.remove("shed"))
  expect is_allowed("bo", Role.moderator.rank(), current => current.requests.remove("shed"))
  expect not is_allowed("bo", current => current.requests.remove("shed"))
}

test "only you can make or withdraw your recommendation, though it goes with its request" {
  (role, row) = (each(Role.all).rank(), Recommendation { listing_id: "other" })
  expect is_allowed("bo", role, current => current.recommendations.put(("roof", "bo"), row))
  expect not is_allowed("cy", role, current => current.recommendations.put(("roof", "bo"), row))
  expect not is_allowed("cy", role, current => current.recommendations.put(("roof", "ann"), row))
  expect not is_allowed("cy", role, current => current.recommendations.remove(("roof", "ann")))
  expect is_allowed("cy", role, current => {
    current.requests.remove("roof")
    current.recommendations.remove(("roof", "ann"))
  })
}

test "nothing done to a request or a recommendation changes what a rating comes from" {
  (is_request, changed) = (each(true, false), each(0..=4))
  is_accepted = is_allowed("ann", current => {
    if is_request {
      current.requests.remove("done")
    } else {
      current.recommendations.remove(("roof", "ann"))
    }

    match changed {
      1 => current.reviews.put(("pipes", "ann"), review(4))
      2 => current.businesses.put("more", listing("ann"))
      3 => current.trust.put("ann", Private("ann", Trust {}))
      4 => current.profiles.put("ann", Profile { name: "Ann" })
      else => {}
    }
  })

  expect is_accepted == (changed == 0)
}
