// The rules that every change has to keep, table by table. `State.rules` runs them all. Each is
// proved of every mutation, job and sign-up, and checked again as a change is saved.
//
// To add a rule, copy one of these, and break it on purpose in state.tests. `all_changes` tests
// each row that differs, given its key, its `previous` value and its `current` one. `previous` is
// none for a row that's added, and `current` for one that's removed.
part of state

// ## Profiles

fn keep_profile_rules(before: State, after: State, edit tx: saved_state.Tx) {
  only_own_profile = after.profiles.all_changes(before.profiles, (id, _, _) => id == tx.user_id)
  kept_own_profile = tx.keeps_rule(
    "only a moderator can change someone else's profile",
    only_own_profile or is_by_moderator(tx),
  )
  proved require kept_own_profile

  // Removing a profile, or making it an invitation again, would be a way around this.
  only_own_name = after.profiles.all_changes(before.profiles, (id, previous, current) => {
    was = previous else return true
    if was.is_invited { return true }
    current is some(row)
      and not row.is_invited
      and (id == tx.user_id or (row.name == was.name and row.street == was.street))
  })

  kept_own_name =
    tx.keeps_rule("once you've joined, only you can change your name and street", only_own_name)
  proved require kept_own_name

  // This isn't a unique index or an invariant, since saved names may already be shared.
  are_names_free = after.profiles.all_changes(before.profiles, (id, previous, current) => {
    name = current?.name else return true
    is_admin_from_settings = previous is none and id == tx.user_id and tx.role >= Role.admin.rank()
    if previous?.name == name or is_admin_from_settings { return true }
    not (after.is_name_taken(name, id)
      or as_read(name) == "you"
      or name.contains("→")
      or looks_blank(name)
      or has_layout_control(name))
  })

  kept_names_free = tx.keeps_rule(
    "no new name is invisible, or can pass for another account, for the reader or for a chain",
    are_names_free,
  )
  proved require kept_names_free

  none_disabled_or_enabled = after.profiles.all_changes(before.profiles, (_, previous, current) => {
    (previous?.is_disabled else false) == (current?.is_disabled else false)
  })

  kept_disabling = tx.keeps_rule(
    "only a moderator can disable or enable a profile",
    none_disabled_or_enabled or is_by_moderator(tx),
  )
  proved require kept_disabling
}

// ## Trust

// `State.invariants` has one more, that each row is its truster's own.
fn keep_trust_rules(before: State, after: State, edit tx: saved_state.Tx) {
  // Trusting someone can't make them trust you, since that would change their row.
  only_own_trust =
    after.trust.all_changes(before.trust, (truster_id, _, _) => truster_id == tx.user_id)
  kept_own_trust = tx.keeps_rule("only you can change whom you trust", only_own_trust)
  proved require kept_own_trust
}

// ## Reviews

fn keep_review_rules(before: State, after: State, edit tx: saved_state.Tx) {
  only_own_reviews =
    after.reviews.all_changes(before.reviews, ((_, author_id), _, _) => author_id == tx.user_id)
  kept_own_reviews =
    tx.keeps_rule("only you can write, change or delete your review", only_own_reviews)
  proved require kept_own_reviews
}

// ## Businesses

// `State.invariants` has one more, on merges.
fn keep_business_rules(before: State, after: State, edit tx: saved_state.Tx) {
  is_own_listing = after.businesses.all_new_values(
    before.businesses,
    business => business.added_by,
    id => id == tx.user_id,
  )
  kept_own_listing =
    tx.keeps_rule("nobody can add a business in someone else's name", is_own_listing)
  proved require kept_own_listing

  are_names_legible = after.businesses.all_changes(before.businesses, (_, previous, current) => {
    name = current?.details.name else return true
    previous?.details.name == name or not (looks_blank(name) or has_layout_control(name))
  })

  kept_names_legible = tx.keeps_rule(
    "no listing is given a name that's invisible, or has a control for direction or layout",
    are_names_legible,
  )
  proved require kept_names_legible

  only_adds = after.businesses.all_changes(before.businesses, (_, previous, _) => previous is none)
  kept_moderation =
    tx.keeps_rule("only a moderator can change a listing", only_adds or is_by_moderator(tx))
  proved require kept_moderation

  // A listing that began as a duplicate would give someone else's business another name.
  are_queued = after.businesses.all_changes(before.businesses, (_, _, current) => {
    current is some(added)
      and not added.is_checked
      and added.merged_into is none
      and after.unchecked_listings_from(added.added_by) <= most_unchecked_listings
  })

  kept_queue = tx.keeps_rule(
    "a neighbor's listing joins the moderators' queue, where they can only have so many",
    are_queued or is_by_moderator(tx),
  )
  proved require kept_queue

  none_deleted =
    after.businesses.all_changes(before.businesses, (_, _, current) => current is not none)
  kept_listings = tx.keeps_rule("a listing is never deleted", none_deleted)
  proved require kept_listings

  // The rule on reviews would still let a moderator's tidying take their own.
  same_reviews = is_unchanged(before.reviews, after.reviews)
  kept_reviews = tx.keeps_rule("tidying a listing changes no review", only_adds or same_reviews)
  proved require kept_reviews
}

// ## Corrections

fn keep_correction_rules(before: State, after: State, edit tx: saved_state.Tx) {
  is_sent_or_resolved = after.corrections.all_changes(
    before.corrections,
    ((_, author_id), _, current) => {
      if current is none { is_by_moderator(tx) } else { author_id == tx.user_id }
    },
  )
  kept_corrections = tx.keeps_rule(
    "only you can send your correction, and only a moderator can clear it",
    is_sent_or_resolved,
  )
  proved require kept_corrections
}

// ## Requests

fn keep_request_rules(before: State, after: State, edit tx: saved_state.Tx) {
  is_own_request =
    after.requests.all_new_values(before.requests, request => request.asker, id => id == tx.user_id)
  kept_own_request = tx.keeps_rule("nobody can ask in someone else's name", is_own_request)
  proved require kept_own_request

  had_room = after.requests.all_changes(before.requests, (_, previous, _) => {
    previous is not none or before.open_requests_from(tx.user_id, tx.now) < most_open_requests
  })

  kept_room = tx.keeps_rule("you can't ask while three of your requests are open", had_room)
  proved require kept_room

  only_closes = after.requests.all_changes(before.requests, (_, previous, current) => {
    (some(was), some(row)) = (previous, current) else return true
    row == Request { ..was, is_closed: true }
      and (was.asker == tx.user_id or not was.is_open(tx.now))
  })

  kept_request = tx.keeps_rule(
    "a request is never edited or reopened, and only its asker can close it early",
    only_closes,
  )
  proved require kept_request

  are_own_deletions = after.requests.all_changes(before.requests, (_, previous, current) => {
    current is not none or previous?.asker == tx.user_id
  })

  kept_deletions = tx.keeps_rule(
    "only its asker or a moderator can delete a request",
    are_own_deletions or is_by_moderator(tx),
  )
  proved require kept_deletions
}

// ## Recommendations

fn keep_recommendation_rules(before: State, after: State, edit tx: saved_state.Tx) {
  are_own_answers = after.recommendations.all_changes(
    before.recommendations,
    ((request_id, author_id), _, current) => {
      author_id == tx.user_id or (current is none and not after.requests.has(request_id))
    },
  )

  kept_own_answers = tx.keeps_rule(
    "only you can make your recommendation, or withdraw it from a request that's still there",
    are_own_answers,
  )
  proved require kept_own_answers
}

// ## Across tables

fn leaves_requests(before: State, after: State) -> Bool {
  is_unchanged(before.requests, after.requests)
    and is_unchanged(before.recommendations, after.recommendations)
}

// Whether all that a rating comes from is as it was.
fn leaves_ratings(before: State, after: State) -> Bool {
  is_unchanged(before.reviews, after.reviews)
    and is_unchanged(before.businesses, after.businesses)
    and is_unchanged(before.trust, after.trust)
    and is_unchanged(before.profiles, after.profiles)
}

// ## What several rules ask

fn is_by_moderator(tx: saved_state.Tx) -> Bool { tx.role >= Role.moderator.rank() }

fn is_unchanged<K: store.SavedKey, V: Equal + Owned + Copy, By: store.Indexes<K, V>>(
  before: store.Table<K, V, store.InMemory, By>,
  after: store.Table<K, V, store.InMemory, By>,
) -> Bool {
  // Any row that differs fails this test, so the table only passes if there's none.
  after.all_changes(before, (_, _, _) => false)
}
