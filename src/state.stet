// What the server saves, and the rules that it follows. Rows are held in memory, and each change is
// synced to a log on disk before the reply is sent.
import server/members
import server/private_rows { Private }
import server/saved_state
import server/store
import ../share/asking { days_open, most_open_requests }
import ../share/statuses { Status }
import ../share/trades { Trade }
import ../share/names { as_read, has_layout_control, looks_blank }
import ./roles { Role }
import ./terms { are_three_open, has_three_open }

// A form shows the message that follows each `where`.
pub type UserName = Text
  where not it.is_blank() and it.char_count() <= 100, "Enter a name of up to 100 characters."

pub type Street = Text where it.char_count() <= 60, "Keep it to 60 characters."

// What the neighbors know of an account. They never see its email address.
pub data Profile {
  name: UserName,
  street: Street = "",
  is_invited: Bool = false,
  is_disabled: Bool = false,
}

pub type BusinessName = Text
  where not it.is_blank() and it.char_count() <= 80, "Enter a name of up to 80 characters."

// It's kept as it was typed, and may be left blank.
pub type Phone = Text
  where it.is_empty() or (it.size <= 30 and it.bytes.count(byte => byte.is_digit()) >= 7),
    "Enter a phone number with at least 7 digits, or leave it empty."

pub type About = Text where it.char_count() <= 300, "Keep it to 300 characters."

pub data Details { name: BusinessName, trade: Trade, phone: Phone = "", about: About = "" }

pub data Business {
  details: Details,
  added_by: Text,
  status: Status = :open,
  is_checked: Bool = false,   // whether a moderator has looked at it
  merged_into: Text? = none,  // for a duplicate, the id of the listing that was kept
}

pub fn Business.is_shown(self) -> Bool { @merged_into is none and @status is not :removed }

pub data BusinessIndexes { merged_into: store.Index<Text>, unchecked_from: store.Index<Text> }

pub BusinessIndexes is store.Indexes<Text, Business> {
  fn add_keys(edit self, _id: Text, business: Business) {
    if business.merged_into is some(kept_id) { @merged_into.add(kept_id) }
    if not business.is_checked { @unchecked_from.add(business.added_by) }
  }
}

// The neighbors that one person has ticked.
pub data Trust { ids: Set<Text> = Set() }

pub type Stars = Int where 1 <= it <= 5, "Choose from 1 to 5 stars."

pub type Job = Text
  where not it.is_blank() and it.char_count() <= 80, "Say what the job was, in up to 80 characters."

pub type Comment = Text where it.char_count() <= 2_000, "Keep it to 2,000 characters."

pub data Opinion { stars: Stars, job: Job, comment: Comment = "" }

// `written_at` moves with each update.
pub data Review { opinion: Opinion, written_at: Moment }

pub type CorrectionText = Text
  where not it.is_blank() and it.char_count() <= 500, "Say what's wrong, in up to 500 characters."

pub data Correction { text: CorrectionText }

pub type Need = Text
  where not it.is_blank() and it.char_count() <= 300, "Say what you need, in up to 300 characters."

pub data Request {
  asker: Text,
  trade: Trade,
  need: Need,
  asked_at: Moment,
  is_closed: Bool = false,
}

pub fn Request.expires_at(self) -> Moment { @asked_at + 24h * days_open }
pub fn Request.is_open(self, now: Moment) -> Bool { not @is_closed and now < @expires_at() }

pub data RequestIndexes { asker: store.Index<Text>, expires_at: store.Due }

pub RequestIndexes is store.Indexes<Text, Request> {
  fn add_keys(edit self, _id: Text, request: Request) {
    @asker.add(request.asker)
    if not request.is_closed { @expires_at.add(request.expires_at()) }
  }
}

// It has no words of its own, and is only shown while the author's review supports it.
pub data Recommendation { listing_id: Text }

pub type State {
  pub profiles: store.Table<Text, Profile> = store.Table(),  // by user id
  pub businesses: store.Table<Text, Business, store.InMemory, BusinessIndexes> = store.Table(),
  pub trust: store.Table<Text, Private<Trust>> = store.Table(),  // by the truster's id

  // The key of each of these is the business's id and then the author's.
  pub reviews: store.Table<(Text, Text), Review> = store.Table(),
  pub corrections: store.Table<(Text, Text), Private<Correction>> = store.Table(),

  pub requests: store.Table<Text, Request, store.InMemory, RequestIndexes> = store.Table(),

  // The key is the request's id and then the author's.
  pub recommendations: store.Table<(Text, Text), Recommendation> = store.Table(),
}

pub State is store.Tables

// Whether any other account has this name, even one that's disabled or only invited.
pub fn State.is_name_taken(self, name: Str, own_id: Str) -> Bool {
  claim result == any id: Text {
    id != own_id and @profiles.row(id) is some(other) and as_read(other.name) == as_read(name)
  }

  wanted = as_read(name)
  @profiles.all().to_list().any(((id, other)) => id != own_id and as_read(other.name) == wanted)
}

pub fn State.has_duplicates(self, id: Str) -> Bool {
  @businesses.count_by(it => it.merged_into, id) > 0
}

// Anyone may join, and every listing is sent to every reader.
pub const most_unchecked_listings = 50

pub fn State.unchecked_listings_from(self, user_id: Str) -> Int {
  @businesses.count_by(it => it.unchecked_from, user_id)
}

pub fn State.open_requests_from(self, user_id: Str, now: Moment) -> Int {
  claim (result >= 3) == has_three_open(self, user_id, now)

  rows = @requests.all_with_key(it => it.asker, user_id).to_list().filter(row => row.1.is_open(now))
  prove if rows.size >= 3 {
    are_three_open(self, user_id, now, (rows[0].0, rows[1].0, rows[2].0))
  }

  rows.size
}

pub const database = saved_state.Database<State>.new()

// Users sign in with an email address that they've shown is theirs. Their session is in a cookie.
pub const store_options: saved_state.Options = saved_state.Options {
  members: members.Options {
    token_transport: :cookie,
    names: :confirmed_emails,
    // So that an admin who leaves can be removed by another. Any admin can then demote or disable
    // the rest.
    top_role: Role.admin.rank(),
  },
}

pub State is saved_state.Stored {
  keeps_members = true
  keeps_jobs = true
  staff_role = Role.moderator.rank()  // The lowest rank for an export that takes `Staff`.

  // This runs after every change, whichever mutation, job or sign-up made it. If a rule is broken,
  // nothing is saved. To add a rule, copy one of these, and test it in state.tests.
  fn rules(before: State, after: State, edit tx: saved_state.Tx) {
    // A new table won't compile until it's listed here. Give it a rule, or write `name: _`.
    State { profiles, businesses, trust, reviews, corrections, requests, recommendations } = after
    is_moderator = tx.role >= Role.moderator.rank()

    only_own_profile = profiles.all_changes(before.profiles, (id, _, _) => id == tx.user_id)
    kept_own_profile = tx.keeps_rule(
      "only a moderator can change someone else's profile",
      only_own_profile or is_moderator,
    )
    proved require kept_own_profile

    // Removing a profile, or making it an invitation again, would be a way around this.
    only_own_name = profiles.all_changes(before.profiles, (id, previous, current) => {
      was = previous else return true
      if was.is_invited { return true }
      current is some(now)
        and not now.is_invited
        and (id == tx.user_id or (now.name == was.name and now.street == was.street))
    })

    kept_own_name =
      tx.keeps_rule("once you've joined, only you can change your name and street", only_own_name)
    proved require kept_own_name

    // This isn't a unique index or an invariant, since saved names may already be shared.
    are_names_free = profiles.all_changes(before.profiles, (id, previous, current) => {
      name = current?.name else return true
      is_admin_from_settings =
        previous is none and id == tx.user_id and tx.role >= Role.admin.rank()
      if previous?.name == name or is_admin_from_settings { return true }
      not (after.is_name_taken(name, id)
        or as_read(name) == "you"
        or name.contains("→")
        or looks_blank(name)
        or has_layout_control(name))
    })

    kept_names_free = tx.keeps_rule(
      "no new name is invisible, or can pass for another account, for the reader or for a chain",
      are_names_free,
    )
    proved require kept_names_free

    none_disabled_or_enabled = profiles.all_changes(before.profiles, (_, previous, current) => {
      (previous?.is_disabled else false) == (current?.is_disabled else false)
    })

    kept_disabling = tx.keeps_rule(
      "only a moderator can disable or enable a profile",
      none_disabled_or_enabled or is_moderator,
    )
    proved require kept_disabling

    // Trusting someone can't make them trust you, since that would change their row.
    only_own_trust = trust.all_changes(before.trust, (truster_id, _, _) => truster_id == tx.user_id)
    kept_own_trust = tx.keeps_rule("only you can change whom you trust", only_own_trust)
    proved require kept_own_trust

    only_own_reviews =
      reviews.all_changes(before.reviews, ((_, author_id), _, _) => author_id == tx.user_id)
    kept_own_reviews =
      tx.keeps_rule("only you can write, change or delete your review", only_own_reviews)
    proved require kept_own_reviews

    is_own_listing = businesses.all_new_values(
      before.businesses,
      business => business.added_by,
      id => id == tx.user_id,
    )
    kept_own_listing =
      tx.keeps_rule("nobody can add a business in someone else's name", is_own_listing)
    proved require kept_own_listing

    are_names_legible = businesses.all_changes(before.businesses, (_, previous, current) => {
      name = current?.details.name else return true
      previous?.details.name == name or not (looks_blank(name) or has_layout_control(name))
    })

    kept_names_legible = tx.keeps_rule(
      "no listing is given a name that's invisible, or has a control for direction or layout",
      are_names_legible,
    )
    proved require kept_names_legible

    only_adds = businesses.all_changes(before.businesses, (_, previous, _) => previous is none)
    kept_moderation =
      tx.keeps_rule("only a moderator can change a listing", only_adds or is_moderator)
    proved require kept_moderation

    // A listing that began as a duplicate would give someone else's business another name.
    are_queued = businesses.all_changes(before.businesses, (_, _, current) => {
      current is some(added)
        and not added.is_checked
        and added.merged_into is none
        and after.unchecked_listings_from(added.added_by) <= most_unchecked_listings
    })

    kept_queue = tx.keeps_rule(
      "a neighbor's listing joins the moderators' queue, where they can only have so many",
      are_queued or is_moderator,
    )
    proved require kept_queue

    none_deleted = businesses.all_changes(before.businesses, (_, _, current) => current is not none)
    kept_listings = tx.keeps_rule("a listing is never deleted", none_deleted)
    proved require kept_listings

    // The rule on reviews would still let a moderator's tidying take their own.
    same_reviews = reviews.all_changes(before.reviews, (_, _, _) => false)
    kept_reviews = tx.keeps_rule("tidying a listing changes no review", only_adds or same_reviews)
    proved require kept_reviews

    is_sent_or_resolved = corrections.all_changes(
      before.corrections,
      ((_, author_id), _, current) => {
        if current is none { is_moderator } else { author_id == tx.user_id }
      },
    )
    kept_corrections = tx.keeps_rule(
      "only you can send your correction, and only a moderator can clear it",
      is_sent_or_resolved,
    )
    proved require kept_corrections

    is_own_request =
      requests.all_new_values(before.requests, request => request.asker, id => id == tx.user_id)
    kept_own_request = tx.keeps_rule("nobody can ask in someone else's name", is_own_request)
    proved require kept_own_request

    had_room = requests.all_changes(before.requests, (_, previous, _) => {
      previous is not none or before.open_requests_from(tx.user_id, tx.now) < most_open_requests
    })

    kept_room = tx.keeps_rule("you can't ask while three of your requests are open", had_room)
    proved require kept_room

    only_closes = requests.all_changes(before.requests, (_, previous, current) => {
      (some(was), some(now)) = (previous, current) else return true
      now == Request { ..was, is_closed: true }
        and (was.asker == tx.user_id or not was.is_open(tx.now))
    })

    kept_request = tx.keeps_rule(
      "a request is never edited or reopened, and only its asker can close it early",
      only_closes,
    )
    proved require kept_request

    are_own_deletions = requests.all_changes(before.requests, (_, previous, current) => {
      current is not none or previous?.asker == tx.user_id
    })

    kept_deletions = tx.keeps_rule(
      "only its asker or a moderator can delete a request",
      are_own_deletions or is_moderator,
    )
    proved require kept_deletions

    are_own_answers = recommendations.all_changes(
      before.recommendations,
      ((request_id, author_id), _, current) => {
        author_id == tx.user_id or (current is none and not requests.has(request_id))
      },
    )

    kept_own_answers = tx.keeps_rule(
      "only you can make your recommendation, or withdraw it from a request that's still there",
      are_own_answers,
    )
    proved require kept_own_answers

    same_requests = requests.all_changes(before.requests, (_, _, _) => false)
      and recommendations.all_changes(before.recommendations, (_, _, _) => false)
    same_ratings = same_reviews
      and businesses.all_changes(before.businesses, (_, _, _) => false)
      and trust.all_changes(before.trust, (_, _, _) => false)
      and profiles.all_changes(before.profiles, (_, _, _) => false)
    kept_ratings = tx.keeps_rule(
      "nothing done to a request or a recommendation changes a review or a rating",
      same_requests or same_ratings,
    )
    proved require kept_ratings
  }

  fn invariants(before: State, after: State, edit checks: saved_state.Checks) {
    // Otherwise they'd read as no ticks, and the next tick would overwrite them.
    are_owned = after.trust.all_changes(before.trust, (truster_id, _, current) => {
      row = current else return true
      row.owner == truster_id
    })

    kept_owned = checks.keeps_rule("someone's ticks are saved as their own", are_owned)
    proved require kept_owned

    // Merges never form a chain or a loop, in which a listing's reviews would be out of reach.
    are_direct = after.businesses.all_changes(before.businesses, (id, previous, current) => {
      kept_id = current?.merged_into else return true
      if previous?.merged_into == kept_id { return true }
      after.businesses.get(kept_id) is some(kept)
        and kept.merged_into is none
        and not after.has_duplicates(id)
    })

    kept_direct =
      checks.keeps_rule("a duplicate points straight at a listing that was kept", are_direct)
    proved require kept_direct
  }
}
