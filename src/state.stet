// What the server saves. Rows are held in memory, and each change is synced to a log on disk before
// the reply is sent. The rules that it has to keep are in rules.stet.
part rules

import server/members
import server/private_rows { Private }
import server/saved_state
import server/store
import ../share/asking { days_open, most_open_requests }
import ../share/statuses { Status }
import ../share/trades { Trade }
import ../share/names { as_read, has_layout_control, looks_blank }
import ./roles { Role }
import ./terms { are_three_open, has_three_open }

// A form shows the message that follows each `where`.
pub type UserName = Text
  where not it.is_blank() and it.char_count() <= 100, "Enter a name of up to 100 characters."

pub type Street = Text where it.char_count() <= 60, "Keep it to 60 characters."

// What the neighbors know of an account. They never see its email address.
pub data Profile {
  name: UserName,
  street: Street = "",
  is_invited: Bool = false,
  is_disabled: Bool = false,
}

pub type BusinessName = Text
  where not it.is_blank() and it.char_count() <= 80, "Enter a name of up to 80 characters."

// It's kept as it was typed, and may be left blank.
pub type Phone = Text
  where it.is_empty() or (it.size <= 30 and it.bytes.count(byte => byte.is_digit()) >= 7),
    "Enter a phone number with at least 7 digits, or leave it empty."

pub type About = Text where it.char_count() <= 300, "Keep it to 300 characters."

pub data Details { name: BusinessName, trade: Trade, phone: Phone = "", about: About = "" }

pub data Business {
  details: Details,
  added_by: Text,
  status: Status = :open,
  is_checked: Bool = false,   // whether a moderator has looked at it
  merged_into: Text? = none,  // for a duplicate, the id of the listing that was kept
}

pub fn Business.is_shown(self) -> Bool { @merged_into is none and @status is not :removed }

pub data BusinessIndexes { merged_into: store.Index<Text>, unchecked_from: store.Index<Text> }

pub BusinessIndexes is store.Indexes<Text, Business> {
  fn add_keys(edit self, _id: Text, business: Business) {
    if business.merged_into is some(kept_id) { @merged_into.add(kept_id) }
    if not business.is_checked { @unchecked_from.add(business.added_by) }
  }
}

// The neighbors that one person has ticked.
pub data Trust { ids: Set<Text> = Set() }

pub type Stars = Int where 1 <= it <= 5, "Choose from 1 to 5 stars."

pub type Job = Text
  where not it.is_blank() and it.char_count() <= 80, "Say what the job was, in up to 80 characters."

pub type Comment = Text where it.char_count() <= 2_000, "Keep it to 2,000 characters."

pub data Opinion { stars: Stars, job: Job, comment: Comment = "" }

// `written_at` moves with each update.
pub data Review { opinion: Opinion, written_at: Moment }

pub type CorrectionText = Text
  where not it.is_blank() and it.char_count() <= 500, "Say what's wrong, in up to 500 characters."

pub data Correction { text: CorrectionText }

pub type Need = Text
  where not it.is_blank() and it.char_count() <= 300, "Say what you need, in up to 300 characters."

pub data Request {
  asker: Text,
  trade: Trade,
  need: Need,
  asked_at: Moment,
  is_closed: Bool = false,
}

pub fn Request.expires_at(self) -> Moment { @asked_at + 24h * days_open }
pub fn Request.is_open(self, now: Moment) -> Bool { not @is_closed and now < @expires_at() }

pub data RequestIndexes { asker: store.Index<Text>, expires_at: store.Due }

pub RequestIndexes is store.Indexes<Text, Request> {
  fn add_keys(edit self, _id: Text, request: Request) {
    @asker.add(request.asker)
    if not request.is_closed { @expires_at.add(request.expires_at()) }
  }
}

// It has no words of its own, and is only shown while the author's review supports it.
pub data Recommendation { listing_id: Text }

pub type State {
  pub profiles: store.Table<Text, Profile> = store.Table(),  // by user id
  pub businesses: store.Table<Text, Business, store.InMemory, BusinessIndexes> = store.Table(),
  pub trust: store.Table<Text, Private<Trust>> = store.Table(),  // by the truster's id

  // The key of each of these is the business's id and then the author's.
  pub reviews: store.Table<(Text, Text), Review> = store.Table(),
  pub corrections: store.Table<(Text, Text), Private<Correction>> = store.Table(),

  pub requests: store.Table<Text, Request, store.InMemory, RequestIndexes> = store.Table(),

  // The key is the request's id and then the author's.
  pub recommendations: store.Table<(Text, Text), Recommendation> = store.Table(),
}

pub State is store.Tables

// Whether any other account has this name, even one that's disabled or only invited.
pub fn State.is_name_taken(self, name: Str, own_id: Str) -> Bool {
  claim result == any id: Text {
    id != own_id and @profiles.row(id) is some(other) and as_read(other.name) == as_read(name)
  }

  wanted = as_read(name)
  @profiles.all().to_list().any(((id, other)) => id != own_id and as_read(other.name) == wanted)
}

pub fn State.has_duplicates(self, id: Str) -> Bool {
  @businesses.count_by(it => it.merged_into, id) > 0
}

// Anyone may join, and every listing is sent to every reader.
pub const most_unchecked_listings = 50

pub fn State.unchecked_listings_from(self, user_id: Str) -> Int {
  @businesses.count_by(it => it.unchecked_from, user_id)
}

pub fn State.open_requests_from(self, user_id: Str, now: Moment) -> Int {
  claim (result >= 3) == has_three_open(self, user_id, now)

  rows = @requests.all_with_key(it => it.asker, user_id).to_list().filter(row => row.1.is_open(now))
  prove if rows.size >= 3 {
    are_three_open(self, user_id, now, (rows[0].0, rows[1].0, rows[2].0))
  }

  rows.size
}

pub const database = saved_state.Database<State>.new()

// Users sign in with an email address that they've shown is theirs. Their session is in a cookie.
pub const store_options: saved_state.Options = saved_state.Options {
  members: members.Options {
    token_transport: :cookie,
    names: :confirmed_emails,
    // So that an admin who leaves can be removed by another. Any admin can then demote or disable
    // the rest.
    top_role: Role.admin.rank(),
  },
}

pub State is saved_state.Stored {
  keeps_members = true
  keeps_jobs = true
  staff_role = Role.moderator.rank()  // The lowest rank for an export that takes `Staff`.

  // This runs after every change, whichever mutation, job or sign-up made it. If a rule is broken,
  // nothing is saved. Each table's rules are in rules.stet.
  fn rules(before: State, after: State, edit tx: saved_state.Tx) {
    // A new table won't compile until it's listed here. Give it its own rules too.
    State {
      profiles: _,
      businesses: _,
      trust: _,
      reviews: _,
      corrections: _,
      requests: _,
      recommendations: _,
    } = after

    keep_profile_rules(before, after, edit tx)
    keep_trust_rules(before, after, edit tx)
    keep_review_rules(before, after, edit tx)
    keep_business_rules(before, after, edit tx)
    keep_correction_rules(before, after, edit tx)
    keep_request_rules(before, after, edit tx)
    keep_recommendation_rules(before, after, edit tx)

    // This rule spans the tables. Without a `proved require` of its own, this function couldn't
    // pass the others on to be proved of each change.
    kept_ratings = tx.keeps_rule(
      "nothing done to a request or a recommendation changes a review or a rating",
      leaves_requests(before, after) or leaves_ratings(before, after),
    )
    proved require kept_ratings
  }

  fn invariants(before: State, after: State, edit checks: saved_state.Checks) {
    // Otherwise they'd read as no ticks, and the next tick would overwrite them.
    are_owned = after.trust.all_changes(before.trust, (truster_id, _, current) => {
      row = current else return true
      row.owner == truster_id
    })

    kept_owned = checks.keeps_rule("someone's ticks are saved as their own", are_owned)
    proved require kept_owned

    // Merges never form a chain or a loop, in which a listing's reviews would be out of reach.
    are_direct = after.businesses.all_changes(before.businesses, (id, previous, current) => {
      kept_id = current?.merged_into else return true
      if previous?.merged_into == kept_id { return true }
      after.businesses.get(kept_id) is some(kept)
        and kept.merged_into is none
        and not after.has_duplicates(id)
    })

    kept_direct =
      checks.keeps_rule("a duplicate points straight at a listing that was kept", are_direct)
    proved require kept_direct
  }
}
