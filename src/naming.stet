// Which names a person or a listing may be given. Each check fails with the first reason that
// applies. None is part of UserName or BusinessName, since a name that it refuses may already be
// saved. The rules on names in rules.stet judge these checks, so they don't call them.
import calls
import error
import ../share/names { as_read, has_layout_control, looks_blank }
import ./access
import ./state { Details, State }

const layout_control_message =
  "A name can't have invisible controls for the direction or layout of text. Try typing it afresh."

// ## People

// An account may always keep the name that it has.
pub fn check_person(db: State, user_id: Str, name: Str) {
  if db.profiles.get(user_id) is some(saved) and saved.name == name { return }
  check_not_misleading(name)
  if db.is_name_taken(name, user_id) { fail bad_name("That name is taken. Try adding an initial.") }
}

// This reads no account, so even a visitor may be told the reason.
pub fn check_not_misleading(name: Str) {
  if looks_blank(name) { fail bad_name("Enter a name that your neighbors can see.") }
  if has_layout_control(name) { fail bad_name(layout_control_message) }
  if as_read(name) == "you" {
    fail bad_name("“You” is what each reader is called. Choose another name.")
  }

  if name.contains("→") {
    fail bad_name("A name can't have “→”, which shows who trusts whom.")
  }
}

// The change that adds someone who's joining can't fail with `calls.invalid`.
fn bad_name(take reason: error.Sentence) -> error.Error {
  error.with_field(error.bad_request(reason), "name")
}

// ## Listings

pub fn check_new_listing(db: State, details: Details) {
  claim if succeeds {
    not looks_blank(details.name) and not has_layout_control(details.name)
  }

  check_legible(details.name)
  check_not_listed(db, details, other_than: none)
}

// `business_id` is the listing's own id, or for a duplicate, that of the one that was kept.
pub fn check_corrected_listing(db: State, business_id: Text, saved: Details, details: Details) {
  claim if succeeds and details.name != saved.name {
    not looks_blank(details.name) and not has_layout_control(details.name)
  }

  // Putting a listing back can leave two with one name, and both must stay editable.
  if details.name == saved.name and details.trade == saved.trade { return }
  if details.name != saved.name { check_legible(details.name) }
  check_not_listed(db, details, other_than: business_id)
}

fn check_legible(name: Str) {
  if looks_blank(name) { fail calls.invalid("Enter a name.", field: "name") }
  if has_layout_control(name) { fail calls.invalid(layout_control_message, field: "name") }
}

// Fails if a listed business in the same trade goes by this name.
fn check_not_listed(db: State, details: Details, other_than: Text?) {
  wanted = as_read(details.name)
  for (id, other) in access.businesses(db) {
    if other_than == id or other.details.trade != details.trade { continue }
    known_as = access.other_names(db, id) + [Text(other.details.name)]
    if known_as.any(name => as_read(name) == wanted) {
      fail calls.invalid("{other.details.name} is already listed.", field: "name")
    }
  }
}
