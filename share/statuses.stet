// Whether a listing is shown to the neighbors.
pub table Status | label: Str | meaning: Str {
  open           | "Open"     | "It's in the directory."
  closed         | "Closed"   | "Neighbors only find it by searching, and are told that it has closed."
  removed        | "Removed"  | "Only moderators can see it. Its reviews are kept, in case you put it back."
}
