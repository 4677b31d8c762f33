// What the page calls each circle.
import ../../share/circles { Circle }

pub table title(circle: Circle) -> Str {
  :you                => "You"
  :trusted            => "Neighbors you trust"
  :trusted_by_friends => "People they trust"
  :outside            => "Outside your circles"
}

// Says where a rating comes from.
pub fn source(circle: Circle, count: Int) -> Text {
  match circle {
    :you => "From your own review."
    :trusted => "From {count.with_noun("neighbor", "neighbors")} you trust."
    :trusted_by_friends =>
      "From {count.with_noun("person", "people")} trusted by neighbors you trust."
    :outside => "No rating, since nobody in your circles has reviewed them."
  }
}

pub table used_by(circle: Circle) -> Str {
  :you                => "You've used"
  :trusted            => "Used by neighbors you trust"
  :trusted_by_friends => "Used by people they trust"
  :outside            => "Not used in your circles yet"
}
