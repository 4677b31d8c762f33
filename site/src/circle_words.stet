// What the page calls each circle.
import ../../share/circles { Circle }

pub table title(circle: Circle) -> Str {
  :you                => "You"
  :trusted            => "Neighbors you trust"
  :trusted_by_friends => "People they trust"
  :outside            => "Outside your circles"
}
