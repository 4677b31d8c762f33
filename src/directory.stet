// The list of businesses.
import extra/text_order
import server/backend { User }
import ./access
import ./state { Details, State }

pub data Entry { key id: Text, details: Details }

export query list(_user: User, db: State) -> List<Entry> {
  var entries =
    access.businesses(db).map(((id, business)) => Entry { id, details: business.details })
  text_order.sort_by(edit entries, entry => entry.details.name)
  entries
}
