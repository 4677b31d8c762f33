// The moderators' table of every listing, even those that are merged or removed.
import fields
import extra/data_table { DataTable }
import ../../src/listings { Overview }

data Row { id: Text, name: Text, trade: Text, phone: Text, status: Text, reviews: Int }

Row is fields.Fields

fn Row.new(overview: Overview) -> Row {
  listing = overview.listing
  Row {
    id: listing.id,
    name: listing.details.name,
    trade: listing.details.trade.label,
    phone: listing.details.phone,
    status: if listing.merged_into is none { listing.status.label } else { "Merged" },
    reviews: overview.review_count,
  }
}

pub view ListingTable(overviews: [Overview]) {
  live columns = [
    data_table.column("name", "Name"),
    data_table.column("trade", "Trade", filter: true),
    data_table.column("phone", "Phone"),
    data_table.column("status", "Status", filter: true),
    data_table.column("reviews", "Reviews", numeric: true),
  ]
  live rows = overviews.map(overview => Row(overview))
  live table = data_table.table(@rows, row => row.id, @columns)

  <DataTable table={@table} label="Listings" empty="Nobody has added a business yet.">
    view cell(row, field) {
      match field {
        "name" => <a class="row-link" href="/listings/{row.id}">{row.name}</a>
        else => "{@table.cell_text(row, field)}"
      }
    }
  </DataTable>
}
