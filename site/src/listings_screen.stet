// The moderators' first screen has what needs a look, and then every listing.
import calls
import fields
import extra/data_table { DataTable }
import ../../src/listings { Listing, Overview }
import ./correction_views { CorrectionRow }
import ./layout { Shell }
import ./lookalikes { Likeness, look_alike }
import ./merge_card { ListingLink, can_be_kept }
import ./trade_icon { TradeIcon }
import ../../src/corrections

view ListingsScreen() at "/listings" in Shell {
  live overviews = await Server.listings.all()
  live sent = await Server.corrections.waiting()
  live waiting = @overviews.filter(overview => not overview.is_checked)
  live compared = @overviews.map(overview => Compared(overview.listing))
  live removed = @compared.filter(it => is_removed(it.listing))

  <title>"Tidy up"</title>
  <hgroup>
    <h1>"Keep the list tidy"</h1>
    <p>"Nothing that you do here changes or deletes anyone's review."</p>
  </hgroup>
  <section>
    <h2>"Needs a look"</h2>
    if @sent.is_empty() and @waiting.is_empty() {
      <p class="empty">"All tidy. Nothing is waiting for you."</p>
    }
    <ul class="list waiting">
      for signed in @sent key (signed.correction.business_id, signed.correction.author_id) {
        subject =
          @overviews.first_where(it => it.listing.id == signed.correction.business_id) else continue
        <CorrectionRow signed={signed} business_name={subject.listing.details.name}/>
      }
      for overview in @waiting key overview.listing.id {
        <WaitingRow overview={overview} all={@compared} removed={@removed}/>
      }
    </ul>
  </section>
  <section>
    <h2>"All listings"</h2>
    <ListingTable overviews={@overviews}/>
  </section>
}

data Compared { listing: Listing, likeness: Likeness }

fn Compared.new(listing: Listing) -> Compared {
  Compared { listing, likeness: Likeness(listing.details.name, listing.details.phone) }
}

view WaitingRow(overview: Overview, all: [Compared], removed: [Compared]) {
  live details = overview.listing.details
  live decision = calls.deciding_on(overview.listing)
  live own = Compared(overview.listing)
  live twin = all.first_where(other => is_twin(@own, other))
  live removed_twins = removed.filter(other => look_alike(@own.likeness, other.likeness))

  <li>
    <span class="trade-tile"><TradeIcon trade={@details.trade}/></span>
    <div>
      <a href="/listings/{overview.listing.id}" aria-label="Tidy {@details.name}">
        {@details.name}
      </a>
      <small>{facts_to_check(overview)}</small>
      if @twin is some(other) {
        <small>
          <strong class="warning">"May be the same as {other.listing.details.name}"</strong>
        </small>
      }
      for other in @removed_twins key other.listing.id {
        <small>
          <strong class="danger">
            "Looks like " <ListingLink listing={other.listing}/> ", which was removed"
          </strong>
        </small>
      }
    </div>
    <button
      aria-label="{@details.name} looks fine"
      on.click={await Server.listings.mark_checked(@decision.seen)}
    >
      "Looks fine"
    </button>
  </li>
}

fn facts_to_check(overview: Overview) -> Text {
  details = overview.listing.details
  parts: List<Text> = [
    details.trade.label,
    details.phone,
    details.about,
    "Added by {overview.added_by}",
  ]
  parts.filter(part => not part.is_blank()).join(" · ")
}

// Once it's merged, its reviews belong to the listing that was kept.
fn is_removed(listing: Listing) -> Bool {
  listing.status is :removed and listing.merged_into is none
}

fn is_twin(own: Compared, other: Compared) -> Bool {
  other.listing.id != own.listing.id
    and can_be_kept(other.listing)
    and look_alike(own.likeness, other.likeness)
}

data Row { id: Text, name: Text, trade: Text, phone: Text, status: Text, reviews: Int }

Row is fields.Fields

fn Row.new(overview: Overview) -> Row {
  listing = overview.listing
  Row {
    id: listing.id,
    name: listing.details.name,
    trade: listing.details.trade.label,
    phone: listing.details.phone,
    status: if listing.merged_into is none { listing.status.label } else { "Merged" },
    reviews: overview.review_count,
  }
}

view ListingTable(overviews: [Overview]) {
  live columns = [
    data_table.column("name", "Name"),
    data_table.column("trade", "Trade", filter: true),
    data_table.column("phone", "Phone"),
    data_table.column("status", "Status", filter: true),
    data_table.column("reviews", "Reviews", numeric: true),
  ]
  live rows = overviews.map(overview => Row(overview))
  live table = data_table.table(@rows, row => row.id, @columns)

  <DataTable table={@table} label="Listings" empty="Nobody has added a business yet.">
    view cell(row, field) {
      match field {
        "name" => <a class="row-link" href="/listings/{row.id}">{row.name}</a>
        else => "{@table.cell_text(row, field)}"
      }
    }
  </DataTable>
}
