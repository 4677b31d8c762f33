// Merging a duplicate listing into another, and undoing that.
import calls
import widgets/combobox { Option, SearchableSelect }
import ../../src/listings { Listing }
import ../../src/merging
import ./listing_views { ListingLink, is_listed }
import ./searching

// `others` are all the other listings.
pub view MergeCard(listing: Listing, others: [Listing]) {
  live decision = calls.deciding_on(listing)
  live duplicates = others.filter(other => other.merged_into == listing.id)

  <div class="card stack merge">
    if others.first_where(other => listing.merged_into == other.id) is some(kept) {
      <h2>"Merged"</h2>
      <p>"Its reviews and links now go to " <ListingLink listing={kept}/> "."</p>
      <div class="row">
        <button on.click={await Server.merging.separate(@decision.seen)}>"Separate them"</button>
      </div>
    } else if @duplicates.is_empty() {
      <h2>"Is it a duplicate?"</h2>
      <p class="muted">
        "Its reviews will join those of the listing that you keep. You can undo this."
      </p>
      <MergeForm listing={listing} others={others}/>
    } else {
      <h2>"Merged into this one"</h2>
      for duplicate in @duplicates { <ListingLink listing={duplicate}/> }
    }
  </div>
}

fn label(listing: Listing) -> Text { "{listing.details.name} ({listing.details.trade.label})" }

view MergeForm(listing: Listing, others: [Listing]) {
  live decision = calls.deciding_on(listing)
  var search = ""
  live options = others
    .filter(
      other => is_listed(other) and searching.finds(@search, label(other), other.details.trade)
    )
    .map(other => Option { value: other.id, label: label(other) })

  <form on.submit={await Server.merging.merge(@decision.seen, form)}>
    <SearchableSelect
      name="kept_id"
      aria-label="Listing to keep"
      placeholder="Listing to keep"
      options={@options}
      on.search={@search = value}
      required
    />
    <div class="row"><button>"Merge"</button></div>
  </form>
}
