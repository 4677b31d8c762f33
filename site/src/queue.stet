// What needs a moderator's look: the corrections, and then the new listings with their lookalikes.
import calls
import ../../src/corrections { SignedCorrection }
import ../../src/listings { Listing, Overview }
import ./correction_views { CorrectionRow }
import ./listing_views { ListingLink, is_listed, is_removed }
import ./lookalikes { Likeness, look_alike }
import ./trade_icon { TradeIcon }

pub view Queue(overviews: [Overview], sent: [SignedCorrection]) {
  live waiting = overviews.filter(overview => not overview.is_checked)
  live compared = overviews.map(overview => Compared(overview.listing))
  live removed = @compared.filter(it => is_removed(it.listing))

  if sent.is_empty() and @waiting.is_empty() {
    <p class="empty">"All tidy. Nothing is waiting for you."</p>
  }
  <ul class="list waiting">
    for signed in sent key (signed.correction.business_id, signed.correction.author_id) {
      subject =
        overviews.first_where(it => it.listing.id == signed.correction.business_id) else continue
      <CorrectionRow signed={signed} business_name={subject.listing.details.name}/>
    }
    for overview in @waiting key overview.listing.id {
      <WaitingRow overview={overview} all={@compared} removed={@removed}/>
    }
  </ul>
}

data Compared { listing: Listing, likeness: Likeness }

fn Compared.new(listing: Listing) -> Compared {
  Compared { listing, likeness: Likeness(listing.details.name, listing.details.phone) }
}

view WaitingRow(overview: Overview, all: [Compared], removed: [Compared]) {
  live details = overview.listing.details
  live decision = calls.deciding_on(overview.listing)
  live own = Compared(overview.listing)
  live twin = all.first_where(other => is_twin(@own, other))
  live removed_twins = removed.filter(other => look_alike(@own.likeness, other.likeness))

  <li>
    <span class="trade-tile"><TradeIcon trade={@details.trade}/></span>
    <div>
      <a href="/listings/{overview.listing.id}" aria-label="Tidy {@details.name}">
        {@details.name}
      </a>
      <small>{facts_to_check(overview)}</small>
      if @twin is some(other) {
        <small>
          <strong class="warning">"May be the same as {other.listing.details.name}"</strong>
        </small>
      }
      for other in @removed_twins key other.listing.id {
        <small>
          <strong class="danger">
            "Looks like " <ListingLink listing={other.listing}/> ", which was removed"
          </strong>
        </small>
      }
    </div>
    <button
      aria-label="{@details.name} looks fine"
      on.click={await Server.listings.mark_checked(@decision.seen)}
    >
      "Looks fine"
    </button>
  </li>
}

fn facts_to_check(overview: Overview) -> Text {
  details = overview.listing.details
  parts: List<Text> = [
    details.trade.label,
    details.phone,
    details.about,
    "Added by {overview.added_by}",
  ]
  parts.filter(part => not part.is_blank()).join(" · ")
}

fn is_twin(own: Compared, other: Compared) -> Bool {
  other.listing.id != own.listing.id
    and is_listed(other.listing)
    and look_alike(own.likeness, other.likeness)
}
