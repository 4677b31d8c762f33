// Where a moderator tidies one listing.
import calls
import editing { Draft }
import widgets/toasts
import ../../share/statuses { Status }
import ../../src/corrections
import ../../src/listings { Listing }
import ./correction_views { CorrectionRow }
import ./details_fields { DetailsFields }
import ./layout { Shell }
import ./merge_card { MergeCard }

view ListingScreen(id: Text) at "/listings/{id}" in Shell {
  live overview = await Server.listings.one(id)
  live overviews = await Server.listings.all()
  live sent = await Server.corrections.waiting()
  live to_fix = @sent.filter(signed => signed.correction.business_id == id)
  live others = @overviews.map(it => it.listing).filter(other => other.id != id)
  live listing = @overview.listing

  <title>"Tidy {@listing.details.name}"</title>
  <header>
    <hgroup>
      <h1>"Tidy {@listing.details.name}"</h1>
      <p>
        "Added by {@overview.added_by} · {@overview.review_count.with_noun("review", "reviews")}"
      </p>
    </hgroup>
    if @listing.status is not :removed {
      <a class="button" href="/businesses/{id}">"See its page"</a>
    }
  </header>
  if not @to_fix.is_empty() {
    <ul class="list">
      for signed in @to_fix key signed.correction.author_id {
        <CorrectionRow signed={signed} business_name={@listing.details.name}/>
      }
    </ul>
  }
  <div class="with-aside">
    <aside class="stack">
      if @listing.merged_into is none { <StatusCard listing={@listing}/> }
      <MergeCard listing={@listing} others={@others}/>
    </aside>
    <DetailsEditor listing={@listing}/>
  </div>
}

view DetailsEditor(listing: Listing) {
  var draft = Draft.of(listing.details)

  <form
    class="card"
    edits={edit @draft}
    key={listing.id}
    on.submit={
      await Server.listings.update(listing.id, form)
      toasts.show("The details are saved.", kind: :success)
    }
  >
    <DetailsFields details={edit @draft}/>
    <footer><button class="primary">"Save details"</button></footer>
  </form>
}

view StatusCard(listing: Listing) {
  live decision = calls.deciding_on(listing)

  <div class="card stack">
    <h2>{listing.status.label}</h2>
    <p class="muted">{listing.status.meaning}</p>
    if listing.status is :removed {
      <p class="muted">
        "Each reviewer still sees its name and their own review, and can delete that."
      </p>
    }
    <div class="row">
      for status in Status.all.filter(it => it != listing.status) key status {
        <button on.click={await Server.listings.set_status(@decision.seen, status)}>
          {command(status)}
        </button>
      }
    </div>
  </div>
}

table command(status: Status) -> Str {
  :open    => "Put back as open"
  :closed  => "Mark as closed"
  :removed => "Remove"
}
