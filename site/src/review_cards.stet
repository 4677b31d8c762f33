// One review, and the reader's own with its buttons.
import avatar { Avatar }
import calls
import icons { Icon }
import locale
import widgets/dialog
import ../../src/chains { Chain }
import ../../src/reviews { Opinion, OwnReview, ShownReview }
import ./chain_line { ChainLine, StrangerBadge }
import ./review_forms { NewReviewForm, ReviewEditor }
import ./stars { Stars }

pub view ReviewCard(review: ShownReview, children: view()) {
  <article class="card review">
    <Byline author={review.author} date={review.written_at}/>
    <OpinionText opinion={review.opinion}/>
    children()
  </article>
}

pub view Byline(author: Chain, date: Moment) {
  <div class="byline">
    <Avatar name={author.name}/>
    <a href="/neighbors/{author.id}"><ChainLine chain={author}/></a>
    if author.circle is :outside { <StrangerBadge/> }
    <small class="muted end">{locale.moment_date(date)}</small>
  </div>
}

pub view OpinionText(opinion: Opinion) {
  <p class="verdict"><Stars count={opinion.stars}/> <strong class="job">{opinion.job}</strong></p>
  if not opinion.comment.is_blank() { <p class="comment">{opinion.comment}</p> }
}

pub view YourReview(
  business_id: Text,
  review: ShownReview?,
  own: List<OwnReview>,
  starts_writing: Bool,
  on.save,
) {
  // A merge changes `business_id`, but a review stays with the listing that it was begun for.
  var writing_for: Text? = if starts_writing and review is none { business_id } else { none }

  if @writing_for is some(listing_id) {
    <NewReviewForm business_id={listing_id} on.close={@writing_for = none} on.save={on.save()}/>
  } else if review is some(saved) {
    <SavedReview business_id={business_id} review={saved} own={own} on.save={on.save()}/>
  } else {
    <div class="row">
      <p class="muted">"Have you used them? Those who trust you would like to know."</p>
      <button class="primary end" on.click={@writing_for = business_id}>
        <Icon name={icons.pencil}/>"Write a review"
      </button>
    </div>
  }
}

view SavedReview(business_id: Text, review: ShownReview, own: List<OwnReview>, on.save) {
  var edited_id: Text? = none  // the listing's, since a merge can change which review is first

  if own.first_where(it => @edited_id == it.listing_id) is some(edited) {
    <ReviewEditor review={edited} on.close={@edited_id = none} on.save={on.save()}/>
  } else {
    <ReviewCard review={review}>
      <div class="row">
        <button class="small" on.click={@edited_id = own[0].listing_id}>"Update review"</button>
        <DeleteButton business_id={business_id} own={own}/>
      </div>
    </ReviewCard>
  }
}

pub view DeleteButton(business_id: Text, own: List<OwnReview>, ...button) {
  live decision = calls.deciding_on(own)

  fn delete() {
    is_sure = await dialog.confirm(
      "Delete your review?",
      detail: also_deleted(own),
      accept: "Delete it",
      is_destructive: true,
    )
    if is_sure { await Server.reviews.delete(business_id, @decision.seen) }
  }

  <button class="small ghost" on.click={await delete()} ...>"Delete review"</button>
}

fn also_deleted(own: [OwnReview]) -> Text {
  if own.size < 2 { return "" }
  jobs = own[1..].map(older => "“{older.opinion.job}”").join(" and ")
  "Listings that you reviewed have been merged, so this also deletes what you wrote about {jobs}."
}
