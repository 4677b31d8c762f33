// One review, and the reader's own with its buttons.
import avatar { Avatar }
import calls
import icons { Icon }
import locale
import widgets/dialog
import ../../src/reviews { Opinion, OwnReview, ShownReview }
import ./chain_line { ChainLine, StrangerBadge }
import ./review_forms { NewReviewForm, ReviewEditor }
import ./stars { Stars }

pub view ReviewCard(review: ShownReview, children: view()) {
  <article class="card review">
    <div class="byline">
      <Avatar name={review.author.name}/>
      <a href="/neighbors/{review.author.id}"><ChainLine chain={review.author}/></a>
      if review.author.circle is :outside { <StrangerBadge/> }
      <small class="muted end">{locale.moment_date(review.written_at)}</small>
    </div>
    <OpinionText opinion={review.opinion}/>
    children()
  </article>
}

pub view OpinionText(opinion: Opinion) {
  <p class="verdict"><Stars count={opinion.stars}/> <strong class="job">{opinion.job}</strong></p>
  if not opinion.comment.is_blank() { <p class="comment">{opinion.comment}</p> }
}

pub view YourReview(business_id: Text, review: ShownReview?, own: List<OwnReview>) {
  var is_writing = false

  if @is_writing {
    <NewReviewForm business_id={business_id} on.close={@is_writing = false}/>
  } else if review is some(saved) {
    <SavedReview business_id={business_id} review={saved} own={own}/>
  } else {
    <div class="row">
      <p class="muted">"Have you used them? Those who trust you would like to know."</p>
      <button class="primary end" on.click={@is_writing = true}>
        <Icon name={icons.pencil}/>"Write a review"
      </button>
    </div>
  }
}

view SavedReview(business_id: Text, review: ShownReview, own: List<OwnReview>) {
  live decision = calls.deciding_on(own)
  var is_editing = false

  fn delete() {
    is_sure = await dialog.confirm("Delete your review?", detail: also_deleted(own), accept: "Delete it", is_destructive: true)
    if is_sure { await Server.reviews.delete(business_id, @decision.seen) }
  }

  if @is_editing {
    <ReviewEditor
      business_id={business_id}
      opinion={review.opinion}
      on.close={@is_editing = false}
    />
  } else {
    <ReviewCard review={review}>
      <div class="row">
        <button class="small" on.click={@is_editing = true}>"Update review"</button>
        <button class="small ghost" on.click={await delete()}>"Delete review"</button>
      </div>
    </ReviewCard>
  }
}

fn also_deleted(own: [OwnReview]) -> Text {
  if own.size < 2 { return "" }
  jobs = own[1..].map(older => "“{older.opinion.job}”").join(" and ")
  "Listings that you reviewed have been merged, so this also deletes what you wrote about {jobs}."
}
