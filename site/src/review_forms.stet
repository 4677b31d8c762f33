// The forms that write the reader's review and update it.
import editing { Draft }
import ../../src/reviews { Opinion, OwnReview }
import ./layout { Field }
import ./stars { StarPicker }

pub view NewReviewForm(business_id: Text, on.close, on.save) {
  var draft = Draft<Opinion>.blank()

  <form
    class="card"
    edits={edit @draft}
    key={business_id}
    on.submit={
      await Server.reviews.write(business_id, form)
      await on.save()
      on.close()
    }
  >
    <OpinionFields opinion={edit @draft}/>
    <footer>
      <button type="button" on.click={on.close()}>"Cancel"</button>
      <button class="primary">"Post review"</button>
    </footer>
  </form>
}

pub view ReviewEditor(review: OwnReview, on.close, on.save) {
  var draft = Draft.of(review.opinion)

  <form
    class="card"
    edits={edit @draft}
    key={review.listing_id}
    on.submit={
      await Server.reviews.update(review.listing_id, form)
      await on.save()
      on.close()
    }
  >
    <OpinionFields opinion={edit @draft}/>
    <footer>
      <button type="button" on.click={on.close()}>"Cancel"</button>
      <button class="primary">"Save review"</button>
    </footer>
  </form>
}

view OpinionFields(edit opinion: Draft<Opinion>) {
  <StarPicker opinion={edit @opinion}/>
  <Field
    label="What was the job?"
    value={edit @opinion.job}
    placeholder="Replaced our water heater"
    required
  />
  <div>
    <label>
      "What should neighbors know? (optional)" <textarea value={edit @opinion.comment}></textarea>
    </label>
  </div>
}
