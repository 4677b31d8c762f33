// What the reader has recommended on a request.
import calls
import ../../src/recommendations { OwnRecommendation, Standing }

pub view YourAnswer(request_id: Text, own: OwnRecommendation) {
  live decision = calls.deciding_on(own.listing_id)

  <div class="alert your-answer" class.warning={own.standing is not :shown(_)}>
    <div class="row">
      <p role="status">{explain(own.standing)}</p>
      <button
        class="small"
        on.click={await Server.recommendations.withdraw(request_id, @decision.seen)}
      >
        "Withdraw"
      </button>
    </div>
  </div>
}

fn explain(standing: Standing) -> Text {
  match standing {
    :shown(name) => "You recommended {name}."
    :needs_good_review(name) => "Your recommendation of {name} is hidden, since you have no current review of it with 4 or 5 stars."
    :closed(name) => "Your recommendation of {name} is hidden, since it has closed."
    :removed => "Your recommendation is hidden, since the business is no longer listed."
  }
}
