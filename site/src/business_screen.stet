// One business, and what the neighbors say about it.
import locale
import router
import ../../share/circles { Circle }
import ../../src/businesses { Details }
import ../../src/reviews { OwnReview, ShownReview }
import ./circle_words
import ./correction_views { CorrectionButton }
import ./layout { Shell }
import ./phone_line { PhoneLine }
import ./review_cards { ReviewCard, YourReview }
import ./trade_icon { TradeIcon }
import ./verdict_views { VerdictCard }
import ../../src/account

// `request` is the id of a request that the reader is on their way to answering.
view BusinessScreen(id: Text, request: Text? = none) at "/businesses/{id}" in Shell {
  live business = await Server.businesses.page(id)
  live is_moderator = await Server.account.is_moderator()
  live way_back: Href? = if request is some(request_id) {
    "/requests/{request_id}/recommend?business={@business.id}"
  } else {
    none
  }

  <title>{@business.details.name}</title>
  <Heading details={@business.details} other_names={@business.other_names}/>
  if @business.is_closed { <p class="alert warning">"This business has closed."</p> }
  if @way_back is some(address) {
    <div class="alert">
      <div class="row">
        "Once your review is saved, you'll be taken back to recommend them."
        <a href={address}>"Go back now"</a>
      </div>
    </div>
  }
  <div class="with-aside" class.aside-last={request is not none}>
    <aside class="stack">
      <VerdictCard verdict={@business.verdict}/>
      if @is_moderator {
        <a class="button" href="/listings/{@business.id}">"Tidy this listing"</a>
      } else {
        <CorrectionButton business_id={@business.id}/>
      }
    </aside>
    <div class="stack circles">
      for circle in Circle.all key circle {
        reviews = @business.reviews.filter(review => review.author.circle == circle)
        if circle is :you or not reviews.is_empty() {
          <CircleReviews
            business_id={@business.id}
            circle={circle}
            reviews={reviews}
            own={@business.own_reviews}
            is_counted={@business.verdict?.circle == circle}
            starts_writing={request is not none}
            on.save={if @way_back is some(address) { router.replace(address) }}
          />
        }
      }
    </div>
  </div>
}

view CircleReviews(
  business_id: Text,
  circle: Circle,
  reviews: List<ShownReview>,
  own: List<OwnReview>,
  is_counted: Bool,
  starts_writing: Bool,
  on.save,
) {
  <div class="stack circle-{circle.name}">
    <h2 class="circle-heading">
      {circle_words.title(circle)}
      if is_counted {
        <span class="badge primary">"Sets your rating"</span>
      } else if not reviews.is_empty() {
        <span class="badge">"Not counted"</span>
      }
    </h2>
    if circle is :you {
      <YourReview
        business_id={business_id}
        review={copy reviews.first()}
        own={own}
        starts_writing={starts_writing}
        on.save={on.save()}
      />
    } else {
      for review in reviews key review.author.id { <ReviewCard review={review}/> }
    }
  </div>
}

view Heading(details: Details, other_names: [Text]) {
  <header class="masthead">
    <span class="trade-tile"><TradeIcon trade={details.trade}/></span>
    <hgroup>
      <h1>{details.name}</h1>
      <p>
        {details.trade.label}
        if not details.about.is_blank() { " · {details.about}" }
      </p>
      if not other_names.is_empty() { <p>"Also known as {locale.list(other_names)}"</p> }
    </hgroup>
    if not details.phone.is_empty() { <PhoneLine phone={details.phone}/> }
  </header>
}
