// A neighbor's page, and the reader's own reviews.
import avatar { Avatar }
import locale
import ../../src/profiles { Experience }
import ../../src/reviews { Unlisted }
import ./chain_line { Connection }
import ./layout { Shell }
import ./neighbor_views { TrustBox, street_and_reviews }
import ./review_cards { DeleteButton, OpinionText }
import ./trade_icon { TradeIcon }
import ./trusted_list { TrustedList, trusted_title }

view ProfileScreen(id: Text) at "/neighbors/{id}" in Shell {
  live profile = await Server.profiles.page(id)
  live chain = @profile.neighbor.chain

  <title>{@chain.name}</title>
  <header class="masthead">
    <Avatar name={@chain.name} class="portrait"/>
    <hgroup>
      <h1>{@chain.name}</h1>
      <p>{street_and_reviews(@profile.neighbor)}</p>
      if @chain.circle is not :you { <p><Connection chain={@chain}/></p> }
      <p class="narrow-only"><a href="#trusted">{trusted_title(@chain)}</a></p>
    </hgroup>
    if @chain.circle is not :you { <TrustBox neighbor={@profile.neighbor}/> }
  </header>
  <div class="with-aside">
    <div class="stack">
      if @profile.experiences.is_empty() {
        <p class="empty">"{@chain.name} hasn't reviewed anyone yet."</p>
      }
      for experience in @profile.experiences {
        <ExperienceCard experience={experience} is_own={@chain.circle is :you}/>
      }
    </div>
    <TrustedList truster={@chain} trusted={@profile.trusted}/>
  </div>
}

view OwnReviewsScreen() at "/your-reviews" in Shell {
  live profile = await Server.profiles.page(none)
  live unlisted = await Server.reviews.unlisted()

  <title>"Your reviews"</title>
  <hgroup>
    <h1>"Your reviews"</h1>
    <p><a href="/neighbors/{@profile.neighbor.chain.id}">"See your page, and whom you trust"</a></p>
  </hgroup>
  if @profile.experiences.is_empty() and @unlisted.is_empty() {
    <p class="empty">
      "You haven't reviewed anyone yet." <a href="/">"Find a business that you've used"</a>
    </p>
  }
  for experience in @profile.experiences { <ExperienceCard experience={experience} is_own={true}/> }
  for review in @unlisted { <UnlistedCard review={review}/> }
}

view ExperienceCard(experience: Experience, is_own: Bool) {
  <article class="card review">
    <div class="byline">
      <span class="trade-tile"><TradeIcon trade={experience.business.trade}/></span>
      <a href="/businesses/{experience.business_id}"><strong>{experience.business.name}</strong></a>
      <small class="muted end">{locale.moment_date(experience.written_at)}</small>
    </div>
    <OpinionText opinion={experience.opinion}/>
    if not is_own and experience.readers_stars is some(stars) {
      <p><span class="badge">"You gave them {stars.with_noun("star", "stars")}"</span></p>
    }
  </article>
}

view UnlistedCard(review: Unlisted) {
  <article class="card review">
    <div class="byline">
      <span class="trade-tile"><TradeIcon trade={review.trade}/></span>
      <strong>{review.name}</strong>
      <span class="badge warning">"No longer listed"</span>
      <small class="muted end">{locale.moment_date(review.written_at)}</small>
    </div>
    <OpinionText opinion={review.own_reviews[0].opinion}/>
    <div class="row">
      <DeleteButton
        business_id={review.business_id}
        own={review.own_reviews}
        aria-label="Delete review of {review.name}"
      />
    </div>
  </article>
}
