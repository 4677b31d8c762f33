// One recommended business, with the reader's rating and then its recommendations.
import ../../src/shortlists { Candidate }
import ./circle_words
import ./phone_line { PhoneLine }
import ./review_cards { Byline, OpinionText }
import ./trade_icon { TradeIcon }
import ./verdict_views { Score, Voices }

pub view CandidateCard(candidate: Candidate) {
  <article class="card candidate">
    <div class="stack business">
      <div class="top">
        <span class="trade-tile"><TradeIcon trade={candidate.details.trade}/></span>
        <div>
          <h3><a href="/businesses/{candidate.id}">{candidate.details.name}</a></h3>
          <small class="muted">{candidate.details.trade.label}</small>
        </div>
        if candidate.verdict is some(verdict) { <Score tenths={verdict.tenths}/> }
      </div>
      if candidate.verdict is some(verdict) {
        <small class="muted">{circle_words.source(verdict.circle, verdict.voices.size)}</small>
        <Voices voices={verdict.voices}/>
      } else {
        <small class="muted">{circle_words.source(:outside, 0)}</small>
      }
      if not candidate.details.phone.is_empty() {
        <div class="row"><PhoneLine phone={candidate.details.phone}/></div>
      }
    </div>
    <div class="stack recommendations">
      <h4>"Recommended by"</h4>
      for review in candidate.recommendations key review.author.id {
        <div class="review">
          <Byline author={review.author} date={review.written_at}/>
          <OpinionText opinion={review.opinion}/>
        </div>
      }
    </div>
  </article>
}
