// One recommended business, with the reader's rating and then its recommendations.
import ../../src/shortlists { Candidate }
import ./card_top { CardTop }
import ./circle_words
import ./phone_line { PhoneLine }
import ./review_cards { Byline, OpinionText }
import ./verdict_views { VoiceList, VoiceRow }

pub view CandidateCard(candidate: Candidate) {
  <article class="card candidate">
    <div class="stack business">
      <CardTop id={candidate.id} details={candidate.details} tenths={candidate.verdict?.tenths}/>
      if candidate.verdict is some(verdict) {
        <small class="muted">{circle_words.source(verdict.circle, verdict.voices.size)}</small>
        <VoiceList>
          for voice in verdict.voices key voice.chain.id {
            <VoiceRow chain={voice.chain} stars={voice.stars}/>
          }
        </VoiceList>
      } else {
        <small class="muted">{circle_words.source(:outside, 0)}</small>
      }
      if not candidate.details.phone.is_empty() {
        <div class="row"><PhoneLine phone={candidate.details.phone}/></div>
      }
    </div>
    <div class="stack recommendations">
      <h4>"Recommended by"</h4>
      for review in candidate.recommendations key review.author.id {
        <div class="review">
          <Byline author={review.author} date={review.written_at}/>
          <OpinionText opinion={review.opinion}/>
        </div>
      }
    </div>
  </article>
}
