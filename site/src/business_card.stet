// One business in the directory.
import ../../src/directory { Entry }
import ./card_top { CardTop }
import ./verdict_views { VoiceList, VoiceRow }

pub view BusinessCard(entry: Entry) {
  <li class="card business">
    <CardTop
      id={entry.id}
      details={entry.details}
      tenths={entry.verdict?.tenths}
      is_closed={entry.is_closed}
    />
    if entry.verdict is some(verdict) {
      <VoiceList>
        for voice in verdict.voices key voice.chain.id {
          <VoiceRow chain={voice.chain} stars={voice.stars} more_links={voice.more_links}/>
        }
      </VoiceList>
    }
    if footnote(entry) is some(note) { <small class="muted footnote">{note}</small> }
  </li>
}

// Mentions the reviews that the card doesn't show.
fn footnote(entry: Entry) -> Text? {
  counted = entry.verdict?.reviewer_count else 0
  shown = entry.verdict?.voices.size else 0
  others = (entry.review_count - counted).with_noun("review", "reviews")
  if entry.review_count == 0 { return "No reviews yet" }
  if counted == 0 { return "{others} from outside your circles" }
  if counted > shown { return "And {counted - shown} more in this circle" }
  if entry.review_count > counted { return "{others} from farther away, not counted" }
  none
}
