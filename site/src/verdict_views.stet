// A rating, and the people whom it comes from.
import icons { Icon }
import ../../src/chains { Chain }
import ../../src/verdicts { Verdict }
import ./chain_line { ChainLine }
import ./circle_words
import ./stars { Stars }

pub view Score(tenths: Int) {
  <span class="score" class.poor={tenths < 25}>
    <Icon name={icons.star}/>"{tenths / 10}.{tenths % 10}"
  </span>
}

// Holds a VoiceRow for each reviewer.
pub view VoiceList(children: view()) { <ul class="voices">children()</ul> }

pub view VoiceRow(chain: Chain, stars: Int, more_links: Int = 0) {
  <li><ChainLine chain={chain} more_links={more_links}/> <Stars count={stars}/></li>
}

pub view VerdictCard(verdict: Verdict?) {
  <div class="card stack verdict-card circle-{(verdict?.circle else :outside).name}">
    <h2>"Rated for you"</h2>
    if verdict is some(found) {
      <Score tenths={found.tenths}/>
      <p class="source">{circle_words.source(found.circle, found.voices.size)}</p>
      <VoiceList>
        for voice in found.voices key voice.chain.id {
          <VoiceRow chain={voice.chain} stars={voice.stars}/>
        }
      </VoiceList>
    } else {
      <p class="source">{circle_words.source(:outside, 0)}</p>
      <a href="/neighbors">"Choose whom you trust"</a>
    }
  </div>
}
