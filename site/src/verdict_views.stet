// A rating, and the people whom it comes from.
import icons { Icon }
import ../../src/summaries { ShortVoice }
import ../../src/verdicts { Verdict, Voice }
import ./chain_line { ChainLine }
import ./circle_words
import ./stars { Stars }

pub view Score(tenths: Int) {
  <span class="score" class.poor={tenths < 25}>
    <Icon name={icons.star}/>"{tenths / 10}.{tenths % 10}"
  </span>
}

pub view Voices(voices: [Voice]) {
  <ul class="voices">
    for voice in voices key voice.chain.id {
      <li><ChainLine chain={voice.chain}/> <Stars count={voice.stars}/></li>
    }
  </ul>
}

pub view ShortVoices(voices: [ShortVoice]) {
  <ul class="voices">
    for voice in voices key voice.chain.id {
      <li>
        <ChainLine chain={voice.chain} more_links={voice.more_links}/> <Stars count={voice.stars}/>
      </li>
    }
  </ul>
}

pub view VerdictCard(verdict: Verdict?) {
  <div class="card stack verdict-card circle-{(verdict?.circle else :outside).name}">
    <h2>"Rated for you"</h2>
    if verdict is some(found) {
      <Score tenths={found.tenths}/>
      <p class="source">{circle_words.source(found.circle, found.voices.size)}</p>
      <Voices voices={found.voices}/>
    } else {
      <p class="source">{circle_words.source(:outside, 0)}</p>
      <a href="/neighbors">"Choose whom you trust"</a>
    }
  </div>
}
