// Draws a chain of trust, as in "You → Bo or Cy → Di".
import locale
import ../../src/chains { Chain }
import ./circle_words

pub view ChainLine(chain: Chain) {
  <span class="chain circle-{chain.circle.name}">
    if chain.circle is :trusted | :trusted_by_friends { "You" <Arrow/> }
    if not chain.through.is_empty() {
      <span class="step">{locale.list(chain.through.map(link => link.name), :disjunction)}</span>
      <Arrow/>
    }
    <strong class="step">
      if chain.circle is :you { "You" } else { {chain.name} }
    </strong>
  </span>
}

// A stranger can type a name or a street that looks like a chain, so this goes wherever they do.
pub view StrangerBadge() { <span class="badge">{circle_words.title(:outside)}</span> }

// For beside a name that's already shown.
pub view Connection(chain: Chain) {
  if chain.circle is :outside { <StrangerBadge/> } else { <ChainLine chain={chain}/> }
}

view Arrow() { <span class="arrow">" → "</span> }
