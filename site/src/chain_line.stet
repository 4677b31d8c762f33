// Draws a chain of trust, as in "You → Bo or Cy → Di".
import locale
import ../../src/chains { Chain }

pub view ChainLine(chain: Chain) {
  <span class="chain circle-{chain.circle.name}">
    if chain.circle is :trusted | :trusted_by_friends { "You" <Arrow/> }
    if not chain.through.is_empty() {
      <span class="step">{locale.list(chain.through.map(link => link.name), :disjunction)}</span>
      <Arrow/>
    }
    <strong class="step">
      if chain.circle is :you { "You" } else { {chain.name} }
    </strong>
  </span>
}

view Arrow() { <span class="arrow">" → "</span> }
