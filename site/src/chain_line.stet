// Draws a chain of trust, as in "You → Bo or Cy → Di".
import ../../src/chains { Chain }
import ./circle_words

// `more_links` is how many linking friends were left out of the chain.
pub view ChainLine(chain: Chain, more_links: Int = 0) {
  live part_count = chain.through.size + if more_links > 0 { 1 } else { 0 }

  <span class="chain circle-{chain.circle.name}">
    if chain.circle is :trusted | :trusted_by_friends { "You" <Arrow/> }
    if not chain.through.is_empty() {
      for i, link in chain.through key link.id {
        {separator_before(i, @part_count)}
        <Step is_disabled={link.is_disabled}><span class="step">{link.name}</span></Step>
      }
      if more_links > 0 {
        {separator_before(chain.through.size, @part_count)}
        <span class="step">"{more_links} more"</span>
      }
      <Arrow/>
    }
    <Step is_disabled={chain.is_disabled}>
      <strong class="step">
        if chain.circle is :you { "You" } else { {chain.name} }
      </strong>
    </Step>
  </span>
}

// As in "Bo or Cy" and "Bo, Cy, or Di".
fn separator_before(position: Int, count: Int) -> Text {
  if position == 0 { return "" }
  if position < count - 1 { return ", " }
  if count == 2 { " or " } else { ", or " }
}

// Keeps a name and its mark together when a chain wraps.
view Step(is_disabled: Bool, children: view()) {
  <span class="step">
    children()
    if is_disabled { " " <span class="badge danger">"Account disabled"</span> }
  </span>
}

// A stranger can type a name or a street that looks like a chain, so this goes wherever they do.
pub view StrangerBadge() { <span class="badge">{circle_words.title(:outside)}</span> }

// For beside a name that's already shown.
pub view Connection(chain: Chain) {
  if chain.circle is :outside { <StrangerBadge/> } else { <ChainLine chain={chain}/> }
}

view Arrow() { <span class="arrow">" → "</span> }
