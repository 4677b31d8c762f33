// What a neighbor's row and their page both have.
import ../../src/neighbors { Neighbor }

pub fn street_and_reviews(neighbor: Neighbor) -> Text {
  reviews = neighbor.review_count.with_noun("review", "reviews")
  if neighbor.street.is_blank() { reviews } else { "{neighbor.street} · {reviews}" }
}

// The tick shows at once, and goes back if it can't be saved.
pub view TrustBox(neighbor: Neighbor) {
  live is_trusted = Server.neighbors.set_trust.pending_for(neighbor.chain.id)?.is_trusted
    else (neighbor.chain.circle is :trusted)

  <label class="trust-box">
    <input
      type="checkbox"
      aria-label="I trust {neighbor.chain.name}"
      checked={@is_trusted}
      on.change={Server.neighbors.set_trust(neighbor.chain.id, checked)}
    />
    "I trust"
  </label>
}
