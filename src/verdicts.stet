// A rating as the page shows it, with a chain of names for each reviewer who counts.
import extra/text_order
import ../share/circles { Circle }
import ./chains { Chain, chain_to }
import ./networks { Network }
import ./ratings
import ./state { Review, State }

pub data Voice { chain: Chain, stars: Int }
pub data Verdict { circle: Circle, tenths: Int, voices: List<Voice> }

pub fn verdict_on(db: State, network: Network, reviews: Map<Text, Review>) -> Verdict? {
  proved require network.matches(db)

  rating = try ratings.rate(network, reviews)
  var voices = rating.votes.map(vote => Voice {
    chain: chain_to(db, network, vote.reviewer),
    stars: vote.stars,
  })

  text_order.sort_by(edit voices, voice => voice.chain.name)
  Verdict { circle: rating.circle, tenths: rating.tenths, voices }
}
