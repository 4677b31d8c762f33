// A neighbor's page, which helps a reader decide whether to trust them.
import calls { Edit }
import extra/text_order
import server/backend { Tx, User }
import ./access
import ./chains { Chain, chain_to }
import ./naming
import ./neighbors { Neighbor }
import ./networks { Network }
import ./state { Opinion, Profile, Review, State, Street, UserName }
import ./terms { is_listed, is_newest_review, is_shown_to, is_tick_shown, shown_tick_count, trusts }

pub data Experience {
  key business_id: Text,
  business: state.Details,
  opinion: Opinion,
  written_at: Moment,
  readers_stars: Int?,  // what the reader gave the same business, to compare
}

// Whether it's the author's newest review of a business that's listed.
spec fn Experience.is_right(self, db: State, author: Text) -> Bool {
  review = Review { opinion: @opinion, written_at: @written_at }
  is_listed(db, @business_id) and is_newest_review(db, @business_id, author, review)
}

// `trusted` has the reader's own chain to each of the others whom this neighbor trusts.
pub data ProfilePage { neighbor: Neighbor, experiences: List<Experience>, trusted: List<Chain> }

// Whether there's a real chain for each tick that the reader is shown, once, and no other. The
// number in the truster's row is `shown_tick_count` too.
spec fn are_trusted_by(db: State, reader: Str, truster_id: Str, listed: [Chain]) -> Bool {
  every chain in listed { chain.is_real(db, reader) }
    and every id: Text {
      listed.any(chain => chain.id == id) == is_tick_shown(db, reader, truster_id, id)
    }
    and listed.all_distinct(chain => chain.id)
    and listed.size == shown_tick_count(db, reader, truster_id)
}

// With no id, it's the reader's own page.
export query page(user: User, db: State, id: Text?) -> ProfilePage {
  claim succeeds == is_shown_to(db, user.id, id else user.id)
  claim if succeeds {
    result.neighbor.chain.id == (id else user.id) and result.neighbor.chain.is_real(db, user.id)
  }

  claim if succeeds {
    every it in result.experiences { it.is_right(db, id else user.id) }
  }

  claim if succeeds { are_trusted_by(db, user.id, id else user.id, result.trusted) }

  // No tick is made up, and the reader never learns here that they're trusted.
  claim if succeeds {
    every it in result.trusted { trusts(db, id else user.id, it.id) and it.id != user.id }
  }

  person_id = id else user.id
  network = access.network_of(db, user)
  proof networks.circle_is_distance(db, network)
  profile = access.profile(db, network, person_id)
  experiences = experiences_of(db, network, person_id)
  ProfilePage {
    neighbor: Neighbor(db, network, person_id, profile, experiences.size),
    experiences,
    trusted: chains_to_trusted(db, network, person_id),
  }
}

// They're in order of name.
fn chains_to_trusted(db: State, network: Network, truster_id: Str) -> List<Chain> {
  proved require network.matches(db)

  claim are_trusted_by(db, network.reader, truster_id, result)

  var trusted = access.trusted_by(db, network, truster_id).map(id => chain_to(db, network, id))
  prove are_trusted_by(db, network.reader, truster_id, trusted)
  sort_by_name(edit trusted)
  trusted
}

fn sort_by_name(edit trusted: List<Chain>) {
  claim is_permutation(trusted, old trusted)

  text_order.sort_by(edit trusted, chain => chain.name)
}

// The newest comes first.
fn experiences_of(db: State, network: Network, author_id: Str) -> List<Experience> {
  proved require network.matches(db)

  claim every it in result { it.is_right(db, author_id) }

  var experiences = List<Experience>()
  for (business_id, business) in access.businesses(db) {
    reviews = access.reviews_of(db, network, business_id)
    review = reviews.get(author_id) else continue
    experiences.push(Experience {
      business_id,
      business: business.details,
      opinion: review.opinion,
      written_at: review.written_at,
      readers_stars: reviews.get(network.reader)?.opinion.stars,
    })
  }

  experiences.sorted_by(experience => -experience.written_at.ms())
}

// The parts of a profile that its owner may edit.
pub data Introduction { name: UserName, street: Street }

export query introduction(user: User, db: State) -> Introduction {
  profile = access.own_profile(db, user.id)
  Introduction { name: profile.name, street: profile.street }
}

export mutation introduce(edit db: State, edit tx: Tx, change: Edit<Introduction>) -> Introduction {
  // A screen that's up to date can always keep the saved name, whoever else has it.
  claim if (old db).profiles.row((old tx).user_id) is some(was)
      and change.over(Introduction { name: was.name, street: was.street }) returns asked
      and asked.name == was.name {
    succeeds and db.profiles.row(tx.user_id) == Profile { ..was, street: asked.street }
  }

  saved = access.own_profile(db, tx.user_id)
  typed = change.over(Introduction { name: saved.name, street: saved.street })
  naming.check_person(db, tx.user_id, typed.name)
  db.profiles.put(tx.user_id, Profile { ..saved, name: typed.name, street: typed.street })
  typed
}
