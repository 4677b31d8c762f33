// A neighbor's page, which helps a reader decide whether to trust them.
import calls { Edit }
import extra/text_order
import server/backend { Tx, User }
import ./access
import ./account
import ./chains { Chain, chain_to }
import ./neighbors { Neighbor }
import ./networks { Network }
import ./state { Opinion, Profile, Review, State, Street, UserName }
import ./terms { is_listed, is_newest_review }

pub data Experience {
  key business_id: Text,
  business: state.Details,
  opinion: Opinion,
  written_at: Moment,
  readers_stars: Int?,  // what the reader gave the same business, to compare
}

// Whether it's the author's newest review of a business that's listed.
spec fn Experience.is_right(self, db: State, author: Text) -> Bool {
  review = Review { opinion: @opinion, written_at: @written_at }
  is_listed(db, @business_id) and is_newest_review(db, @business_id, author, review)
}

// `trusted` has the reader's own chain to each of the others whom this neighbor trusts.
pub data ProfilePage { neighbor: Neighbor, experiences: List<Experience>, trusted: List<Chain> }

// With no id, it's the reader's own page.
export query page(user: User, db: State, id: Text?) -> ProfilePage {
  claim if succeeds {
    result.neighbor.chain.id == (id else user.id) and result.neighbor.chain.is_real(db, user.id)
  }

  claim if succeeds {
    every it in result.experiences { it.is_right(db, id else user.id) }
  }

  person_id = id else user.id
  network = access.network_of(db, user)
  profile = access.profile(db, network, person_id)
  experiences = experiences_of(db, network, person_id)
  ProfilePage {
    neighbor: Neighbor(db, network, person_id, profile, experiences.size),
    experiences,
    trusted: chains_to_trusted(db, network, person_id),
  }
}

// They're in order of name.
fn chains_to_trusted(db: State, network: Network, truster_id: Str) -> List<Chain> {
  proved require network.matches(db)

  var trusted = access.trusted_by(db, network, truster_id).map(id => chain_to(db, network, id))
  text_order.sort_by(edit trusted, chain => chain.name)
  trusted
}

// The newest comes first.
fn experiences_of(db: State, network: Network, author_id: Str) -> List<Experience> {
  proved require network.matches(db)

  claim every it in result { it.is_right(db, author_id) }

  var experiences = List<Experience>()
  for (business_id, business) in access.businesses(db) {
    reviews = access.reviews_of(db, network, business_id)
    review = reviews.get(author_id) else continue
    experiences.push(Experience {
      business_id,
      business: business.details,
      opinion: review.opinion,
      written_at: review.written_at,
      readers_stars: reviews.get(network.reader)?.opinion.stars,
    })
  }

  experiences.sorted_by(experience => -experience.written_at.ms())
}

// The parts of a profile that its owner may edit.
pub data Introduction { name: UserName, street: Street }

export query introduction(user: User, db: State) -> Introduction {
  profile = access.own_profile(db, user.id)
  Introduction { name: profile.name, street: profile.street }
}

export mutation introduce(edit db: State, edit tx: Tx, change: Edit<Introduction>) -> Introduction {
  // A screen that's up to date can always keep the saved name, whoever else has it.
  claim if (old db).profiles.row((old tx).user_id) is some(was)
      and change.over(Introduction { name: was.name, street: was.street }) returns asked
      and asked.name == was.name {
    succeeds and db.profiles.row(tx.user_id) == Profile { ..was, street: asked.street }
  }

  saved = access.own_profile(db, tx.user_id)
  typed = change.over(Introduction { name: saved.name, street: saved.street })
  account.check_name(db, tx.user_id, typed.name)
  db.profiles.put(tx.user_id, Profile { ..saved, name: typed.name, street: typed.street })
  typed
}
