// Answering a request with a business that you've reviewed well.
import calls { Seen }
import server/backend { Tx, User }
import ./access
import ./state { Recommendation, Review, State }
import ./terms { business_of, is_asked_by, is_open, is_readable, is_supported, supports }

// This names the listing that the author was shown, which may have been merged since.
export mutation recommend(edit db: State, edit tx: Tx, request_id: Text, listing_id: Text) {
  spec author = (old tx).user_id
  spec business_id = business_of(old db, listing_id)
  spec can_answer = is_readable(old db, request_id)
    and is_open(old db, request_id, (old tx).now)
    and not is_asked_by(old db, request_id, author)
  claim if can_answer and is_supported(old db, business_id, author) { succeeds }
  claim if succeeds {
    can_answer
      and db.recommendations.row((request_id, author)) == Recommendation { listing_id }
      and any review: Review { supports(old db, business_id, author, review) }
  }

  access.check_may_recommend(db, tx, request_id, listing_id)
  db.recommendations.put((request_id, tx.user_id), Recommendation { listing_id })
}

// `seen` is the id of the listing that was recommended.
export mutation withdraw(edit db: State, edit tx: Tx, request_id: Text, seen: Seen<Text>) {
  _ = access.request(db, request_id)
  saved = access.own_recommendation(db, tx.user_id, request_id)
    else fail calls.not_found("You have no recommendation here to withdraw.")
  seen.check_unchanged(saved.listing_id)
  db.recommendations.remove((request_id, tx.user_id))
}

// What its author is told of a recommendation. Each text is the business's name, which a removed
// one doesn't give away.
pub type Standing = shown(Text) | needs_good_review(Text) | closed(Text) | removed

pub data OwnRecommendation { listing_id: Text, standing: Standing }

pub fn own(db: State, user: User, request_id: Text) -> OwnRecommendation? {
  listing_id = (try access.own_recommendation(db, user.id, request_id)).listing_id
  OwnRecommendation { listing_id, standing: standing(db, user, listing_id) }
}

fn standing(db: State, user: User, listing_id: Text) -> Standing {
  (_, business) = access.business(db, listing_id) catch _ { return :removed }
  name = Text(business.details.name)
  if access.qualifies(db, user.id, listing_id) { return :shown(name) }
  if business.status is :closed { :closed(name) } else { :needs_good_review(name) }
}
