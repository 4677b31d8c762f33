// Gathers a business's reviews from all of its listings, whoever may see them.
part of access

// Someone may have reviewed both a business and its duplicate, so this takes each author's newest.
fn newest_reviews(db: State, business_id: Str) -> Map<Text, Review> {
  claim every author: Text { result.has(author) == has_reviewed(db, business_id, author) }
  claim every author, review in result { is_newest_review(db, business_id, author, review) }

  newest_by_author(review_rows(db, business_id))
}

// The ids of a listing and an author, and the review that's saved under them.
type ReviewRow = ((Text, Text), Review)

fn review_rows(db: State, business_id: Str) -> List<ReviewRow> {
  claim every (key, review) in result {
    is_listing_of(db, business_id, key.0) and db.reviews.row(key) == review
  }

  claim every key: (Text, Text) {
    if is_listing_of(db, business_id, key.0) and db.reviews.row(key) is some(review) {
      result.has((key, review))
    }
  }

  with_duplicates(db, business_id).flat_map(id => rows_under(db, id))
}

fn rows_under(db: State, listing_id: Text) -> List<ReviewRow> {
  claim every (key, review) in result { key.0 == listing_id and db.reviews.row(key) == review }
  claim every author: Text {
    if db.reviews.row((listing_id, author)) is some(review) {
      result.has(((listing_id, author), review))
    }
  }

  db.reviews.all().under(listing_id).to_list()
}

fn newest_by_author(take rows: List<ReviewRow>) -> Map<Text, Review> {
  claim every author, review in result {
    any (key, saved) in old rows { key.1 == author and saved == review }
  }

  claim every (key, saved) in old rows {
    result.get(key.1) is some(review) and saved.written_at <= review.written_at
  }

  var newest = Map<Text, Review>()
  for ((_, author_id), review) in take rows {
    if newest.get(author_id) is some(other) and other.written_at >= review.written_at { continue }
    newest[author_id] = review
  }

  newest
}

fn with_duplicates(db: State, id: Str) -> List<Text> {
  claim every listing_id: Text { result.has(listing_id) == is_listing_of(db, id, listing_id) }

  [Text(id)] + db.businesses.all_with_key(it => it.merged_into, id).keys()
}
