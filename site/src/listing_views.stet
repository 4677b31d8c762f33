// What the moderators' screens share about a listing.
import ../../src/listings { Listing }

// Whether neighbors see it as a business of its own. A closed one counts.
pub fn is_listed(listing: Listing) -> Bool {
  listing.merged_into is none and listing.status is not :removed
}

// Once it's merged, its reviews belong to the listing that was kept.
pub fn is_removed(listing: Listing) -> Bool {
  listing.status is :removed and listing.merged_into is none
}

pub view ListingLink(listing: Listing) {
  <a href="/listings/{listing.id}">{listing.details.name}</a>
}
