// The moderators' first screen has what needs a look, and then every listing.
import ../../src/corrections
import ../../src/listings
import ./layout { Shell }
import ./listing_table { ListingTable }
import ./queue { Queue }

view TidyUpScreen() at "/listings" in Shell {
  live overviews = await Server.listings.all()
  live sent = await Server.corrections.waiting()

  <title>"Tidy up"</title>
  <hgroup>
    <h1>"Keep the list tidy"</h1>
    <p>"Nothing that you do here changes or deletes anyone's review."</p>
  </hgroup>
  <section>
    <h2>"Needs a look"</h2>
    <Queue overviews={@overviews} sent={@sent}/>
  </section>
  <section>
    <h2>"All listings"</h2>
    <ListingTable overviews={@overviews}/>
  </section>
}
