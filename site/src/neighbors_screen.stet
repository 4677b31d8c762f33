// Where the reader ticks the neighbors whose judgment they trust.
import avatar { Avatar }
import text_search
import ../../src/neighbors { Neighbor }
import ./chain_line { Connection }
import ./circle_map { CircleMap }
import ./layout { Shell }
import ./neighbor_views { TrustBox, street_and_reviews }

view NeighborsScreen(edit search: Text = "") at "/neighbors" in Shell {
  live everyone = await Server.neighbors.list()

  <title>"Neighbors"</title>
  <hgroup>
    <h1>"Whose judgment do you trust?"</h1>
    <p>
      "They aren't told, but they may still find out. It doesn't make them trust you. Every other neighbor can see whom you've ticked, on your page."
    </p>
  </hgroup>
  <div class="with-aside">
    <NeighborList everyone={@everyone} search={edit @search}/>
    <aside><CircleMap chains={@everyone.map(neighbor => neighbor.chain)}/></aside>
  </div>
}

view NeighborList(everyone: [Neighbor], edit search: Text) {
  live shown = everyone.filter(
    neighbor => text_search.contains("{neighbor.chain.name} {neighbor.street}", @search.trim())
  )

  <div class="stack">
    <input
      type="search"
      aria-label="Find a neighbor"
      placeholder="Search by name or street"
      value={edit @search}
    />
    if everyone.is_empty() {
      <p class="empty">"You're the first one here. Send your neighbors this site's address."</p>
    } else if @shown.is_empty() {
      <p class="empty">"No neighbor matches that."</p>
    }
    <ul class="list neighbors">
      for neighbor in @shown key neighbor.chain.id { <NeighborRow neighbor={neighbor}/> }
    </ul>
  </div>
}

view NeighborRow(neighbor: Neighbor) {
  <li>
    <Avatar name={neighbor.chain.name}/>
    <div>
      <a class="name" href="/neighbors/{neighbor.chain.id}">{neighbor.chain.name}</a>
      <small>
        {street_and_reviews(neighbor)}
        if neighbor.trusted_count > 0 { " · trusts {neighbor.trusted_count}" }
      </small>
      <small><Connection chain={neighbor.chain}/></small>
    </div>
    <TrustBox neighbor={neighbor}/>
  </li>
}
