// Where the reader ticks the neighbors whose judgment they trust.
import avatar { Avatar }
import text_search
import ../../src/neighbors { Neighbor }
import ./layout { Shell }

view NeighborsScreen(edit search: Text = "") at "/neighbors" in Shell {
  live everyone = await Server.neighbors.list()
  live shown = @everyone.filter(neighbor => text_search.contains(neighbor.name, @search.trim()))

  <title>"Neighbors"</title>
  <hgroup>
    <h1>"Whose judgment do you trust?"</h1>
    <p>
      "They aren't told, and it doesn't make them trust you. Anyone who ticks you can see whom you've ticked."
    </p>
  </hgroup>
  <div class="stack">
    <input
      type="search"
      aria-label="Find a neighbor"
      placeholder="Find a neighbor"
      value={edit @search}
    />
    if @everyone.is_empty() {
      <p class="empty">"You're the first one here. Send your neighbors this site's address."</p>
    } else if @shown.is_empty() {
      <p class="empty">"No neighbor matches that."</p>
    }
    <ul class="list neighbors">
      for neighbor in @shown { <NeighborRow neighbor={neighbor}/> }
    </ul>
  </div>
}

view NeighborRow(neighbor: Neighbor) {
  <li>
    <Avatar name={neighbor.name}/>
    <div><span class="name">{neighbor.name}</span></div>
    <TrustBox neighbor={neighbor}/>
  </li>
}

// The tick shows at once, and goes back if it can't be saved.
pub view TrustBox(neighbor: Neighbor) {
  live is_trusted =
    Server.neighbors.set_trust.pending_for(neighbor.id)?.is_trusted else neighbor.is_trusted

  <label class="trust-box">
    <input
      type="checkbox"
      aria-label="I trust {neighbor.name}"
      checked={@is_trusted}
      on.change={Server.neighbors.set_trust(neighbor.id, checked)}
    />
    "I trust"
  </label>
}
