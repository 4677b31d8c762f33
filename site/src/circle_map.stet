// A drawing of the reader's circles, with a line for each link in a chain.
import widgets/tooltips
import ../../share/circles { Circle }
import ../../src/chains { Chain }
import ./circle_words
import ./map_layout { Spot }

pub view CircleMap(chains: [Chain]) {
  live spots = map_layout.arrange(chains)
  live is_crowded = map_layout.is_crowded(@spots)

  <div class="card stack map">
    <h2>"Your circles"</h2>
    <svg
      viewBox="-198 -175 396 350"
      role="img"
      aria-label="You, the neighbors you trust, and the people they trust"
    >
      <circle class="ring circle-trusted_by_friends" r={map_layout.outer_radius}/>
      <circle class="ring circle-trusted" r={map_layout.inner_radius}/>
      for spot in @spots key spot.chain.id { <LinesTo spot={spot} spots={@spots}/> }
      for spot in @spots key spot.chain.id { <Marker spot={spot} is_small={@is_crowded}/> }
      <g class="marker circle-you"><circle r="22"/><text>"You"</text></g>
    </svg>
    for circle in [Circle.trusted, :trusted_by_friends] key circle {
      <p class="row legend circle-{circle.name}">
        {circle_words.title(circle)}
        <strong class="end">"{chains.count(chain => chain.circle == circle)}"</strong>
      </p>
    }
    if @spots.any(spot => spot.chain.is_disabled) {
      <p class="row legend disabled">"Account disabled"</p>
    }
    <tooltips.Tooltips/>
  </div>
}

view LinesTo(spot: Spot, spots: [Spot]) {
  <g class="circle-{spot.chain.circle.name}">
    if spot.chain.circle is :trusted { <line x1="0" y1="0" x2={spot.x} y2={spot.y}/> }
    for friend in spots.filter(it => spot.chain.through.any(link => link.id == it.chain.id))
        key friend.chain.id {
      <line x1={friend.x} y1={friend.y} x2={spot.x} y2={spot.y}/>
    }
  </g>
}

view Marker(spot: Spot, is_small: Bool) {
  <g
    class="marker circle-{spot.chain.circle.name}"
    class.disabled={spot.chain.is_disabled}
    data-tip={
      if spot.chain.is_disabled { "Account disabled: {spot.chain.name}" } else { spot.chain.name }
    }
  >
    if is_small {
      <circle cx={spot.x} cy={spot.y} r="6"/>
    } else {
      <rect x={spot.x - spot.width / 2.0} y={spot.y - 11.0} width={spot.width} height="22" rx="11"/>
      <text x={spot.x} y={spot.y}>{spot.label}</text>
    }
  </g>
}
