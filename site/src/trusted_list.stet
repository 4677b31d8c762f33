// The people whom a neighbor trusts, each with the reader's own chain to them.
import avatar { Avatar }
import ../../src/chains { Chain }
import ./chain_line { Connection }

pub view TrustedList(truster: Chain, trusted: [Chain]) {
  <section id="trusted" class="card stack trusted" aria-labelledby="trusted-title">
    <h2 id="trusted-title">
      {trusted_title(truster)}
      if not trusted.is_empty() { " " <span class="badge">"{trusted.size}"</span> }
    </h2>
    if trusted.is_empty() {
      <p>"There's nobody to list."</p>
    } else {
      <ul class="list">
        for chain in trusted { <TrustedRow chain={chain}/> }
      </ul>
    }

    // Without this, a reader would take their absence to mean that they aren't trusted.
    if truster.circle is not :you {
      <small class="muted">
        "You're never listed or counted here, whether or not they trust you."
      </small>
    }
  </section>
}

pub fn trusted_title(truster: Chain) -> Text {
  if truster.circle is :you { "Whom you trust" } else { "Whom {truster.name} trusts" }
}

view TrustedRow(chain: Chain) {
  <li>
    <Avatar name={chain.name}/>
    <div>
      <a class="name" href="/neighbors/{chain.id}">{chain.name}</a>
      <small><Connection chain={chain}/></small>
    </div>
  </li>
}
