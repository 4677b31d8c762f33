// Ticking and unticking a neighbor.
import server/scenarios { TestClient }
import ../neighbors
import ./accounts { id_of }

pub fn trust(truster: TestClient, name: Str, is_trusted: Bool = true) {
  truster.send(Server.neighbors.set_trust(id_of(truster, name), is_trusted))
}
