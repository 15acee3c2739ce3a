// The positions that one area holds.
import ./edge { Corner, Edge }
import ./space { Point }

// The last corner joins the first.
pub type Ring = List<Corner>

pub type Outline { edges: List<Edge> }

pub fn Outline.new(rings: [Ring]) -> Outline {
  Outline { edges: rings.flat_map(ring => edges_of(ring)) }
}

fn edges_of(ring: [Corner]) -> List<Edge> {
  List.filled_by(ring.size, at => Edge.between(ring[at], ring[(at + 1) % ring.size]))
}

pub fn Outline.holds(self, point: Point) -> Bool {
  @edges.any(edge => edge.has(point)) or @edges.count(edge => edge.is_crossed_from(point)) % 2 == 1
}
