// The positions that one area holds.
import ./edge { Corner, Edge }
import ./space { Bounds, Latitude, Point }

// The last corner joins the first.
pub type Ring = List<Corner>

// An outline that has been narrowed to a box keeps only the edges near it. Of those further east,
// it's enough to know where they end: a ray crosses one if just one of its ends is to the north.
pub type Outline {
  edges: List<Edge>,
  ends: List<Latitude> = [],  // The ends that are level with the box.
  is_inverted: Bool = false,  // Whether an odd number of ends are north of the box.
}

pub fn Outline.new(rings: [Ring]) -> Outline {
  Outline { edges: rings.flat_map(ring => edges_of(ring)) }
}

fn edges_of(ring: [Corner]) -> List<Edge> {
  List.filled_by(ring.size, at => Edge.between(ring[at], ring[(at + 1) % ring.size]))
}

pub fn Outline.holds(self, point: Point) -> Bool {
  if @edges.any(edge => edge.has(point)) { return true }
  flips =
    @edges.count(edge => edge.is_crossed_from(point)) + @ends.count(end => end > point.latitude)
  (flips % 2 == 1) != @is_inverted
}

// Whether it holds every point or no point. It's none if that depends on the point.
pub fn Outline.uniform_answer(self) -> Bool? {
  if @edges.is_empty() and @ends.is_empty() { @is_inverted } else { none }
}

// A smaller outline that holds the same points of the box.
pub fn Outline.within(self, box: Bounds) -> Outline {
  var narrow = Outline { edges: [], is_inverted: @is_inverted }
  for end in @ends { narrow.add_end(end, box) }
  for edge in @edges {
    match edge.bearing(box) {
      :clear => {}
      :ahead => {
        narrow.add_end(edge.south.latitude, box)
        narrow.add_end(edge.north.latitude, box)
      }
      :near => narrow.edges.push(edge)
    }
  }

  // Edges share their ends, so this leaves none unless some edge is near.
  narrow.ends = without_pairs(narrow.ends)
  narrow
}

fn Outline.add_end(edit self, end: Latitude, box: Bounds) {
  if end > box.high.latitude {
    @is_inverted = not @is_inverted
  } else if end > box.low.latitude {
    @ends.push(end)
  }
}

fn without_pairs(ends: [Latitude]) -> List<Latitude> {
  var unpaired = List<Latitude>()
  for end in ends.sorted() {
    if unpaired.last() == end { _ = unpaired.pop() } else { unpaired.push(end) }
  }

  unpaired
}
