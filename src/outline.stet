// The positions that one area holds.
import ./edge { Corner, Edge }
import ./holding
import ./space { Bounds, Latitude, Point, everywhere }

// The last corner joins the first.
pub type Ring = List<Corner>

// An outline that has been narrowed to a box keeps only the edges near it. Of those further east,
// it's enough to know where they end: a ray crosses one if just one of its ends is to the north.
pub type Outline {
  edges: List<Edge>,
  ends: List<Latitude> = [],  // The ends that are level with the box.
  is_inverted: Bool = false,  // Whether an odd number of ends are north of the box.
}

pub fn Outline.new(rings: [Ring]) -> Outline {
  claim every point: Point { result.holds(point) == holding.holds(rings, point) }

  var edges = List<Edge>()
  for at, ring in rings {
    invariant every point: Point {
      edges.any(edge => edge.has(point)) == rings[..at].any(done => holding.is_on_ring(done, point))
    }

    invariant every point: Point {
      edges.count(edge => edge.is_crossed_from(point))
        == rings[..at].sum(done => holding.crossings(done, point))
    }

    edges.append(edges_of(ring))
  }

  Outline { edges }
}

fn edges_of(ring: [Corner]) -> List<Edge> {
  claim every point: Point {
    result.any(edge => edge.has(point)) == holding.is_on_ring(ring, point)
  }

  claim every point: Point {
    result.count(edge => edge.is_crossed_from(point)) == holding.crossings(ring, point)
  }

  List.filled_by(ring.size, at => Edge.between(ring[at], ring[(at + 1) % ring.size]))
}

// A box around the rings, on every day.
pub fn extent_of(rings: [Ring]) -> Bounds {
  claim every point: Point {
    if holding.holds(rings, point) { result.has(point) }
  }

  corners = rings.flat_map(ring => ring)
  first = corners.first() else return everywhere
  var box = Bounds { low: first.on(everywhere.low.day), high: first.on(everywhere.high.day) }
  for at, corner in corners {
    invariant every done in corners[..at] { box.has(done.on(everywhere.low.day)) }

    box = box.grown_to(corner.on(everywhere.low.day))
  }

  prove every point: Point {
    if not box.has(point) { not holding.holds(rings, point) }
  } by {
    holding.stays_in_box(rings, box, point)
  }

  box
}

pub fn Outline.edge_count(self) -> Size { @edges.size }

pub fn Outline.holds(self, point: Point) -> Bool {
  if @edges.any(edge => edge.has(point)) { return true }
  flips =
    @edges.count(edge => edge.is_crossed_from(point)) + @ends.count(end => end > point.latitude)
  (flips % 2 == 1) != @is_inverted
}

// Whether it holds every point or no point. It's none if that depends on the point.
pub fn Outline.uniform_answer(self) -> Bool? {
  if @edges.is_empty() and @ends.is_empty() { @is_inverted } else { none }
}

spec fn is_odd_crossing(edges: [Edge], point: Point) -> Bool {
  edges.count(edge => edge.is_crossed_from(point)) % 2 == 1
}

spec fn is_odd_north(ends: [Latitude], point: Point) -> Bool {
  ends.count(end => end > point.latitude) % 2 == 1
}

// Whether the point's ray crosses an odd number of the edges that weren't kept.
spec fn Outline.is_flipped(self, point: Point) -> Bool {
  is_odd_north(@ends, point) != @is_inverted
}

// A smaller outline that holds the same points of the box.
pub fn Outline.within(self, box: Bounds) -> Outline {
  claim every point: Point {
    if box.has(point) { result.holds(point) == @holds(point) }
  }

  var narrow = Outline { edges: [], is_inverted: @is_inverted }
  for at, end in @ends {
    invariant every point: Point {
      if box.has(point) {
        narrow.is_flipped(point) == (is_odd_north(@ends[..at], point) != @is_inverted)
      }
    }

    narrow.add_end(end, box)
  }

  for at, edge in @edges {
    invariant every point: Point {
      if box.has(point) {
        narrow.edges.any(kept => kept.has(point)) == @edges[..at].any(done => done.has(point))
      }
    }

    invariant every point: Point {
      if box.has(point) {
        (is_odd_crossing(narrow.edges, point) != narrow.is_flipped(point))
          == (is_odd_crossing(@edges[..at], point) != @is_flipped(point))
      }
    }

    match edge.bearing(box) {
      :clear => {}
      :ahead => {
        narrow.add_end(edge.south.latitude, box)
        narrow.add_end(edge.north.latitude, box)
      }
      :near => narrow.edges.push(edge)
    }
  }

  // Edges share their ends, so this leaves none unless some edge is near.
  narrow.ends = without_pairs(narrow.ends)
  narrow
}

fn Outline.add_end(edit self, end: Latitude, box: Bounds) {
  claim @edges == old @edges
  claim every point: Point {
    if box.has(point) {
      @is_flipped(point) == ((old self).is_flipped(point) != (end > point.latitude))
    }
  }

  if end > box.high.latitude {
    @is_inverted = not @is_inverted
  } else if end > box.low.latitude {
    @ends.push(end)
  }
}

fn without_pairs(ends: [Latitude]) -> List<Latitude> {
  claim every point: Point { is_odd_north(result, point) == is_odd_north(ends, point) }

  var unpaired = List<Latitude>()
  sorted = ends.sorted()
  for at, end in sorted {
    invariant every point: Point {
      is_odd_north(unpaired, point) == is_odd_north(sorted[..at], point)
    }

    if unpaired.last() == end { _ = unpaired.pop() } else { unpaired.push(end) }
  }

  unpaired
}
