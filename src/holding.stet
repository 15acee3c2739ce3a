// What it means for an area to hold a position. Only claims use this, and none of it is compiled.
import ./atlas { Area }
import ./edge { Corner }
import ./outline { Ring }
import ./space { Bounds, Point }

// The first area that holds the point, or else the row after the last area's.
pub spec fn row_of(areas: [Area], point: Point) -> Int {
  opaque

  claim 0 <= result <= areas.size

  areas.find_where(area => holds(area.rings, point)) else areas.size
}

// The point is on an edge, or a ray from it crosses the edges an odd number of times.
pub spec fn holds(rings: [Ring], point: Point) -> Bool {
  rings.any(ring => is_on_ring(ring, point)) or rings.sum(ring => crossings(ring, point)) % 2 == 1
}

pub spec fn is_on_ring(ring: [Corner], point: Point) -> Bool {
  sides(ring).any(side => is_between(side.0, side.1, point))
}

pub spec fn crossings(ring: [Corner], point: Point) -> Int {
  sides(ring).count(side => passes_east(side.0, side.1, point))
}

// Each corner joins the next, and the last joins the first.
pub spec fn sides(ring: [Corner]) -> [(Corner, Corner)] {
  range_list(0, ring.size).map(at => (ring[at], ring[if at + 1 == ring.size { 0 } else { at + 1 }]))
}

pub spec fn is_between(a: Corner, b: Corner, point: Point) -> Bool {
  min(a.latitude, b.latitude) <= point.latitude <= max(a.latitude, b.latitude)
    and min(a.longitude, b.longitude) <= point.longitude <= max(a.longitude, b.longitude)
    and turn(a, b, point) == 0
}

// Just one end is north of the point, and the line between them passes to its east.
pub spec fn passes_east(a: Corner, b: Corner, point: Point) -> Bool {
  (a.latitude <= point.latitude < b.latitude and turn(a, b, point) > 0)
    or (b.latitude <= point.latitude < a.latitude and turn(a, b, point) < 0)
}

// It's positive if someone at the point turns left to look from a to b.
pub spec fn turn(a: Corner, b: Corner, point: Point) -> Int {
  (a.longitude - point.longitude) * (b.latitude - point.latitude)
    - (a.latitude - point.latitude) * (b.longitude - point.longitude)
}

// The box has each corner, on the point's day.
pub spec fn surrounds(box: Bounds, ring: [Corner], point: Point) -> Bool {
  every corner in ring { box.has(corner.on(point.day)) }
}

// An area holds nothing outside a box around its corners.
pub proof fn stays_in_box(rings: [Ring], box: Bounds, point: Point) {
  require every ring in rings { surrounds(box, ring, point) }
  require not box.has(point)
  decreases rings.size
  claim not holds(rings, point)

  if rings.last() is some(ring) {
    stays_in_box(rings[..rings.size - 1], box, point)
    crossings_from_outside(ring, ring.size, box, point)
  }
}

// A ray from outside the box crosses the first sides an odd number of times just if it comes from
// the west, and they end across it from where they began.
proof fn crossings_from_outside(ring: [Corner], count: Int, box: Bounds, point: Point) {
  require 0 <= count <= ring.size and surrounds(box, ring, point) and not box.has(point)
  decreases count
  claim (sides(ring)[..count].count(side => passes_east(side.0, side.1, point)) % 2 == 1)
    == (count > 0
      and point.longitude < box.low.longitude
      and straddles_latitude(ring[0], sides(ring)[count - 1].1, point))

  if count > 0 {
    crossings_from_outside(ring, count - 1, box, point)
    (a, b) = sides(ring)[count - 1]
    side_from_outside(a, b, box, point)
  }
}

// Just one of the corners is north of the point.
spec fn straddles_latitude(a: Corner, b: Corner, point: Point) -> Bool {
  (a.latitude > point.latitude) != (b.latitude > point.latitude)
}

proof fn side_from_outside(a: Corner, b: Corner, box: Bounds, point: Point) {
  require box.has(a.on(point.day)) and box.has(b.on(point.day)) and not box.has(point)
  claim passes_east(a, b, point)
    == (point.longitude < box.low.longitude and straddles_latitude(a, b, point))
}
