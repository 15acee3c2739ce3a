// What it means for an area to hold a position. Only claims use this, and none of it is compiled.
import ./atlas { Area }
import ./edge { Corner }
import ./outline { Ring }
import ./space { Point }

// The first area that holds the point, or else the row after the last area's.
pub spec fn row_of(areas: [Area], point: Point) -> Int {
  opaque

  claim 0 <= result <= areas.size

  areas.find_where(area => holds(area.rings, point)) else areas.size
}

// The point is on an edge, or a ray from it crosses the edges an odd number of times.
pub spec fn holds(rings: [Ring], point: Point) -> Bool {
  rings.any(ring => is_on_ring(ring, point)) or rings.sum(ring => crossings(ring, point)) % 2 == 1
}

pub spec fn is_on_ring(ring: [Corner], point: Point) -> Bool {
  sides(ring).any(side => is_between(side.0, side.1, point))
}

pub spec fn crossings(ring: [Corner], point: Point) -> Int {
  sides(ring).count(side => passes_east(side.0, side.1, point))
}

// Each corner joins the next, and the last joins the first.
pub spec fn sides(ring: [Corner]) -> [(Corner, Corner)] {
  range_list(0, ring.size).map(at => (ring[at], ring[if at + 1 == ring.size { 0 } else { at + 1 }]))
}

pub spec fn is_between(a: Corner, b: Corner, point: Point) -> Bool {
  min(a.latitude, b.latitude) <= point.latitude <= max(a.latitude, b.latitude)
    and min(a.longitude, b.longitude) <= point.longitude <= max(a.longitude, b.longitude)
    and turn(a, b, point) == 0
}

// Just one end is north of the point, and the line between them passes to its east.
pub spec fn passes_east(a: Corner, b: Corner, point: Point) -> Bool {
  (a.latitude <= point.latitude < b.latitude and turn(a, b, point) > 0)
    or (b.latitude <= point.latitude < a.latitude and turn(a, b, point) < 0)
}

// It's positive if someone at the point turns left to look from a to b.
pub spec fn turn(a: Corner, b: Corner, point: Point) -> Int {
  (a.longitude - point.longitude) * (b.latitude - point.latitude)
    - (a.latitude - point.latitude) * (b.longitude - point.longitude)
}
