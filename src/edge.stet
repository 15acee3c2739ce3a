// One straight edge of an outline. All of the arithmetic is in whole numbers, so it's exact.
import time
import ./holding
import ./space { Bounds, Latitude, Longitude, Point }

pub data Corner { latitude: Latitude, longitude: Longitude }
pub data Edge { south: Corner, north: Corner } where south.latitude <= north.latitude

pub fn Corner.on(self, day: time.DayNumber) -> Point {
  Point { latitude: @latitude, longitude: @longitude, day }
}

pub fn Edge.between(a: Corner, b: Corner) -> Edge {
  claim every point: Point { result.has(point) == holding.is_between(a, b, point) }
  claim every point: Point {
    result.is_crossed_from(point) == holding.passes_east(a, b, point)
  }

  if a.latitude <= b.latitude { Edge { south: a, north: b } } else { Edge { south: b, north: a } }
}

fn Edge.west(self) -> Longitude { min(@south.longitude, @north.longitude) }

fn Edge.east(self) -> Longitude { max(@south.longitude, @north.longitude) }

// Positive to the west of the edge's line, zero on it, and negative to the east. It's twice the
// area of a triangle on the map, so it fits in an Int.
fn Edge.side(self, latitude: Latitude, longitude: Longitude) -> Int {
  claim never panics

  (@north.longitude - @south.longitude) * (latitude - @south.latitude)
    - (@north.latitude - @south.latitude) * (longitude - @south.longitude)
}

pub fn Edge.has(self, point: Point) -> Bool {
  @south.latitude <= point.latitude <= @north.latitude
    and @west() <= point.longitude <= @east()
    and @side(point.latitude, point.longitude) == 0
}

// Whether a ray due east from the point crosses the edge. The ray counts as passing just north of
// any corner in its way.
pub fn Edge.is_crossed_from(self, point: Point) -> Bool {
  @south.latitude <= point.latitude < @north.latitude and @side(point.latitude, point.longitude) > 0
}

// How an edge lies to the points of a box.
pub type Bearing =
  | clear  // None is on it, and no ray crosses it.
  | ahead  // None is on it, and each ray that's level with it crosses it.
  | near

pub fn Edge.bearing(self, box: Bounds) -> Bearing {
  claim every point: Point {
    if box.has(point) and result is not :near {
      not @has(point)
        and @is_crossed_from(point)
          == (result is :ahead and @south.latitude <= point.latitude < @north.latitude)
    }
  }

  Bounds { low, high } = box
  if @north.latitude < low.latitude or @south.latitude > high.latitude { return :clear }
  if @east() < low.longitude { return :clear }
  if @west() > high.longitude { return :ahead }
  if @side(low.latitude, low.longitude) < 0 and @side(high.latitude, low.longitude) < 0 {
    :clear
  } else if @side(low.latitude, high.longitude) > 0 and @side(high.latitude, high.longitude) > 0 {
    :ahead
  } else {
    :near
  }
}
