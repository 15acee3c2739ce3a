// Values that several modules' tests share.
import ./space { Bounds, Point }

pub fn point(latitude: Int, longitude: Int, day: Int) -> Point {
  Point { latitude, longitude, day }
}

pub fn cube(low: Int, high: Int) -> Bounds {
  Bounds { low: point(low, low, low), high: point(high, high, high) }
}
