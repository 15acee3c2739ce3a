// Values that several modules' tests share.
import ./edge { Corner }
import ./outline { Ring }
import ./space { Bounds, Point, everywhere }

pub fn point(latitude: Int, longitude: Int, day: Int) -> Point {
  Point { latitude, longitude, day }
}

pub fn cube(low: Int, high: Int) -> Bounds {
  Bounds { low: point(low, low, low), high: point(high, high, high) }
}

pub fn ring(corners: [(Int, Int)]) -> Ring {
  corners.map(((latitude, longitude)) => Corner { latitude, longitude })
}

pub fn square(low: Int, high: Int) -> Ring {
  ring([(low, low), (low, high), (high, high), (high, low)])
}

pub fn days(first: Int, last: Int) -> Bounds {
  Bounds {
    low: Point { ..everywhere.low, day: first },
    high: Point { ..everywhere.high, day: last },
  }
}
