// The space that the tree divides: latitude by longitude by planting day.
import time

// Angles are whole ten-millionths of a degree, about a centimeter, so that comparisons are exact.
const max_latitude = 900_000_000
const max_longitude = 1_800_000_000

pub type Latitude = Int where -max_latitude <= it <= max_latitude
pub type Longitude = Int where -max_longitude <= it <= max_longitude
pub data Point { latitude: Latitude, longitude: Longitude, day: time.DayNumber }
pub type Axis = latitude | longitude | day

// A plane that divides the space. Points that lie on it belong to the high side.
pub data Cut { axis: Axis, at: Int }

// A box. It includes both of its corners, so it's never empty.
pub data Bounds { low: Point, high: Point }
  where low.latitude <= high.latitude and low.longitude <= high.longitude and low.day <= high.day

// The whole globe, on every day from the year 0 to 9999.
pub const everywhere = Bounds {
  low: Point { latitude: -max_latitude, longitude: -max_longitude, day: -719_528 },
  high: Point { latitude: max_latitude, longitude: max_longitude, day: 2_932_896 },
}

claim every point: Point { everywhere.has(point) }

pub fn Axis.next(self) -> Axis {
  match self {
    :latitude => :longitude
    :longitude => :day
    :day => :latitude
  }
}

pub fn Point.along(self, axis: Axis) -> Int {
  match axis {
    :latitude => @latitude
    :longitude => @longitude
    :day => @day
  }
}

fn Point.moved(self, axis: Axis, to: Int) -> Point {
  match axis {
    :latitude => Point { ..self, latitude: to }
    :longitude => Point { ..self, longitude: to }
    :day => Point { ..self, day: to }
  }
}

pub fn Point.is_below(self, cut: Cut) -> Bool { @along(cut.axis) < cut.at }

fn Point.is_at_most(self, other: Point) -> Bool {
  @latitude <= other.latitude and @longitude <= other.longitude and @day <= other.day
}

pub fn Bounds.has(self, point: Point) -> Bool { @low.is_at_most(point) and point.is_at_most(@high) }

pub fn Bounds.encloses(self, other: Bounds) -> Bool {
  claim result == every point: Point {
    if other.has(point) { @has(point) }
  }

  @has(other.low) and @has(other.high)
}

pub fn Bounds.overlaps(self, other: Bounds) -> Bool {
  claim every point: Point {
    if @has(point) and other.has(point) { result }
  }

  @low.is_at_most(other.high) and other.low.is_at_most(@high)
}

pub fn Bounds.grown_to(self, point: Point) -> Bounds {
  Bounds {
    low: Point {
      latitude: min(@low.latitude, point.latitude),
      longitude: min(@low.longitude, point.longitude),
      day: min(@low.day, point.day),
    },
    high: Point {
      latitude: max(@high.latitude, point.latitude),
      longitude: max(@high.longitude, point.longitude),
      day: max(@high.day, point.day),
    },
  }
}

pub fn Bounds.straddles(self, cut: Cut) -> Bool { @low.is_below(cut) and not @high.is_below(cut) }

// Returns the low half and the high half.
pub fn Bounds.halves(self, cut: Cut) -> (Bounds, Bounds) {
  require @straddles(cut)

  // Each point of the box is in the half on its side of the cut, and the halves have no others.
  claim every point: Point {
    result.0.has(point) == (@has(point) and point.is_below(cut))
      and result.1.has(point) == (@has(point) and not point.is_below(cut))
  }

  (
    Bounds { low: @low, high: @high.moved(cut.axis, cut.at - 1) },
    Bounds { low: @low.moved(cut.axis, cut.at), high: @high },
  )
}
