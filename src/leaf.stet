// A page at the bottom of the tree, which holds the seedlings of one box.
import bytes { Bytes }
import ./choice { Candidate }
import ./space { Axis, Bounds, Cut, Point }
import ./totals { Status, Totals, Update }

// No cut can part seedlings that share a position and a day, so they share one entry.
pub data Spot { point: Point, totals: Totals }

pub type Leaf {
  pub readonly bounds: Bounds,
  pub readonly spots: List<Spot>,
  next_axis: Axis,  // Degrees can't be compared with days, so the axes take turns to be cut.
}
  claim every spot in @spots { @bounds.has(spot.point) }

pub Leaf is Bytes { is_saved = true }

// How many of these seedlings are in the area and have the status.
pub spec fn tally(spots: [Spot], area: Bounds, status: Status) -> Int {
  spots.sum(spot => if area.has(spot.point) { spot.totals.having(status) } else { 0 })
}

pub spec fn Leaf.has_distinct_spots(self) -> Bool {
  every j in 0..@spots.size {
    every i in 0..j { @spots[i].point != @spots[j].point }
  }
}

pub fn Leaf.empty(bounds: Bounds) -> Leaf { Leaf { bounds, spots: [], next_axis: :latitude } }

pub fn Leaf.count(self, area: Bounds) -> Totals {
  claim every status: Status { result.having(status) == tally(@spots, area, status) }

  var sum = Totals {}
  for spot in @spots {
    if area.has(spot.point) { sum.add(spot.totals) }
  }

  sum
}

pub fn Leaf.totals(self) -> Totals { @count(@bounds) }

// Returns false, and changes nothing, if the update is about a seedling that isn't at this point.
pub fn Leaf.apply(edit self, point: Point, update: Update) -> Bool {
  require @bounds.has(point)
  claim if update.before is none { result }
  claim @bounds == old @bounds
  claim if (old self).has_distinct_spots() { @has_distinct_spots() }

  // The update shows in each area that has the point, and in no other.
  claim every area: Bounds {
    every status: Status {
      tally(@spots, area, status)
        == tally(old @spots, area, status)
          + if result and area.has(point) { update.effect_on(status) } else { 0 }
    }
  }

  if @spots.find_where(spot => spot.point == point) is some(at) {
    if not @spots[at].totals.allows(update) { return false }
    @spots[at].totals.apply(update)
  } else {
    var fresh = Totals {}
    if not fresh.allows(update) { return false }
    fresh.apply(update)
    @spots.push(Spot { point, totals: fresh })
  }

  true
}

// The cut goes through the box, and has `low` spots on one side and `high` on the other.
pub spec fn Leaf.is_measured_by(self, candidate: Candidate) -> Bool {
  @bounds.straddles(candidate.cut)
    and candidate.low == @spots.count(spot => spot.point.is_below(candidate.cut))
    and candidate.high == @spots.count(spot => not spot.point.is_below(candidate.cut))
}

// The evenest cut on each axis that the spots spread along, from the axis whose turn it is.
pub fn Leaf.candidates(self) -> List<Candidate> {
  claim every candidate in result {
    @is_measured_by(candidate) and candidate.low < @spots.size and candidate.high < @spots.size
  }

  // A full page always has a cut that relieves it.
  claim if @has_distinct_spots() and @spots.size >= 2 { not result.is_empty() }

  [@next_axis, @next_axis.next(), @next_axis.next().next()].filter_map(axis => @evenest_cut(axis))
}

fn Leaf.evenest_cut(self, axis: Axis) -> Candidate? {
  claim if result is some(candidate) {
    @is_measured_by(candidate) and candidate.low < @spots.size and candidate.high < @spots.size
  }

  claim if result is none {
    every spot in @spots { spot.point.along(axis) == @spots[0].point.along(axis) }
  }

  places = @spots.map(spot => spot.point.along(axis)).sorted()
  var cuts = List<Candidate>()
  for low in 1..places.size {
    invariant every candidate in cuts {
      @is_measured_by(candidate) and candidate.low < @spots.size and candidate.high < @spots.size
    }

    invariant if cuts.is_empty() {
      every i in 0..min(low, places.size) { places[i] == places[0] }
    }

    if places[low - 1] == places[low] { continue }
    cut = Cut { axis, at: places[low] }
    prove places.count(place => place < cut.at) == low
    prove @spots.count(spot => spot.point.is_below(cut)) == low
    prove @bounds.straddles(cut)
    cuts.push(Candidate { cut, low, high: places.size - low, forced: 0 })
  }

  cuts.min_by(candidate => candidate.fuller_half())
}

// Returns the low half and the high half.
pub fn Leaf.split(self, cut: Cut) -> (Leaf, Leaf) {
  require @bounds.straddles(cut)
  claim (result.0.bounds, result.1.bounds) == @bounds.halves(cut)
  claim result.0.spots.size == @spots.count(spot => spot.point.is_below(cut))
  claim result.1.spots.size == @spots.count(spot => not spot.point.is_below(cut))
  claim if @has_distinct_spots() {
    result.0.has_distinct_spots() and result.1.has_distinct_spots()
  }

  // No count changes, in any area.
  claim every area: Bounds {
    every status: Status {
      tally(result.0.spots, area, status) + tally(result.1.spots, area, status)
        == tally(@spots, area, status)
    }
  }

  (low, high) = @bounds.halves(cut)
  next_axis = cut.axis.next()
  (
    Leaf { bounds: low, spots: @spots.filter(spot => spot.point.is_below(cut)), next_axis },
    Leaf { bounds: high, spots: @spots.filter(spot => not spot.point.is_below(cut)), next_axis },
  )
}
