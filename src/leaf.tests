import ./samples { cube, point }

fn leaf_of(points: [Point]) -> Leaf {
  var page = Leaf.empty(cube(0, 9))
  for place in points {
    expect page.apply(place, Update { before: none, after: :unchecked })
  }

  page
}

test "seedlings at one point share a spot, and are marked one at a time" {
  var page = leaf_of([point(1, 1, 1), point(1, 1, 1), point(5, 5, 5)])
  expect page.apply(point(1, 1, 1), Update { before: :unchecked, after: :died })
  expect page.spots.size == 2
  expect page.count(cube(0, 1)) == Totals { unchecked: 1, died: 1 }
  expect page.totals() == Totals { unchecked: 2, died: 1 }
}

test "a seedling that isn't there can't be marked" {
  var page = leaf_of([point(1, 1, 1)])
  expect not page.apply(point(2, 1, 1), Update { before: :unchecked, after: :died })
  expect not page.apply(point(1, 1, 1), Update { before: :survived, after: :died })
}

test "a cut never falls between equal coordinates" {
  page = leaf_of([point(1, 1, 7), point(1, 2, 7), point(1, 3, 7), point(4, 4, 7)])
  expect page.candidates() == [
    Candidate { cut: Cut { axis: :latitude, at: 4 }, low: 3, high: 1, forced: 0 },
    Candidate { cut: Cut { axis: :longitude, at: 3 }, low: 2, high: 2, forced: 0 },
  ]
}

test "a split deals out the spots, and passes the turn to the next axis" {
  page = leaf_of([point(1, 1, 1), point(2, 2, 2), point(3, 3, 3)])
  (low, high) = page.split(Cut { axis: :longitude, at: 2 })
  expect low.totals().planted() == 1 and high.totals().planted() == 2
  expect high.candidates().map(candidate => candidate.cut.axis) == [:day, :latitude, :longitude]
}
