import ./samples { cube, point }

test "a box includes its edges" {
  expect cube(0, 4).has(point(0, 4, 0)) and not cube(0, 4).has(point(0, 4, 5))
  expect cube(0, 4).overlaps(cube(4, 9)) and not cube(0, 4).overlaps(cube(5, 9))
  expect cube(0, 4).encloses(cube(0, 4)) and not cube(0, 4).encloses(cube(1, 5))
}

test "a cut leaves something on both sides" {
  at = each(-1..=6)
  expect cube(0, 4).straddles(Cut { axis: each(Axis.all), at }) == (1 <= at <= 4)
}

test "points on a cut go to the high half" {
  (low, high) = cube(0, 4).halves(Cut { axis: :day, at: 4 })
  expect low == Bounds { low: point(0, 0, 0), high: point(4, 4, 3) }
  expect high == Bounds { low: point(0, 0, 4), high: point(4, 4, 4) }
}
