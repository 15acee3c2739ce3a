import random
import ./plain_areas { random_rings }
import ./samples { cube, point, ring, square }
import ./space { everywhere }

test "further rings make holes and separate parts, and every edge is held" {
  shape = Outline([square(0, 8), square(2, 6), square(10, 12)])
  at = each(-1..=13)
  expect shape.holds(point(at, at, 0)) == (at is 0..=2 | 6..=8 | 10..=12)
}

test "a ring that's drawn twice holds only its edges" {
  shape = Outline([square(0, 4) + square(0, 4)])
  expect shape.holds(point(4, 2, 0)) and not shape.holds(point(2, 2, 0))
}

test "an edge across the whole globe is exact to the last place" {
  (north, east) = (everywhere.high.latitude, everywhere.high.longitude)
  shape = Outline([ring([(-north, -east), (north, east), (north, -east)])])
  expect shape.holds(point(1, 2, 0)) and not shape.holds(point(1, 3, 0))
  expect shape.holds(point(north, -east, 0)) and not shape.holds(point(-north, east, 0))
}

test "tangled rings hold what a ray in another direction says" (seed: u64) {
  var rng = random.new(seed)
  rings = random_rings(edit rng, 8)
  shape = Outline(rings)
  for at in 0..100 {
    place = point(at / 10 - 1, at % 10 - 1, 0)
    expect shape.holds(place) == plain_areas.holds(rings, place)
  }
}

test "so do rings of any size" (rings: List<Ring>, place: Point) {
  expect Outline(rings).holds(place) == plain_areas.holds(rings, place)
}

test "narrowing again and again changes no answer in the box" (seed: u64) {
  var rng = random.new(seed)
  rings = random_rings(edit rng, 8)
  var shape = Outline(rings), box = cube(-1, 8)
  for _ in 0..12 {
    cut = space.Cut { axis: space.Axis.all[rng.below(2)], at: rng.below(9) }
    if not box.straddles(cut) { continue }
    box = if rng.below(2) == 0 { box.halves(cut).0 } else { box.halves(cut).1 }
    shape = shape.within(box)
    expect shape.edges.is_empty() == (shape.uniform_answer() is not none)
    for latitude in box.low.latitude..=box.high.latitude {
      for longitude in box.low.longitude..=box.high.longitude {
        place = point(latitude, longitude, 0)
        expect shape.holds(place) == plain_areas.holds(rings, place)
      }
    }
  }
}

test "a box beside a long slanting edge has one answer" {
  shape = Outline([ring([(0, 0), (0, 100), (100, 0)])])
  expect shape.within(cube(1, 49)).uniform_answer() == true
  expect shape.within(cube(51, 99)).uniform_answer() == false
  expect shape.within(cube(50, 99)).uniform_answer() is none
}
