import random
import ./plain_areas { random_areas }
import ./samples { cube, point, square }

fn squares(spans: [(Int, Int)]) -> Atlas {
  Atlas(spans.map(((low, high)) => Area { name: "{low}", rings: [square(low, high)] }))
}

test "a shared border and an overlap go to the first area" {
  map = squares([(2, 4), (0, 2), (3, 6)])
  expect List.filled_by(8, at => map.row_of(point(at, at, 0))) == [1, 1, 0, 0, 0, 2, 2, 3]
}

test "an area that covers a box hides the later ones, but not the earlier" {
  expect squares([(0, 9), (4, 5)]).within(cube(1, 8)).only_row() == 0
  expect squares([(4, 5), (0, 9)]).within(cube(1, 8)).only_row() is none
  expect squares([(4, 5), (0, 9)]).within(cube(10, 11)).only_row() == 2
}

test "a narrowed atlas agrees with checking each area" (seed: u64) {
  var rng = random.new(seed)
  areas = random_areas(edit rng, 10)
  (low, width) = (rng.below(8), 1 + rng.below(5))
  narrow = Atlas(areas).within(cube(low, low + width - 1))
  for at in 0..width * width {
    place = point(low + at / width, low + at % width, 0)
    expect narrow.row_of(place) == plain_areas.row_of(areas, place)
  }
}
