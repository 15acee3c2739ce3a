import random
import system { FakeDisk }
import ./atlas { Area }
import ./plain_areas { plant_at_random, random_areas }
import ./samples { days, point, square }
import ./snapshot { Snapshot }
import ./space { everywhere }

with Fs, Disk, FileInfo, FileControl = FakeDisk.new()

test "a list has just the seedlings that a report counts, each once" (seed: u64) {
  var rng = random.new(seed)
  count = rng.below(300)
  seedlings = plant_at_random(edit rng, count, 24)
  areas = random_areas(edit rng, 24)
  period = days(rng.below(2), 1 + rng.below(3))
  expected = seedlings
    .filter(its => period.has(its.point))
    .map(seedling => Listed { seedling, row: plain_areas.row_of(areas, seedling.point) })
  saved = Snapshot.open("db")
  expect saved.list(areas, Filter { period }) == expected
  expect saved.list(areas, Filter { period, status: :died })
    == expected.filter(its => its.seedling.status is :died)
  for row, counted in saved.count_by_area(areas, period).rows {
    in_row = expected.filter(its => its.row == row)
    expect saved.list(areas, Filter { period, row }) == in_row
    for status in Status.all {
      listed = saved.list(areas, Filter { period, row, status })
      expect listed == in_row.filter(its => its.seedling.status == status)
      expect listed.size == counted.having(status)
    }
  }
}

test "crowds at two neighboring positions are told apart" {
  at = each(-2, -1, 0, 1)
  seedlings =
    List.filled_by(60, tag => Seedling { tag, point: point(at, at + tag % 2, tag), status: :died })
  map = Atlas([Area { name: "A", rings: [square(-9, at)] }])
  expect select(seedlings, map, Filter { period: everywhere })
    == seedlings.map(seedling => Listed { seedling, row: seedling.tag % 2 })
}
