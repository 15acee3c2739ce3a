import random
import system { FakeDisk }
import ./atlas { Area }
import ./plain_areas { plant_at_random, random_areas }
import ./samples { days, point, square }
import ./snapshot { Snapshot }
import ./space { everywhere }

with Fs, Disk, FileInfo, FileControl = FakeDisk.new()

test "a list has just the seedlings that a report counts, each once" (seed: u64) {
  var rng = random.new(seed)
  count = rng.below(300)
  seedlings = plant_at_random(edit rng, count, 24)
  areas = random_areas(edit rng, 24)
  period = days(rng.below(2), 1 + rng.below(3))
  expected = seedlings
    .filter(its => period.has(its.point))
    .map(seedling => Listed { seedling, row: plain_areas.row_of(areas, seedling.point) })
  saved = Snapshot.open("db")
  expect saved.list(areas, Filter { period }) == expected
  expect saved.list(areas, Filter { period, status: :died })
    == expected.filter(its => its.seedling.status is :died)
  for row, counted in saved.count_by_area(areas, period).rows {
    in_row = expected.filter(its => its.row == row)
    expect saved.list(areas, Filter { period, row }) == in_row
    for status in Status.all {
      listed = saved.list(areas, Filter { period, row, status })
      expect listed == in_row.filter(its => its.seedling.status == status)
      expect listed.size == counted.having(status)
    }
  }
}

test "crowds at two neighboring positions are told apart" {
  at = each(-2, -1, 0, 1)
  seedlings =
    List.filled_by(60, tag => Seedling { tag, point: point(at, at + tag % 2, tag), status: :died })
  map = Atlas([Area { name: "A", rings: [square(-9, at)] }])
  expect select(seedlings, map, Filter { period: everywhere })
    == seedlings.map(seedling => Listed { seedling, row: seedling.tag % 2 })
}

test "listing a small site reads few pages, though its tags are scattered" {
  var rng = random.new(1)
  seedlings = plant_at_random(edit rng, 3000, 1000)
  areas: List<Area> = [
    Area { name: "around", rings: [square(0, 999), square(499, 561)] },
    Area { name: "site", rings: [square(500, 560)] },
  ]
  saved = Snapshot.open("db")
  before = Disk.read_at.calls.size
  listed = saved.list(areas, Filter { period: everywhere, row: 1 }).map(its => its.seedling)

  // The register is over a quarter of the pages. Each tag takes several, at so low a capacity.
  expect 0 < Disk.read_at.calls.size - before < saved.header.page_count / 20
  expect not listed.is_empty()
  expect listed == seedlings.filter(its => plain_areas.row_of(areas, its.point) == 1)
}
