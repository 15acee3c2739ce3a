import random
import system { FakeDisk }
import ./plain_areas { plant_at_random, random_areas }
import ./samples { days, square }
import ./snapshot { Snapshot }
import ./space { everywhere }
import ./totals { Update }

with Fs, Disk, FileInfo, FileControl = FakeDisk.new()

test "a report agrees with checking every seedling, and with a count" (seed: u64) {
  var rng = random.new(seed)
  count = rng.below(300)
  seedlings = plant_at_random(edit rng, count, 24)
  saved = Snapshot.open("db")
  for period in [everywhere, days(1, 2), days(3, 3), days(4, 9)] {
    areas = random_areas(edit rng, 24)
    var rows = List.filled(areas.size + 1, Totals {})
    for seedling in seedlings.filter(its => period.has(its.point)) {
      rows[plain_areas.row_of(areas, seedling.point)].apply(Update {
        before: none,
        after: seedling.status,
      })
    }

    expect saved.count_by_area(areas, period) == Breakdown { rows, total: saved.count(period) }
  }
}

test "a report on a small site reads few pages" {
  var rng = random.new(1)
  _ = plant_at_random(edit rng, 3000, 1000)
  saved = Snapshot.open("db")
  before = Disk.read_at.calls.size
  counted = saved.count_by_area([Area { name: "site", rings: [square(500, 560)] }], everywhere)
  expect counted.rows[0].planted() > 0
  expect 0 < Disk.read_at.calls.size - before < saved.header.page_count / 50
}

test "so does a report on a small site with more corners than the campaign has seedlings" {
  var rng = random.new(1)
  _ = plant_at_random(edit rng, 3000, 1000)
  saved = Snapshot.open("db")
  before = Disk.read_at.calls.size
  site = Area { name: "site", rings: List.filled(25_001, square(500, 560)) }
  expect saved.count_by_area([site], everywhere).rows[0].planted() > 0
  expect Disk.read_at.calls.size - before < saved.header.page_count / 50
}

test "a site of two distant parts is found in few pages, however many corners surround it" {
  var rng = random.new(1)
  _ = plant_at_random(edit rng, 3000, 1000)
  holes = [square(49, 111), square(899, 961)]
  map = Atlas([
    Area { name: "around", rings: List.filled(25_001, square(0, 999)) + holes },
    Area { name: "site", rings: [square(50, 110), square(900, 960)] },
  ])
  saved = Snapshot.open("db")
  before = Disk.read_at.calls.size
  expect not points_of(saved.header.tree, saved.pages, map, everywhere, 1).is_empty()
  expect Disk.read_at.calls.size - before < saved.header.page_count / 25
}
