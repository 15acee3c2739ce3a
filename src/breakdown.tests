import random
import system { FakeDisk }
import ./plain_areas { plant_at_random, random_areas }
import ./samples { days }
import ./snapshot { Snapshot }
import ./space { everywhere }
import ./totals { Update }

with Fs, Disk, FileInfo, FileControl = FakeDisk.new()

test "a report agrees with checking every seedling, and with a count" (seed: u64) {
  var rng = random.new(seed)
  count = rng.below(300)
  seedlings = plant_at_random(edit rng, count, 24)
  saved = Snapshot.open("db")
  for period in [everywhere, days(1, 2), days(3, 3), days(4, 9)] {
    areas = random_areas(edit rng, 24)
    var rows = List.filled(areas.size + 1, Totals {})
    for seedling in seedlings.filter(its => period.has(its.point)) {
      rows[plain_areas.row_of(areas, seedling.point)].apply(Update {
        before: none,
        after: seedling.status,
      })
    }

    expect saved.count_by_area(areas, period) == Breakdown { rows, total: saved.count(period) }
  }
}
