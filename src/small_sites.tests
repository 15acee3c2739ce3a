// A report or a list of a small site reads only a small part of the campaign.
import random
import system { FakeDisk }
import ./atlas { Area, Atlas }
import ./breakdown
import ./listing { Filter }
import ./outline { Ring }
import ./plain_areas { plant_at_random }
import ./register { Seedling }
import ./samples { square }
import ./snapshot { Snapshot }
import ./space { everywhere }

with Fs, Disk, FileInfo, FileControl = FakeDisk.new()

fn plant_widely() -> List<Seedling> {
  var rng = random.new(1)
  plant_at_random(edit rng, count: 3000, width: 1000)
}

// Expects `query` to read some pages, but under one in `one_in` of them.
fn expect_few_reads(one_in: Int, query: fn(Snapshot)) {
  saved = Snapshot.open("db")
  before = Disk.read_at.calls.size
  query(saved)
  expect 0 < Disk.read_at.calls.size - before < saved.header.page_count / one_in
}

// Holds just what the square does, since an odd number of copies don't cancel out. Its 100,004
// edges are more than `breakdown.worth_in_edges` allows even for the whole campaign, which is
// 92,000 for 3,000 seedlings.
fn square_with_many_edges(low: Int, high: Int) -> List<Ring> {
  List.filled(25_001, square(low, high))
}

test "a report on a small site reads few pages" {
  _ = plant_widely()
  site = Area { name: "site", rings: [square(500, 560)] }
  expect_few_reads(50, saved => {
    expect saved.count_by_area([site], everywhere).rows[0].planted() > 0
  })
}

test "so does a report on a small site with more corners than the campaign has seedlings" {
  _ = plant_widely()
  site = Area { name: "site", rings: square_with_many_edges(500, 560) }
  expect_few_reads(50, saved => {
    expect saved.count_by_area([site], everywhere).rows[0].planted() > 0
  })
}

test "a site of two distant parts is found in few pages, however many corners surround it" {
  _ = plant_widely()
  holes = [square(49, 111), square(899, 961)]
  map = Atlas([
    Area { name: "around", rings: square_with_many_edges(0, 999) + holes },
    Area { name: "site", rings: [square(50, 110), square(900, 960)] },
  ])
  expect_few_reads(25, saved => {
    expect not breakdown.points_of(saved.header.tree, saved.pages, map, everywhere, 1).is_empty()
  })
}

test "listing a small site reads few pages, though its tags are scattered" {
  seedlings = plant_widely()
  areas: List<Area> = [
    Area { name: "around", rings: [square(0, 999), square(499, 561)] },
    Area { name: "site", rings: [square(500, 560)] },
  ]

  // The register is over a quarter of the pages. Each tag takes several, at so low a capacity.
  expect_few_reads(20, saved => {
    listed = saved.list(areas, Filter { period: everywhere, row: 1 }).map(its => its.seedling)
    expect not listed.is_empty()
    expect listed == seedlings.filter(its => plain_areas.row_of(areas, its.point) == 1)
  })
}
