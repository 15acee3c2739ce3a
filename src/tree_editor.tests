import bytes { Bytes }
import random
import system { FakeDisk }
import ./leaf { Leaf, Spot }
import ./samples { point }
import ./space { Axis, Bounds, everywhere }
import ./totals { Status, Totals }

with Fs, Disk, FileInfo, FileControl = FakeDisk.new()

// Coordinates are below this, so that many are equal.
const side = 12

// A tree, beside a plain list of the same seedlings.
data Plot { pages: PageFile, editor: TreeEditor, seedlings: List<(Point, Status)> }

type Pattern = scattered | day_by_day | diagonal | one_row

fn Pattern.place(self, edit rng: random.Rng, index: Int) -> Point {
  match self {
    :scattered => point(rng.below(side), rng.below(side), rng.below(side))
    :day_by_day => point(rng.below(side), rng.below(side), index / 20)
    :diagonal => point(index, index, index)
    :one_row => point(3, side - index, 3)
  }
}

fn plant(pattern: Pattern, seed: u64, count: Size, capacity: Capacity) -> Plot {
  page_file.create("db", [bytes.encode(Leaf.empty(everywhere))])
  var pages = PageFile.open_to_write("db"), rng = random.new(seed)
  root = Link { page: 0, bounds: everywhere, totals: Totals {} }
  var editor = TreeEditor(Tree { root, level: 0 }, capacity), seedlings = List<(Point, Status)>()
  for index in 0..count {
    place = pattern.place(edit rng, index)
    _ = editor.apply(edit pages, place, Update { before: none, after: :unchecked })
    seedlings.push((place, :unchecked))

    at = rng.below(seedlings.size)
    after = Status.all[rng.below(3)]
    _ = editor.apply(edit pages, seedlings[at].0, Update { before: seedlings[at].1, after })
    seedlings[at].1 = after

    // Start afresh now and then, so that cascades reach pages that aren't in the cache.
    if rng.below(25) == 0 { editor = TreeEditor(editor.finish(edit pages), capacity) }
  }

  Plot { pages, editor, seedlings }
}

test "counts match checking every seedling" {
  seed = u64(each(0..4))
  Plot { pages: opened, editor, seedlings } = plant(each(Pattern.all), seed, 900, 8)
  var pages = opened, rng = random.new(seed + 100)
  saved = editor.finish(edit pages)
  expect saved.level >= 3

  for _ in 0..40 {
    (south, west, first) = (rng.below(side) - 1, rng.below(side) - 1, rng.below(side) - 1)
    (north, east, last) = (south + rng.below(side), west + rng.below(side), first + rng.below(side))
    inside = seedlings.filter(((place, _)) => {
      south <= place.latitude <= north
        and west <= place.longitude <= east
        and first <= place.day <= last
    })

    area = Bounds { low: point(south, west, first), high: point(north, east, last) }
    expect saved.count(pages, area) == Totals {
      unchecked: inside.count(((_, status)) => status == :unchecked),
      survived: inside.count(((_, status)) => status == :survived),
      died: inside.count(((_, status)) => status == :died),
    }
  }
}

// With a capacity of 4, this tree was 100 levels deep.
test "planting along a road keeps the tree shallow" {
  expect plant(:diagonal, 0, 1000, each(8..=12)).editor.level <= 6
}

// Every page under this one, each as the root of its own tree.
fn descendants(top: Tree, pages: PageFile) -> List<Tree> {
  var found = List<Tree>()
  if top.level == 0 { return found }
  for child in tree.read_branch(pages, top.root).children {
    subtree = Tree { root: child, level: top.level - 1 }
    found.push(subtree)
    found.append(descendants(subtree, pages))
  }

  found
}

// The entries of a cut's fuller half, and the pages that it goes through.
fn weigh(cut: Cut, top: Tree, below: [Tree]) -> (Int, Int) {
  var low = 0, high = 0, crossed = 0
  for page in below {
    has_low = page.root.bounds.low.along(cut.axis) < cut.at
    has_high = page.root.bounds.high.along(cut.axis) >= cut.at
    if has_low and has_high { crossed += 1 }
    if page.level == top.level - 1 and has_low { low += 1 }
    if page.level == top.level - 1 and has_high { high += 1 }
  }

  (max(low, high), crossed)
}

test "no balanced plane at all forces fewer splits than the one that's chosen" {
  last_day = 44  // No other coordinate is as large.
  Plot { pages: opened, editor, .. } = plant(each(:scattered, :day_by_day), u64(each(0..4)), 900, 8)
  var pages = opened, most_forced = 0
  saved = editor.finish(edit pages)
  for top in descendants(saved, pages) + [saved] {
    below = descendants(top, pages)
    entries = below.count(page => page.level == top.level - 1)
    expect entries <= 8
    if entries < 2 { continue }

    var planes = List<(Int, Int)>()
    for axis in Axis.all {
      for at in 0..=last_day { planes.push(weigh(Cut { axis, at }, top, below)) }
    }

    balanced = planes.filter(((fuller, _)) => {
      3 * fuller <= 2 * entries or planes.all(other => fuller <= other.0)
    })

    var trial = TreeEditor(saved, 8)
    trial.nodes.load(pages, top.root, top.level)
    (cut, chosen) = trial.choose_cut(pages, top.root, top.level)
    expect weigh(cut, top, below) == (max(chosen.low, chosen.high), chosen.forced)
    expect balanced.has(weigh(cut, top, below))
    expect balanced.all(((_, crossed)) => chosen.forced <= crossed)

    // Each split adds a page, so this counts the splits that the cut really forces.
    count_before = pages.page_count()
    _ = trial.split(edit pages, top.root, top.level, cut, :overflow(chosen))
    expect pages.page_count() == count_before + 1 + chosen.forced
    most_forced = max(most_forced, chosen.forced)
  }

  expect most_forced > 0
}

data Entries is Bytes { spots: List<Spot> = [], children: List<Link> = [] }

test "a full page of the largest numbers fits" {
  totals = Totals { unchecked: 1 << 56, survived: 1 << 56, died: 1 << 56 }
  spots = List.filled(max_spots, Spot { point: everywhere.high, totals })
  link = Link { page: 1 << 56, bounds: everywhere, totals, version: u32.max_value() }
  children = List.filled(max_children, link)
  room = page_file.max_body_size - bytes.encode(Leaf.empty(everywhere)).size
  expect bytes.encode(Entries { spots }).size <= room
  expect bytes.encode(Entries { children }).size <= room
}
