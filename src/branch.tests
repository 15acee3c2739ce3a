import bytes
import ./samples { cube, point }

fn link(bounds: Bounds) -> Link { Link { page: 0, bounds, totals: Totals {} } }

fn halves_of(bounds: Bounds, cut: Cut) -> Halves {
  (low, high) = bounds.halves(cut)
  Halves { cut, low: link(low), high: link(high) }
}

fn north_and_south() -> Branch {
  Branch.above(cube(0, 9), halves_of(cube(0, 9), Cut { axis: :latitude, at: 5 }))
}

fn Branch.cut_child(edit self, at: Size, cut: Cut) {
  @replace_child(at, halves_of(@children[at].bounds, cut))
}

test "a child in a cut's way counts in both halves" {
  var page = north_and_south()
  page.cut_child(0, Cut { axis: :day, at: 3 })
  expect page.candidates() == [
    Candidate { cut: Cut { axis: :latitude, at: 5 }, low: 2, high: 1, forced: 0 },
    Candidate { cut: Cut { axis: :day, at: 3 }, low: 2, high: 2, forced: 0 },
  ]
  expect page.find(point(4, 9, 3)) == 2

  (south, north) = page.split(Cut { axis: :latitude, at: 5 })
  expect south.children.size == 2 and north.children.size == 1
}

type Inside = Int where 1 <= it <= 9

test "every branch that cuts can make reads back" (cuts: List<(u8, Axis, Inside)>) {
  var page = north_and_south()
  for (which, axis, at) in cuts {
    child = Int(which) % page.children.size
    cut = Cut { axis, at }
    if page.children[child].bounds.straddles(cut) { page.cut_child(child, cut) }
  }

  expect bytes.try_decode<Branch>(bytes.encode(page)) == page

  // So do its halves, whichever cut it's split by.
  for candidate in page.candidates() {
    var cleared = copy page
    for at, child in page.children {
      if child.bounds.straddles(candidate.cut) { cleared.cut_child(at, candidate.cut) }
    }

    (low, high) = cleared.split(candidate.cut)
    for half in [low, high] { expect bytes.try_decode<Branch>(bytes.encode(half)) == half }
  }
}

// Whether a branch over days 0 to 9 is accepted, if its children have these first and last days.
fn is_accepted(days: [(Int, Int)]) -> Bool {
  children =
    days.map(((first, last)) => link(Bounds { low: point(0, 0, first), high: point(9, 9, last) }))
  Branch.from_stand_in(SavedBranch { bounds: cube(0, 9), children }) is not none
}

test "a saved branch with a gap, an overlap or an overhang is refused" {
  expect is_accepted([(0, 4), (5, 9)])
  expect not is_accepted([])
  expect not is_accepted([(0, 3), (5, 9)])
  expect not is_accepted([(0, 5), (5, 9)])
  expect not is_accepted([(0, 4), (5, 10)])
  expect not is_accepted([(0, 4), (5, 9), (5, 9)])
}
