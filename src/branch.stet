// An upper page of the tree, which divides its box among its children.
import bytes { Bytes }
import ./choice { Candidate }
import ./page_file { Address, Version }
import ./space { Axis, Bounds, Cut, Point }
import ./totals { Status, Totals, Update }

// What a parent knows of a child: its page, its box, and the totals for everything below.
pub data Link { page: Size, bounds: Bounds, totals: Totals, version: Version = 0 }

pub fn Link.address(self) -> Address { Address { page: @page, version: @version } }

// The two pages that a split leaves.
pub data Halves { cut: Cut, low: Link, high: Link }

pub type Branch { pub readonly bounds: Bounds, pub readonly children: List<Link> }
  // Child boxes cover their parent exactly, with no overlap.
  claim tiles(@bounds, @children)

// Each point of the box is in exactly one child, and no other point is in any.
pub spec fn tiles(bounds: Bounds, children: [Link]) -> Bool {
  every point: Point {
    children.count(child => child.bounds.has(point)) == if bounds.has(point) { 1 } else { 0 }
  }
}

pub data SavedBranch { bounds: Bounds, children: List<Link> }

pub Branch is Bytes

pub Branch is StandIn {
  fn stand_in(self) -> SavedBranch { SavedBranch { bounds: @bounds, children: @children } }

  fn from_stand_in(take saved: SavedBranch) -> Branch? {
    if not is_cut_from(saved.bounds, saved.children) { return none }
    Branch { bounds: saved.bounds, children: saved.children }
  }
}

// Whether cutting the box in two, again and again, can give these children. Every branch is made
// that way.
fn is_cut_from(bounds: Bounds, children: [Link]) -> Bool {
  claim if result { tiles(bounds, children) }

  if children is [only] { return only.bounds == bounds }
  edges = inner_edges(bounds, children)
  cut = edges.first_where(edge => is_clean(edge, children)) else return false
  (low, high) = bounds.halves(cut)
  is_cut_from(low, children.filter(child => child.reaches_below(cut)))
    and is_cut_from(high, children.filter(child => not child.reaches_below(cut)))
}

// The planes inside the box where a child begins, some of them repeated.
fn inner_edges(bounds: Bounds, children: [Link]) -> List<Cut> {
  var edges = List<Cut>()
  for child in children {
    for axis in Axis.all {
      edge = Cut { axis, at: child.bounds.low.along(axis) }
      if bounds.straddles(edge) { edges.push(edge) }
    }
  }

  edges
}

fn is_clean(cut: Cut, children: [Link]) -> Bool {
  children.all(child => not child.bounds.straddles(cut))
}

pub fn Link.apply(edit self, update: Update, version: Version) {
  @totals.apply(update)
  @version = version
}

fn Link.reaches_below(self, cut: Cut) -> Bool { @bounds.low.is_below(cut) }

fn Link.reaches_above(self, cut: Cut) -> Bool { not @bounds.high.is_below(cut) }

fn Halves.make_up(self, whole: Bounds) -> Bool {
  whole.straddles(@cut) and whole.halves(@cut) == (@low.bounds, @high.bounds)
}

// A new root, above the halves of the old one.
pub fn Branch.above(bounds: Bounds, halves: Halves) -> Branch {
  require halves.make_up(bounds)

  Branch { bounds, children: [halves.low, halves.high] }
}

pub fn Branch.totals(self) -> Totals {
  claim every status: Status {
    result.having(status) == @children.sum(child => child.totals.having(status))
  }

  var sum = Totals {}
  for child in @children { sum.add(child.totals) }
  sum
}

// The position of the child whose box has the point.
pub fn Branch.find(self, point: Point) -> Size {
  require @bounds.has(point)

  // No seedling falls between the boxes.
  claim never panics
  claim result < @children.size and @children[result].bounds.has(point)

  @children.find_where(child => child.bounds.has(point)) else panic("the children cover the box")
}

// Notes an update that this version of the child has made.
pub fn Branch.apply(edit self, at: Size, update: Update, version: Version) {
  @children[at].apply(update, version)
}

// Puts the low half in the child's place, and the high half at the end.
pub fn Branch.replace_child(edit self, at: Size, halves: Halves) {
  require at < @children.size and halves.make_up(@children[at].bounds)

  @children[at] = halves.low
  @children.push(halves.high)
}

// Every cut along a child's edge, evenest first. A cut between two edges would go through at least
// the children that one along either edge does. `forced` counts the splits that a cut would force.
pub fn Branch.candidates<E>(self, forced: fn(Cut) -> Size fails E) -> List<Candidate> {
  var found = List<Candidate>()
  for cut in Set.of(inner_edges(@bounds, @children)) {
    low = @children.count(child => child.reaches_below(cut))
    high = @children.count(child => child.reaches_above(cut))
    found.push(Candidate { cut, low, high, forced: forced(cut) })
  }

  found.sorted_by(candidate => candidate.fuller_half())
}

// Returns the low half and the high half. Any child in the cut's way has to be split first.
pub fn Branch.split(self, cut: Cut) -> (Branch, Branch) {
  require @bounds.straddles(cut) and is_clean(cut, @children)
  claim (result.0.bounds, result.1.bounds) == @bounds.halves(cut)

  // No child is lost, repeated or changed.
  claim is_permutation(result.0.children + result.1.children, @children)

  (low, high) = @bounds.halves(cut)
  (
    Branch { bounds: low, children: @children.filter(child => child.reaches_below(cut)) },
    Branch { bounds: high, children: @children.filter(child => not child.reaches_below(cut)) },
  )
}
