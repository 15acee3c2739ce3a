// An upper page of the tree, which divides its box among its children.
import bytes { Bytes }
import ./choice { Candidate }
import ./page_file { Address, Version }
import ./space { Axis, Bounds, Cut, Point }
import ./totals { Status, Totals, Update }

// What a parent knows of a child: its page, its box, and the totals for everything below.
pub data Link { page: Size, bounds: Bounds, totals: Totals, version: Version = 0 }

pub fn Link.address(self) -> Address { Address { page: @page, version: @version } }

// The two pages that a split leaves.
pub data Halves { cut: Cut, low: Link, high: Link }

pub type Branch { pub readonly bounds: Bounds, pub readonly children: List<Link> }
  // Child boxes cover their parent exactly, with no overlap.
  claim tiles(@bounds, @children)

// Each point of the box is in exactly one child, and no other point is in any.
pub spec fn tiles(bounds: Bounds, children: [Link]) -> Bool {
  every point: Point {
    children.count(child => child.bounds.has(point)) == if bounds.has(point) { 1 } else { 0 }
  }
}

pub data SavedBranch { bounds: Bounds, children: List<Link> }

pub Branch is Bytes

pub Branch is StandIn {
  fn stand_in(self) -> SavedBranch { SavedBranch { bounds: @bounds, children: @children } }

  fn from_stand_in(take saved: SavedBranch) -> Branch? {
    if not is_cut_from(saved.bounds, saved.children) { return none }
    Branch { bounds: saved.bounds, children: saved.children }
  }
}

// Whether cutting the box in two, again and again, can give these children. Every branch is made
// that way.
fn is_cut_from(bounds: Bounds, children: [Link]) -> Bool {
  claim if result { tiles(bounds, children) }

  if children is [only] { return only.bounds == bounds }
  edges = inner_edges(bounds, children)
  cut = edges.first_where(edge => is_clean(edge, children)) else return false
  (low, high) = bounds.halves(cut)
  is_cut_from(low, children.filter(child => child.reaches_below(cut)))
    and is_cut_from(high, children.filter(child => not child.reaches_below(cut)))
}

// Whether the cut is inside the box, along the edge where a child begins.
pub spec fn is_inner_edge(cut: Cut, bounds: Bounds, children: [Link]) -> Bool {
  bounds.straddles(cut) and any child in children { child.bounds.low.along(cut.axis) == cut.at }
}

// Some are repeated.
fn inner_edges(bounds: Bounds, children: [Link]) -> List<Cut> {
  claim every edge in result { bounds.straddles(edge) }
  claim every cut: Cut {
    if is_inner_edge(cut, bounds, children) { result.has(cut) }
  }

  var edges = List<Cut>()
  for child in children {
    invariant every edge in edges { bounds.straddles(edge) }

    for axis in Axis.all {
      edge = Cut { axis, at: child.bounds.low.along(axis) }
      if bounds.straddles(edge) { edges.push(edge) }
    }
  }

  edges
}

fn is_clean(cut: Cut, children: [Link]) -> Bool {
  children.all(child => not child.bounds.straddles(cut))
}

pub fn Link.apply(edit self, update: Update, version: Version) {
  @totals.apply(update)
  @version = version
}

fn Link.reaches_below(self, cut: Cut) -> Bool { @bounds.low.is_below(cut) }

fn Link.reaches_above(self, cut: Cut) -> Bool { not @bounds.high.is_below(cut) }

pub fn Halves.make_up(self, whole: Bounds) -> Bool {
  whole.straddles(@cut) and whole.halves(@cut) == (@low.bounds, @high.bounds)
}

// A new root, above the halves of the old one.
pub fn Branch.above(bounds: Bounds, halves: Halves) -> Branch {
  require halves.make_up(bounds)
  claim result.bounds == bounds and result.children == [halves.low, halves.high]

  Branch { bounds, children: [halves.low, halves.high] }
}

pub fn Branch.totals(self) -> Totals {
  claim every status: Status {
    result.having(status) == @children.sum(child => child.totals.having(status))
  }

  var sum = Totals {}
  for child in @children { sum.add(child.totals) }
  sum
}

// The position of the child whose box has the point.
pub fn Branch.find(self, point: Point) -> Size {
  require @bounds.has(point)

  // No seedling falls between the boxes.
  claim never panics
  claim result < @children.size and @children[result].bounds.has(point)

  @children.find_where(child => child.bounds.has(point)) else panic("the children cover the box")
}

// Notes an update that this version of the child has made.
pub fn Branch.apply(edit self, at: Size, update: Update, version: Version) {
  require at < @children.size
  claim @has_applied(old self, at, update) and @children[at].version == version

  @children[at].apply(update, version)
}

// That child's totals show the update, and no box or other total has changed.
pub spec fn Branch.has_applied(self, before: Branch, at: Int, update: Update) -> Bool {
  0 <= at < before.children.size
    and at < @children.size
    and @bounds == before.bounds
    and @children == before.children.with_item_at(at, @children[at])
    and @children[at].page == before.children[at].page
    and @children[at].bounds == before.children[at].bounds
    and every status: Status {
      @children[at].totals.having(status)
        == before.children[at].totals.having(status) + update.effect_on(status)
    }
}

pub spec fn Branch.has_replaced(self, before: Branch, at: Int, halves: Halves) -> Bool {
  0 <= at < before.children.size
    and @bounds == before.bounds
    and @children == before.children.with_item_at(at, halves.low) + [halves.high]
}

// Puts the low half in the child's place, and the high half at the end.
pub fn Branch.replace_child(edit self, at: Size, halves: Halves) {
  require at < @children.size and halves.make_up(@children[at].bounds)
  claim @has_replaced(old self, at, halves)

  @children[at] = halves.low
  @children.push(halves.high)
}

// Every cut along a child's edge, evenest first. A cut between two edges would go through at least
// the children that one along either edge does. The caller has to fill in what each would force.
pub fn Branch.candidates(self) -> List<Candidate> {
  claim every cut: Cut {
    if is_inner_edge(cut, @bounds, @children) {
      any candidate in result { candidate.cut == cut }
    }
  }

  claim every candidate in result { @is_measured_by(candidate) }

  // A full page always has a cut that relieves it.
  claim if @children.size >= 2 {
    any candidate in result {
      candidate.low < @children.size and candidate.high < @children.size
    }
  }

  proof has_a_parting_edge(self)
  cuts = Set.of(inner_edges(@bounds, @children)).keys()
  cuts.map(cut => @measure(cut)).sorted_by(candidate => candidate.fuller_half())
}

fn Branch.measure(self, cut: Cut) -> Candidate {
  low = @children.count(child => child.reaches_below(cut))
  high = @children.count(child => child.reaches_above(cut))
  Candidate { cut, low, high, forced: 0 }
}

// The cut goes through the box, and `low` and `high` count the children with a part on each side.
pub spec fn Branch.is_measured_by(self, candidate: Candidate) -> Bool {
  cut = candidate.cut
  @bounds.straddles(cut)
    and candidate.low == @children.count(child => child.bounds.low.is_below(cut))
    and candidate.high == @children.count(child => not child.bounds.high.is_below(cut))
}

// Two boxes that don't overlap lie on either side of an edge of one of them.
proof fn has_a_parting_edge(page: Branch) {
  claim if page.children.size >= 2 {
    any cut: Cut {
      is_inner_edge(cut, page.bounds, page.children)
        and page.children.count(child => child.bounds.low.is_below(cut)) < page.children.size
        and page.children.count(child => not child.bounds.high.is_below(cut)) < page.children.size
    }
  }

  if page.children.size >= 2 {
    (a, b) = (page.children[0].bounds, page.children[1].bounds)
    corner = Point {
      latitude: max(a.low.latitude, b.low.latitude),
      longitude: max(a.low.longitude, b.low.longitude),
      day: max(a.low.day, b.low.day),
    }

    prove not (a.has(corner) and b.has(corner))
    prove page.bounds.has(a.low) and page.bounds.has(b.low)
    axis: Axis = if corner.latitude > min(a.high.latitude, b.high.latitude) {
      :latitude
    } else if corner.longitude > min(a.high.longitude, b.high.longitude) {
      :longitude
    } else {
      :day
    }

    cut = Cut { axis, at: corner.along(axis) }
    prove is_inner_edge(cut, page.bounds, page.children)
    prove page.children.count(child => child.bounds.low.is_below(cut)) < page.children.size
    prove page.children.count(child => not child.bounds.high.is_below(cut)) < page.children.size
  }
}

// Returns the low half and the high half. Any child in the cut's way has to be split first.
pub fn Branch.split(self, cut: Cut) -> (Branch, Branch) {
  require @bounds.straddles(cut) and is_clean(cut, @children)
  claim (result.0.bounds, result.1.bounds) == @bounds.halves(cut)

  // No child is lost, repeated or changed.
  claim is_permutation(result.0.children + result.1.children, @children)

  (low, high) = @bounds.halves(cut)
  (
    Branch { bounds: low, children: @children.filter(child => child.reaches_below(cut)) },
    Branch { bounds: high, children: @children.filter(child => not child.reaches_below(cut)) },
  )
}

pub proof fn encloses_child(page: Branch, child: Link) {
  require page.children.has(child)
  claim page.bounds.has(child.bounds.low) and page.bounds.has(child.bounds.high)
}

pub proof fn children_are_apart(page: Branch, a: Int, b: Int) {
  require 0 <= a < page.children.size and 0 <= b < page.children.size and a != b
  claim every point: Point {
    not (page.children[a].bounds.has(point) and page.children[b].bounds.has(point))
  }
}
