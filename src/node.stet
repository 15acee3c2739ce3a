// A page of the tree, of either kind.
import ./branch { Branch, Link }
import ./choice { Candidate }
import ./leaf { Leaf }
import ./page_file { Version }
import ./space { Bounds, Cut }
import ./totals { Status }

// Leaves are at level 0. A branch's level isn't saved, but follows from its depth.
pub type Node = leaf(Leaf) | branch(Branch, Size)

pub fn Node.level(self) -> Size {
  match self {
    :leaf(_) => 0
    :branch(_, level) => level
  }
}

pub fn Node.bounds(self) -> Bounds {
  match self {
    :leaf(page) => page.bounds
    :branch(page, _) => page.bounds
  }
}

pub fn Node.entry_count(self) -> Size {
  match self {
    :leaf(page) => page.spots.size
    :branch(page, _) => page.children.size
  }
}

pub spec fn Node.total(self, status: Status) -> Int {
  match self {
    :leaf(page) => leaf.tally(page.spots, space.everywhere, status)
    :branch(page, _) => page.children.sum(child => child.totals.having(status))
  }
}

pub fn Node.link(self, page: Size, version: Version) -> Link {
  claim result.page == page and result.bounds == @bounds()
  claim every status: Status { result.totals.having(status) == @total(status) }

  totals = match self {
    :leaf(contents) => contents.totals()
    :branch(contents, _) => contents.totals()
  }

  Link { page, bounds: @bounds(), totals, version }
}

pub spec fn Node.is_measured_by(self, candidate: Candidate) -> Bool {
  (low, high) = @sides(candidate.cut)
  @bounds().straddles(candidate.cut) and candidate.low == low and candidate.high == high
}

// The entries that each half would have. A child that's cut counts in both.
pub spec fn Node.sides(self, cut: Cut) -> (Int, Int) {
  match self {
    :leaf(page) => (
      page.spots.count(spot => spot.point.is_below(cut)),
      page.spots.count(spot => not spot.point.is_below(cut)),
    )
    :branch(page, _) => (
      page.children.count(child => child.bounds.low.is_below(cut)),
      page.children.count(child => not child.bounds.high.is_below(cut)),
    )
  }
}

// The caller has to fill in what each would force.
pub fn Node.candidates(self) -> List<Candidate> {
  claim every candidate in result { @is_measured_by(candidate) }
  claim if @entry_count() >= 2 and not (self is :leaf(page) and not page.has_distinct_spots()) {
    any candidate in result { candidate.relieves(@entry_count()) }
  }

  match self {
    :leaf(page) => page.candidates()
    :branch(page, _) => page.candidates()
  }
}

// Returns the low half and the high half. Any child in the cut's way has to be split first.
pub fn Node.split(self, cut: Cut) -> (Node, Node) {
  claim @is_dealt_into(result.0, result.1, cut)
  claim result.0.entry_count() == @sides(cut).0 and result.1.entry_count() == @sides(cut).1
  claim if self is :branch(page, _) {
    every child in page.children { not child.bounds.straddles(cut) }
  }

  match self {
    :leaf(page) => {
      (low, high) = page.split(cut)
      (:leaf(low), :leaf(high))
    }
    :branch(page, level) => {
      (low, high) = page.split(cut)
      (:branch(low, level), :branch(high, level))
    }
  }
}

// The two have this page's box and its entries between them.
pub spec fn Node.is_dealt_into(self, low: Node, high: Node, cut: Cut) -> Bool {
  @bounds().straddles(cut)
    and @bounds().halves(cut) == (low.bounds(), high.bounds())
    and match self {
      :leaf(whole) => low is :leaf(a)
        and high is :leaf(b)
        and (not whole.has_distinct_spots() or (a.has_distinct_spots() and b.has_distinct_spots()))
        and every area: Bounds {
          every status: Status {
            leaf.tally(a.spots, area, status) + leaf.tally(b.spots, area, status)
              == leaf.tally(whole.spots, area, status)
          }
        }
      :branch(whole, level) => low is :branch(a, _)
        and high is :branch(b, _)
        and low.level() == level
        and high.level() == level
        and is_permutation(a.children + b.children, whole.children)
    }
}
