// A page of the tree, of either kind.
import ./branch { Branch, Link }
import ./choice { Candidate }
import ./leaf { Leaf }
import ./page_file { Version }
import ./space { Bounds, Cut }

// Leaves are at level 0. A branch's level isn't saved, but follows from its depth.
pub type Node = leaf(Leaf) | branch(Branch, Size)

pub fn Node.level(self) -> Size {
  match self {
    :leaf(_) => 0
    :branch(_, level) => level
  }
}

pub fn Node.bounds(self) -> Bounds {
  match self {
    :leaf(page) => page.bounds
    :branch(page, _) => page.bounds
  }
}

pub fn Node.entry_count(self) -> Size {
  match self {
    :leaf(page) => page.spots.size
    :branch(page, _) => page.children.size
  }
}

pub fn Node.link(self, page: Size, version: Version) -> Link {
  totals = match self {
    :leaf(contents) => contents.totals()
    :branch(contents, _) => contents.totals()
  }

  Link { page, bounds: @bounds(), totals, version }
}

pub spec fn Node.is_measured_by(self, candidate: Candidate) -> Bool {
  match self {
    :leaf(page) => page.is_measured_by(candidate)
    :branch(page, _) => page.is_measured_by(candidate)
  }
}

// The caller has to fill in what each would force.
pub fn Node.candidates(self) -> List<Candidate> {
  match self {
    :leaf(page) => page.candidates()
    :branch(page, _) => page.candidates()
  }
}

// Returns the low half and the high half. Any child in the cut's way has to be split first.
pub fn Node.split(self, cut: Cut) -> (Node, Node) {
  match self {
    :leaf(page) => {
      (low, high) = page.split(cut)
      (:leaf(low), :leaf(high))
    }
    :branch(page, level) => {
      (low, high) = page.split(cut)
      (:branch(low, level), :branch(high, level))
    }
  }
}
