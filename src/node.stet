// A page of the tree, of either kind.
import ./branch { Branch }
import ./leaf { Leaf }
import ./space { Bounds }

// Leaves are at level 0. A branch's level isn't saved, but follows from its depth.
pub type Node = leaf(Leaf) | branch(Branch, Size)

pub fn Node.bounds(self) -> Bounds {
  match self {
    :leaf(page) => page.bounds
    :branch(page, _) => page.bounds
  }
}
