// Reads the K-D-B tree. Its leaves are all at level 0.
import ./branch { Branch, Link }
import ./leaf { Leaf, Spot }
import ./page_file { Damaged, PageFile }
import ./space { Bounds }
import ./totals { Status, Totals }

pub data Tree { root: Link, level: Size }

// A page is accepted only if it has the box and the totals that its parent says it has.
pub fn read_leaf(pages: PageFile, link: Link) -> Leaf {
  page = pages.read<Leaf>(link.address())
  if page.bounds != link.bounds or page.totals() != link.totals { fail Damaged.page(link.page) }
  page
}

pub fn read_branch(pages: PageFile, link: Link) -> Branch {
  page = pages.read<Branch>(link.address())
  if page.bounds != link.bounds or page.totals() != link.totals { fail Damaged.page(link.page) }
  page
}

// Every change writes the root's page, so this fails if the tree has changed since.
pub fn Tree.check_root(self, pages: PageFile) {
  if @level == 0 { _ = read_leaf(pages, @root) } else { _ = read_branch(pages, @root) }
}

// Visits each box, as the root of its own tree, and then the boxes inside it.
pub fn Tree.for_each_box<E>(self, pages: PageFile, visit: fn(Tree) fails E) {
  visit(self)
  if @level == 0 { return }
  for child in read_branch(pages, @root).children {
    Tree { root: child, level: @level - 1 }.for_each_box(pages, visit)
  }
}

// Checks every seedling, and counts those with the status that are in both the box and the area.
spec fn census(seedlings: [Spot], bounds: Bounds, area: Bounds, status: Status) -> Int {
  seedlings.sum(spot => {
    if bounds.has(spot.point) and area.has(spot.point) { spot.totals.having(status) } else { 0 }
  })
}

spec fn is_true_to(link: Link, seedlings: [Spot], status: Status) -> Bool {
  link.totals.having(status) == census(seedlings, link.bounds, link.bounds, status)
}

// Each page that has been read tells the truth about these seedlings.
spec fn pages_are_true_to(seedlings: [Spot], area: Bounds, status: Status) -> Bool {
  (every read_branch(_, _) returned page {
    every child in page.children { is_true_to(child, seedlings, status) }
  })
    and every read_leaf(_, _) returned page {
      leaf.tally(page.spots, area, status) == census(seedlings, page.bounds, area, status)
    }
}

// Reads only the pages whose boxes are partly in the area and partly out of it.
pub fn Tree.count(self, pages: PageFile, area: Bounds) -> Totals {
  // If the pages are right, the count matches checking every seedling.
  claim every seedlings: List<Spot> {
    every status: Status {
      if succeeds
          and is_true_to(@root, seedlings, status)
          and pages_are_true_to(seedlings, area, status) {
        result.having(status) == census(seedlings, @root.bounds, area, status)
      }
    }
  }

  if not area.overlaps(@root.bounds) { return Totals {} }
  if area.encloses(@root.bounds) { return @root.totals }
  if @level == 0 { return read_leaf(pages, @root).count(area) }

  page = read_branch(pages, @root)
  var sum = Totals {}
  for at, child in page.children {
    invariant every seedlings: List<Spot> {
      every status: Status {
        if pages_are_true_to(seedlings, area, status) {
          sum.having(status)
            == page.children[..at].sum(done => census(seedlings, done.bounds, area, status))
        }
      }
    }

    sum.add(Tree { root: child, level: @level - 1 }.count(pages, area))
  }

  prove every seedlings: List<Spot> {
    every status: Status {
      page.children.sum(child => census(seedlings, child.bounds, area, status))
        == census(seedlings, page.bounds, area, status)
    }
  } by {
    tiles_add_up(seedlings, page, area, status)
  }

  sum
}

// Each seedling in a branch's box is counted by exactly one child.
proof fn tiles_add_up(seedlings: [Spot], page: Branch, area: Bounds, status: Status) {
  claim page.children.sum(child => census(seedlings, child.bounds, area, status))
    == census(seedlings, page.bounds, area, status)

  if seedlings.last() is some(spot) {
    earlier = seedlings[..seedlings.size - 1]
    tiles_add_up(earlier, page, area, status)
    counted_by_each_holder(earlier, spot, page.children, area, status)
  }
}

// One more spot is counted once for each child whose box has it.
proof fn counted_by_each_holder(
  earlier: [Spot],
  spot: Spot,
  children: [Link],
  area: Bounds,
  status: Status,
) {
  claim children.sum(child => census(earlier + [spot], child.bounds, area, status))
    == children.sum(child => census(earlier, child.bounds, area, status))
      + leaf.tally([spot], area, status) * children.count(child => child.bounds.has(spot.point))

  if not children.is_empty() {
    counted_by_each_holder(earlier, spot, children[..children.size - 1], area, status)
  }
}
