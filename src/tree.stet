// Reads the K-D-B tree. Its leaves are all at level 0.
import ./branch { Branch, Link }
import ./leaf { Leaf }
import ./page_file { Damaged, PageFile }
import ./soundness { Nodes, census, is_sound_link }
import ./space { Bounds, everywhere }
import ./totals { Status, Totals }

pub data Tree { root: Link, level: Size }

// A tree with no seedlings, and the leaf that has to be saved as this page.
pub fn Tree.empty(page: Size) -> (Tree, Leaf) {
  claim is_sound_link(Nodes().with_entry(page, :leaf(result.1)), result.0.root, result.0.level)
  claim result.0.root.bounds == everywhere and result.1.spots.is_empty()

  root = Link { page, bounds: everywhere, totals: Totals {} }
  (Tree { root, level: 0 }, Leaf.empty(everywhere))
}

// A page is accepted only if it has the box and the totals that its parent says it has.
pub fn read_leaf(pages: PageFile, link: Link) -> Leaf {
  page = pages.read<Leaf>(link.address())
  if page.bounds != link.bounds or page.totals() != link.totals { fail Damaged.page(link.page) }
  page
}

pub fn read_branch(pages: PageFile, link: Link) -> Branch {
  page = pages.read<Branch>(link.address())
  if page.bounds != link.bounds or page.totals() != link.totals { fail Damaged.page(link.page) }
  page
}

// Every change writes the root's page, so this fails if the tree has changed since.
pub fn Tree.check_root(self, pages: PageFile) {
  if @level == 0 { _ = read_leaf(pages, @root) } else { _ = read_branch(pages, @root) }
}

// Visits each box, as the root of its own tree, and then the boxes inside it.
pub fn Tree.for_each_box<E>(self, pages: PageFile, visit: fn(Tree) fails E) {
  visit(self)
  if @level == 0 { return }
  for child in read_branch(pages, @root).children {
    Tree { root: child, level: @level - 1 }.for_each_box(pages, visit)
  }
}

// Each page that has been read is the one that `saved` has in that place.
pub spec fn was_read_from(saved: Nodes) -> Bool {
  (every read_leaf(_, link) returned page {
    saved.get(link.page) is some(:leaf(its)) and its == page
  })
    and every read_branch(_, link) returned page {
      saved.get(link.page) is some(:branch(its, _)) and its == page
    }
}

// Reads only the pages whose boxes are partly in the area and partly out of it.
pub fn Tree.count(self, pages: PageFile, area: Bounds) -> Totals {
  // In a sound tree, the count matches checking every seedling.
  claim every saved: Nodes {
    every status: Status {
      if succeeds and is_sound_link(saved, @root, @level) and was_read_from(saved) {
        result.having(status) == census(saved, @root.page, @level, area, status)
      }
    }
  }

  prove every saved: Nodes {
    every status: Status {
      if is_sound_link(saved, @root, @level) {
        found = census(saved, @root.page, @level, area, status)
        (area.overlaps(@root.bounds) or found == 0)
          and (not area.encloses(@root.bounds) or found == @root.totals.having(status))
      }
    }
  } by {
    soundness.stays_in_its_box(saved, @root, @level, area, status)
  }

  if not area.overlaps(@root.bounds) { return Totals {} }
  if area.encloses(@root.bounds) { return @root.totals }
  if @level == 0 { return read_leaf(pages, @root).count(area) }

  page = read_branch(pages, @root)
  var sum = Totals {}
  for at, child in page.children {
    invariant every saved: Nodes {
      every status: Status {
        if is_sound_link(saved, @root, @level) and was_read_from(saved) {
          sum.having(status)
            == page.children[..at].sum(done => census(saved, done.page, @level - 1, area, status))
        }
      }
    }

    sum.add(Tree { root: child, level: @level - 1 }.count(pages, area))
  }

  sum
}
