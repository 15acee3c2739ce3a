// Reads the K-D-B tree. Its leaves are all at level 0.
import ./branch { Branch, Link }
import ./leaf { Leaf }
import ./page_file { Damaged, PageFile }
import ./space { Bounds }
import ./totals { Totals }

pub data Tree { root: Link, level: Size }

// A page is accepted only if it has the box and the totals that its parent says it has.
pub fn read_leaf(pages: PageFile, link: Link) -> Leaf {
  page = pages.read<Leaf>(link.page)
  if page.bounds != link.bounds or page.totals() != link.totals { fail Damaged.page(link.page) }
  page
}

pub fn read_branch(pages: PageFile, link: Link) -> Branch {
  page = pages.read<Branch>(link.page)
  if page.bounds != link.bounds or page.totals() != link.totals { fail Damaged.page(link.page) }
  page
}

// Reads only the pages whose boxes are partly in the area and partly out of it.
pub fn Tree.count(self, pages: PageFile, area: Bounds) -> Totals {
  if not area.overlaps(@root.bounds) { return Totals {} }
  if area.encloses(@root.bounds) { return @root.totals }
  if @level == 0 { return read_leaf(pages, @root).count(area) }

  page = read_branch(pages, @root)
  var sum = Totals {}
  for child in page.children {
    sum.add(Tree { root: child, level: @level - 1 }.count(pages, area))
  }

  sum
}
