// What it means for a whole tree to be right. Only claims use this, and none of it is compiled.
import ./branch { Link }
import ./leaf
import ./node { Node }
import ./space { Bounds, Cut, everywhere }
import ./totals { Status }

// All of a tree's pages, by number.
pub type Nodes = SpecMap<Size, Node>

// Checks every seedling below a page, and counts those in the area that have the status. It pays
// no attention to boxes, or to the totals on upper pages.
pub spec fn census(nodes: Nodes, page: Size, level: Int, area: Bounds, status: Status) -> Int {
  decreases max(level, 0)

  match nodes.get(page) {
    some(:leaf(contents)) => leaf.tally(contents.spots, area, status)
    some(:branch(contents, _)) if level > 0 =>
      contents.children.sum(child => census(nodes, child.page, level - 1, area, status))
    else => 0
  }
}

// The pages below this one, at any depth, that the cut goes through.
pub spec fn crossed(nodes: Nodes, page: Size, level: Int, cut: Cut) -> Int {
  decreases max(level, 0)

  match nodes.get(page) {
    some(:branch(contents, _)) if level > 0 => contents.children.sum(child => {
      if child.bounds.straddles(cut) { 1 + crossed(nodes, child.page, level - 1, cut) } else { 0 }
    })
    else => 0
  }
}

// The link has its page's box, and the totals of the seedlings below that page.
pub spec fn describes(nodes: Nodes, link: Link, level: Int) -> Bool {
  nodes.get(link.page) is some(found) and found.bounds() == link.bounds and every status: Status {
    link.totals.having(status) == census(nodes, link.page, level, everywhere, status)
  }
}

// Every link below this page is true, and every leaf is at level 0.
pub spec fn is_sound(nodes: Nodes, page: Size, level: Int) -> Bool {
  decreases max(level, 0)

  match nodes.get(page) {
    some(:leaf(contents)) => level == 0 and contents.has_distinct_spots()
    some(:branch(contents, its_level)) => level > 0
      and its_level == level
      and every child in contents.children {
        describes(nodes, child, level - 1) and is_sound(nodes, child.page, level - 1)
      }
    none => false
  }
}

pub spec fn is_sound_link(nodes: Nodes, link: Link, level: Int) -> Bool {
  describes(nodes, link, level) and is_sound(nodes, link.page, level)
}

// Every seedling below a link is in its box, which is why a count can stop there.
pub proof fn stays_in_its_box(nodes: Nodes, link: Link, level: Int, area: Bounds, status: Status) {
  require is_sound_link(nodes, link, level)
  decreases max(level, 0)
  claim if not area.overlaps(link.bounds) { census(nodes, link.page, level, area, status) == 0 }
  claim if area.encloses(link.bounds) {
    census(nodes, link.page, level, area, status) == link.totals.having(status)
  }

  if nodes.get(link.page) is some(:branch(contents, _)) {
    prove every child in contents.children { link.bounds.encloses(child.bounds) }

    prove every child in contents.children {
      (if not area.overlaps(link.bounds) {
        census(nodes, child.page, level - 1, area, status) == 0
      })
        and if area.encloses(link.bounds) {
          census(nodes, child.page, level - 1, area, status)
            == census(nodes, child.page, level - 1, everywhere, status)
        }
    } by {
      stays_in_its_box(nodes, child, level - 1, area, status)
    }
  }
}
