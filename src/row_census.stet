// What a report's figures should be. Only claims use this, and none of it is compiled.
import ./atlas { Area }
import ./branch { Link }
import ./holding { row_of }
import ./leaf { Spot }
import ./soundness { Nodes, census, is_sound_link }
import ./space { Bounds, Point }
import ./totals { Status, Totals }

// One number in a report.
pub spec data Figure { row: Int, status: Status }

pub spec fn Figure.of(self, rows: [Totals]) -> Int {
  if 0 <= @row < rows.size { rows[@row].having(@status) } else { 0 }
}

// Checks each of these seedlings against the period and the outlines.
pub spec fn among(spots: [Spot], areas: [Area], period: Bounds, figure: Figure) -> Int {
  spots.sum(spot => {
    if period.has(spot.point) and row_of(areas, spot.point) == figure.row {
      spot.totals.having(figure.status)
    } else {
      0
    }
  })
}

// Checks every seedling below a page. It pays no attention to boxes, or to upper pages' totals.
pub spec fn below(
  nodes: Nodes,
  page: Size,
  level: Int,
  areas: [Area],
  period: Bounds,
  figure: Figure,
) -> Int {
  decreases max(level, 0)

  match nodes.get(page) {
    some(:leaf(contents)) => among(contents.spots, areas, period, figure)
    some(:branch(contents, _)) if level > 0 =>
      contents.children.sum(child => below(nodes, child.page, level - 1, areas, period, figure))
    else => 0
  }
}

pub spec fn misses(box: Bounds, areas: [Area], period: Bounds, row: Int) -> Bool {
  every point: Point {
    if box.has(point) and period.has(point) { row_of(areas, point) != row }
  }
}

pub spec fn is_all_in(box: Bounds, areas: [Area], row: Int) -> Bool {
  every point: Point {
    if box.has(point) { row_of(areas, point) == row }
  }
}

// A row gets nothing from a box that's outside it, and all that's in a box that's inside it.
pub spec fn follows_from_box(
  nodes: Nodes,
  link: Link,
  level: Int,
  areas: [Area],
  period: Bounds,
  figure: Figure,
) -> Bool {
  found = below(nodes, link.page, level, areas, period, figure)
  (not misses(link.bounds, areas, period, figure.row) or found == 0)
    and (not is_all_in(link.bounds, areas, figure.row)
      or found == census(nodes, link.page, level, period, figure.status))
}

pub proof fn box_decides(
  nodes: Nodes,
  link: Link,
  level: Int,
  areas: [Area],
  period: Bounds,
  figure: Figure,
) {
  require is_sound_link(nodes, link, level)
  decreases max(level, 0)
  claim follows_from_box(nodes, link, level, areas, period, figure)

  if nodes.get(link.page) is some(:branch(contents, _)) {
    prove every child in contents.children {
      (if misses(link.bounds, areas, period, figure.row) {
        below(nodes, child.page, level - 1, areas, period, figure) == 0
      })
        and if is_all_in(link.bounds, areas, figure.row) {
          below(nodes, child.page, level - 1, areas, period, figure)
            == census(nodes, child.page, level - 1, period, figure.status)
        }
    } by {
      box_decides(nodes, child, level - 1, areas, period, figure)
    }
  }
}

// Whether some leaf below the page has seedlings at the point.
pub spec fn is_planted(nodes: Nodes, page: Size, level: Int, point: Point) -> Bool {
  decreases max(level, 0)

  match nodes.get(page) {
    some(:leaf(contents)) => contents.spots.any(spot => spot.point == point)
    some(:branch(contents, _)) if level > 0 =>
      contents.children.any(child => is_planted(nodes, child.page, level - 1, point))
    else => false
  }
}

pub proof fn is_planted_in_box(nodes: Nodes, link: Link, level: Int, point: Point) {
  require is_sound_link(nodes, link, level)
  decreases max(level, 0)
  claim if is_planted(nodes, link.page, level, point) { link.bounds.has(point) }

  if nodes.get(link.page) is some(:branch(contents, _)) {
    prove every child in contents.children {
      if is_planted(nodes, child.page, level - 1, point) { link.bounds.has(point) }
    } by {
      is_planted_in_box(nodes, child, level - 1, point)
    }
  }
}
