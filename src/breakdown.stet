// Counts a period's seedlings by area, and finds where each area's are.
import ./atlas { Area, Atlas }
import ./page_file { PageFile }
import ./space { Bounds, Point }
import ./totals { Totals }
import ./tree { Tree, read_branch, read_leaf }

// There's a row for each area, and then one for what's elsewhere.
pub data Breakdown { rows: List<Totals>, total: Totals }

pub fn count(top: Tree, pages: PageFile, areas: [Area], period: Bounds) -> Breakdown {
  var rows = List.filled(areas.size + 1, Totals {}), total = Totals {}
  add_below(top, pages, Atlas(areas), period, edit rows)
  for row in rows { total.add(row) }
  Breakdown { rows, total }
}

// Reads only the pages whose boxes meet a border, or an end of the period.
fn add_below(top: Tree, pages: PageFile, wider: Atlas, period: Bounds, edit rows: List<Totals>) {
  if not period.overlaps(top.root.bounds) { return }
  map = wider.within(top.root.bounds)
  if map.only_row() is some(row) {
    rows[row].add(top.count(pages, period))
  } else if top.level == 0 {
    for spot in read_leaf(pages, top.root).spots {
      if period.has(spot.point) { rows[map.row_of(spot.point)].add(spot.totals) }
    }
  } else {
    for child in read_branch(pages, top.root).children {
      add_below(Tree { root: child, level: top.level - 1 }, pages, map, period, edit rows)
    }
  }
}

// The points of the seedlings that one row counts. It reads only the pages that may have some.
pub fn points_of(
  top: Tree,
  pages: PageFile,
  wider: Atlas,
  period: Bounds,
  row: Size,
) -> List<Point> {
  if not period.overlaps(top.root.bounds) { return [] }
  map = wider.within(top.root.bounds)
  if not map.may_give(row) { return [] }
  if top.level == 0 {
    in_leaf = read_leaf(pages, top.root).spots.map(spot => spot.point)
    return in_leaf.filter(point => period.has(point) and map.row_of(point) == row)
  }

  var points = List<Point>()
  for child in read_branch(pages, top.root).children {
    points.append(points_of(Tree { root: child, level: top.level - 1 }, pages, map, period, row))
  }

  points
}
