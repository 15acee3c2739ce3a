// Counts a period's seedlings by area, and finds where each area's are.
import ./atlas { Area, Atlas }
import ./branch
import ./holding
import ./leaf { Leaf }
import ./page_file { PageFile }
import ./row_census { Figure }
import ./soundness { Nodes, census, is_sound_link }
import ./space { Bounds, Point }
import ./totals { Status, Totals }
import ./tree { Tree, read_branch, read_leaf, was_read_from }

// There's a row for each area, and then one for what's elsewhere.
pub data Breakdown { rows: List<Totals>, total: Totals }

// The tree is sound, and the pages that have been read are its own.
spec fn is_trusted(top: Tree, saved: Nodes) -> Bool {
  is_sound_link(saved, top.root, top.level) and was_read_from(saved)
}

pub fn count(top: Tree, pages: PageFile, areas: [Area], period: Bounds) -> Breakdown {
  claim if succeeds { result.rows.size == areas.size + 1 }

  // Each row is what we'd get by checking every seedling against the outlines.
  claim every saved: Nodes {
    every figure: Figure {
      if succeeds and is_trusted(top, saved) {
        figure.of(result.rows)
          == row_census.below(saved, top.root.page, top.level, areas, period, figure)
      }
    }
  }

  // The rows add up to the total, which has each seedling of the period once, as a count does.
  claim every status: Status {
    if succeeds { result.total.having(status) == sum_of(result.rows, status) }
  }

  claim every saved: Nodes {
    every status: Status {
      if succeeds and is_trusted(top, saved) {
        result.total.having(status) == census(saved, top.root.page, top.level, period, status)
      }
    }
  }

  var rows = List.filled(areas.size + 1, Totals {}), total = Totals {}
  add_below(top, pages, Atlas(areas), period, edit rows)
  for row in rows { total.add(row) }
  Breakdown { rows, total }
}

spec fn sum_of(rows: [Totals], status: Status) -> Int { rows.sum(row => row.having(status)) }

// Reads only the pages whose boxes meet a border, or an end of the period.
fn add_below(top: Tree, pages: PageFile, wider: Atlas, period: Bounds, edit rows: List<Totals>) {
  proved require wider.is_true_in(top.root.bounds)
  claim rows.size == old rows.size
  claim every saved: Nodes {
    every figure: Figure {
      if succeeds and is_trusted(top, saved) {
        figure.of(rows)
          == figure.of(old rows)
            + row_census.below(saved, top.root.page, top.level, wider.areas, period, figure)
      }
    }
  }

  claim every saved: Nodes {
    every status: Status {
      if succeeds and is_trusted(top, saved) {
        sum_of(rows, status)
          == sum_of(old rows, status) + census(saved, top.root.page, top.level, period, status)
      }
    }
  }

  prove every saved: Nodes {
    every figure: Figure {
      if is_sound_link(saved, top.root, top.level) {
        row_census.follows_from_box(saved, top.root, top.level, wider.areas, period, figure)
      }
    }
  } by {
    row_census.box_decides(saved, top.root, top.level, wider.areas, period, figure)
  }

  prove every saved: Nodes {
    every status: Status {
      if is_sound_link(saved, top.root, top.level) and not period.overlaps(top.root.bounds) {
        census(saved, top.root.page, top.level, period, status) == 0
      }
    }
  } by {
    soundness.stays_in_its_box(saved, top.root, top.level, period, status)
  }

  if not period.overlaps(top.root.bounds) { return }
  map = wider.within(top.root.bounds)
  if map.only_row() is some(row) {
    add_to_row(edit rows, row, top.count(pages, period))
  } else if top.level == 0 {
    add_leaf(read_leaf(pages, top.root), map, period, edit rows)
  } else {
    page = read_branch(pages, top.root)
    for at, child in page.children {
      invariant every saved: Nodes {
        every figure: Figure {
          if is_trusted(top, saved) {
            figure.of(rows)
              == figure.of(old rows) + page.children[..at].sum(
                done => row_census.below(
                  saved,
                  done.page,
                  top.level - 1,
                  wider.areas,
                  period,
                  figure,
                )
              )
          }
        }
      }

      invariant every saved: Nodes {
        every status: Status {
          if is_trusted(top, saved) {
            sum_of(rows, status)
              == sum_of(old rows, status) + page.children[..at].sum(
                done => census(saved, done.page, top.level - 1, period, status)
              )
          }
        }
      }

      proof branch.encloses_child(page, child)
      add_below(Tree { root: child, level: top.level - 1 }, pages, map, period, edit rows)
    }
  }
}

fn add_leaf(page: Leaf, map: Atlas, period: Bounds, edit rows: List<Totals>) {
  proved require map.is_true_in(page.bounds)
  claim rows.size == old rows.size
  claim every figure: Figure {
    figure.of(rows) == figure.of(old rows) + row_census.among(page.spots, map.areas, period, figure)
  }

  claim every status: Status {
    sum_of(rows, status) == sum_of(old rows, status) + leaf.tally(page.spots, period, status)
  }

  for spot in page.spots {
    if period.has(spot.point) { add_to_row(edit rows, map.row_of(spot.point), spot.totals) }
  }
}

fn add_to_row(edit rows: List<Totals>, row: Size, added: Totals) {
  claim rows.size == old rows.size
  claim every figure: Figure {
    figure.of(rows)
      == figure.of(old rows) + if figure.row == row { added.having(figure.status) } else { 0 }
  }

  claim every status: Status {
    sum_of(rows, status) == sum_of(old rows, status) + added.having(status)
  }

  rows[row].add(added)
}

// The points of the seedlings that one row counts. It reads only the pages that may have some.
pub fn points_of(
  top: Tree,
  pages: PageFile,
  wider: Atlas,
  period: Bounds,
  row: Size,
) -> List<Point> {
  proved require wider.is_true_in(top.root.bounds)

  // It misses no point where the row has a seedling.
  claim every saved: Nodes {
    every point: Point {
      if succeeds
          and is_trusted(top, saved)
          and period.has(point)
          and holding.row_of(wider.areas, point) == row
          and row_census.is_planted(saved, top.root.page, top.level, point) {
        result.has(point)
      }
    }
  }

  prove every saved: Nodes {
    every point: Point {
      if is_sound_link(saved, top.root, top.level)
          and row_census.is_planted(saved, top.root.page, top.level, point) {
        top.root.bounds.has(point)
      }
    }
  } by {
    row_census.is_planted_in_box(saved, top.root, top.level, point)
  }

  if not period.overlaps(top.root.bounds) { return [] }
  map = wider.within(top.root.bounds)
  if not map.may_give(row) { return [] }
  if top.level == 0 {
    in_leaf = read_leaf(pages, top.root).spots.map(spot => spot.point)
    return in_leaf.filter(point => period.has(point) and map.row_of(point) == row)
  }

  page = read_branch(pages, top.root)
  var points = List<Point>()
  for at, child in page.children {
    invariant every saved: Nodes {
      every point: Point {
        if is_trusted(top, saved)
            and period.has(point)
            and holding.row_of(wider.areas, point) == row
            and page.children[..at].any(
              done => row_census.is_planted(saved, done.page, top.level - 1, point)
            ) {
          points.has(point)
        }
      }
    }

    points.append(points_of(Tree { root: child, level: top.level - 1 }, pages, map, period, row))
  }

  points
}
