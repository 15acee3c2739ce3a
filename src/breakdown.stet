// Counts a period's seedlings by area, and finds where each area's are.
import ./atlas { Area, Atlas }
import ./branch { Link }
import ./holding
import ./leaf { Spot }
import ./page_file { PageFile }
import ./placing
import ./row_census { Figure }
import ./soundness { Nodes, census, is_sound_link }
import ./space { Bounds, Point, everywhere }
import ./totals { Status, Totals }
import ./tree { Tree, read_branch, read_leaf, was_read_from }

// There's a row for each area, and then one for what's elsewhere.
pub data Breakdown { rows: List<Totals>, total: Totals }

// The tree is sound, and the pages that have been read are its own.
spec fn is_trusted(top: Tree, saved: Nodes) -> Bool {
  is_sound_link(saved, top.root, top.level) and was_read_from(saved)
}

pub fn count(top: Tree, pages: PageFile, areas: [Area], period: Bounds) -> Breakdown {
  claim if succeeds { result.rows.size == areas.size + 1 }

  // Each row is what we'd get by checking every seedling against the outlines.
  claim every saved: Nodes {
    every figure: Figure {
      if succeeds and is_trusted(top, saved) {
        figure.of(result.rows)
          == row_census.below(saved, top.root.page, top.level, areas, period, figure)
      }
    }
  }

  // The rows add up to the total, which has each seedling of the period once, as a count does.
  claim every status: Status {
    if succeeds { result.total.having(status) == sum_of(result.rows, status) }
  }

  claim every saved: Nodes {
    every status: Status {
      if succeeds and is_trusted(top, saved) {
        result.total.having(status) == census(saved, top.root.page, top.level, period, status)
      }
    }
  }

  map = Atlas(areas)
  var rows = List.filled(areas.size + 1, Totals {}), unplaced = List<Spot>(), total = Totals {}
  add_below(top, pages, map, period, edit rows, edit unplaced)
  add_spots(unplaced, map, period, edit rows)
  for row in rows { total.add(row) }
  Breakdown { rows, total }
}

spec fn sum_of(rows: [Totals], status: Status) -> Int { rows.sum(row => row.having(status)) }

// About how many edges can be looked at in the time that it takes to read a box's pages and place
// its seedlings. Loading in order leaves thousands of boxes that reach far beyond their seedlings,
// across most of the areas, and narrowing the atlas to each of those would take minutes.
fn worth_in_edges(link: Link) -> Int { 2000 + 30 * link.totals.planted() }

// Adds the totals of each box that's quickly seen to be all in one row. The other boxes' spots go
// in `unplaced`.
fn add_below(
  top: Tree,
  pages: PageFile,
  wider: Atlas,
  period: Bounds,
  edit rows: List<Totals>,
  edit unplaced: List<Spot>,
) {
  proved require wider.is_true_in(top.root.bounds)
  claim rows.size == old rows.size
  claim every saved: Nodes {
    every figure: Figure {
      if succeeds and is_trusted(top, saved) {
        figure.of(rows) + row_census.among(unplaced, wider.areas, period, figure)
          == figure.of(old rows)
            + row_census.among(old unplaced, wider.areas, period, figure)
            + row_census.below(saved, top.root.page, top.level, wider.areas, period, figure)
      }
    }
  }

  claim every saved: Nodes {
    every status: Status {
      if succeeds and is_trusted(top, saved) {
        sum_of(rows, status) + leaf.tally(unplaced, period, status)
          == sum_of(old rows, status)
            + leaf.tally(old unplaced, period, status)
            + census(saved, top.root.page, top.level, period, status)
      }
    }
  }

  prove every saved: Nodes {
    every figure: Figure {
      if is_sound_link(saved, top.root, top.level) {
        row_census.follows_from_box(saved, top.root, top.level, wider.areas, period, figure)
      }
    }
  } by {
    row_census.box_decides(saved, top.root, top.level, wider.areas, period, figure)
  }

  prove every saved: Nodes {
    every status: Status {
      if is_sound_link(saved, top.root, top.level) and not period.overlaps(top.root.bounds) {
        census(saved, top.root.page, top.level, period, status) == 0
      }
    }
  } by {
    soundness.stays_in_its_box(saved, top.root, top.level, period, status)
  }

  if not period.overlaps(top.root.bounds) { return }
  narrow = wider.within_if_quick(top.root.bounds, worth_in_edges(top.root))
  map = narrow else wider
  if map.only_row() is some(row) {
    add_to_row(edit rows, row, top.count(pages, period))
  } else if top.level == 0 {
    unplaced.append(read_leaf(pages, top.root).spots.filter(spot => period.has(spot.point)))
  } else {
    page = read_branch(pages, top.root)
    for at, child in page.children {
      invariant every saved: Nodes {
        every figure: Figure {
          if is_trusted(top, saved) {
            figure.of(rows) + row_census.among(unplaced, wider.areas, period, figure)
              == figure.of(old rows)
                + row_census.among(old unplaced, wider.areas, period, figure)
                + page.children[..at].sum(
                  done => row_census.below(
                    saved,
                    done.page,
                    top.level - 1,
                    wider.areas,
                    period,
                    figure,
                  )
                )
          }
        }
      }

      invariant every saved: Nodes {
        every status: Status {
          if is_trusted(top, saved) {
            sum_of(rows, status) + leaf.tally(unplaced, period, status)
              == sum_of(old rows, status)
                + leaf.tally(old unplaced, period, status)
                + page.children[..at].sum(
                  done => census(saved, done.page, top.level - 1, period, status)
                )
          }
        }
      }

      proof branch.encloses_child(page, child)
      add_below(
        Tree { root: child, level: top.level - 1 },
        pages,
        map,
        period,
        edit rows,
        edit unplaced,
      )
    }
  }
}

fn add_spots(spots: [Spot], map: Atlas, period: Bounds, edit rows: List<Totals>) {
  proved require map.is_true_in(everywhere)
  claim rows.size == old rows.size
  claim every figure: Figure {
    figure.of(rows) == figure.of(old rows) + row_census.among(spots, map.areas, period, figure)
  }

  claim every status: Status {
    sum_of(rows, status) == sum_of(old rows, status) + leaf.tally(spots, period, status)
  }

  placed = placing.rows_of(spots.map(spot => spot.point), map)
  for at, spot in spots {
    if period.has(spot.point) { add_to_row(edit rows, placed[at], spot.totals) }
  }
}

fn add_to_row(edit rows: List<Totals>, row: Size, added: Totals) {
  claim rows.size == old rows.size
  claim every figure: Figure {
    figure.of(rows)
      == figure.of(old rows) + if figure.row == row { added.having(figure.status) } else { 0 }
  }

  claim every status: Status {
    sum_of(rows, status) == sum_of(old rows, status) + added.having(status)
  }

  rows[row].add(added)
}

// The points of the seedlings that one row counts.
pub fn points_of(top: Tree, pages: PageFile, map: Atlas, period: Bounds, row: Size) -> List<Point> {
  proved require every box: Bounds { map.is_true_in(box) }

  // It misses no point where the row has a seedling.
  claim every saved: Nodes {
    every point: Point {
      if succeeds
          and is_trusted(top, saved)
          and period.has(point)
          and holding.row_of(map.areas, point) == row
          and row_census.is_planted(saved, top.root.page, top.level, point) {
        result.has(point)
      }
    }
  }

  near = points_near(top, pages, map, period, row)
  placed = placing.rows_of(near, map)
  var points = List<Point>()
  for at, point in near {
    invariant every done in near[..at] {
      if holding.row_of(map.areas, done) == row { points.has(done) }
    }

    if placed[at] == row { points.push(point) }
  }

  points
}

// The period's points in each leaf that may have some of the row's. It reads no other leaf.
fn points_near(top: Tree, pages: PageFile, wider: Atlas, period: Bounds, row: Size) -> List<Point> {
  proved require wider.is_true_in(top.root.bounds)
  claim every saved: Nodes {
    every point: Point {
      if succeeds
          and is_trusted(top, saved)
          and period.has(point)
          and holding.row_of(wider.areas, point) == row
          and row_census.is_planted(saved, top.root.page, top.level, point) {
        result.has(point)
      }
    }
  }

  prove every saved: Nodes {
    every point: Point {
      if is_sound_link(saved, top.root, top.level)
          and row_census.is_planted(saved, top.root.page, top.level, point) {
        top.root.bounds.has(point)
      }
    }
  } by {
    row_census.is_planted_in_box(saved, top.root, top.level, point)
  }

  if not period.overlaps(top.root.bounds) { return [] }
  max_edges = worth_in_edges(top.root)
  narrow = wider.within_if_quick(top.root.bounds, max_edges)
  map = narrow else wider
  if not map.may_give(row, top.root.bounds, max_edges) { return [] }
  if top.level == 0 {
    in_leaf = read_leaf(pages, top.root).spots.map(spot => spot.point)
    return in_leaf.filter(point => period.has(point))
  }

  page = read_branch(pages, top.root)
  var points = List<Point>()
  for at, child in page.children {
    invariant every saved: Nodes {
      every point: Point {
        if is_trusted(top, saved)
            and period.has(point)
            and holding.row_of(wider.areas, point) == row
            and page.children[..at].any(
              done => row_census.is_planted(saved, done.page, top.level - 1, point)
            ) {
          points.has(point)
        }
      }
    }

    points.append(points_near(Tree { root: child, level: top.level - 1 }, pages, map, period, row))
  }

  points
}
