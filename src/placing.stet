// Finds the rows of many points at once.
import ./atlas { Area, Atlas }
import ./holding
import ./space { Axis, Bounds, Cut, Point, everywhere }

// So few points don't repay narrowing the atlas for them.
const few = 8

pub fn rows_of(points: [Point], map: Atlas) -> List<Size> {
  proved require map.is_true_in(everywhere)
  claim result.size == points.size
  claim every at in 0..points.size { result[at] == holding.row_of(map.areas, points[at]) }

  var rows = List.filled(points.size, Size(0))
  assign_rows(points, List.filled_by(points.size, at => Size(at)), map, edit rows)
  rows
}

// A group is some positions in `points`.
spec fn is_true_for(map: Atlas, points: [Point], group: [Size]) -> Bool {
  every at in group {
    at < points.size and map.row_of(points[at]) == holding.row_of(map.areas, points[at])
  }
}

// Each of the group has its right row, and the others are as they were.
spec fn has_assigned(
  rows: [Size],
  before: [Size],
  points: [Point],
  group: [Size],
  areas: [Area],
) -> Bool {
  rows.size == points.size and before.size == points.size and every at in 0..rows.size {
    rows[at] == if group.has(at) { holding.row_of(areas, points[at]) } else { before[at] }
  }
}

// Halves the group again and again, so that each point is tried against only the edges near it.
fn assign_rows(points: [Point], group: [Size], wider: Atlas, edit rows: List<Size>) {
  proved require rows.size == points.size and is_true_for(wider, points, group)
  claim has_assigned(rows, old rows, points, group, wider.areas)

  if group.size <= few or wider.only_row() is not none {
    return assign_each(points, group, wider, edit rows)
  }

  box = box_around(points, group)
  map = wider.within(box)
  cut = halving_cut(box)
  if not box.straddles(cut) { return assign_each(points, group, map, edit rows) }
  assign_rows(points, group.filter(at => points[at].is_below(cut)), map, edit rows)
  assign_rows(points, group.filter(at => not points[at].is_below(cut)), map, edit rows)
}

fn assign_each(points: [Point], group: [Size], map: Atlas, edit rows: List<Size>) {
  proved require rows.size == points.size and is_true_for(map, points, group)
  claim has_assigned(rows, old rows, points, group, map.areas)

  for at in group { rows[at] = map.row_of(points[at]) }
}

fn box_around(points: [Point], group: [Size]) -> Bounds {
  proved require every at in group { at < points.size }
  claim every at in group { result.has(points[at]) }

  var box = Bounds { low: points[group[0]], high: points[group[0]] }
  for at in group { box = box.grown_to(points[at]) }
  box
}

// It misses the box only if that's a single position.
fn halving_cut(box: Bounds) -> Cut {
  Bounds { low, high } = box
  is_tall = high.latitude - low.latitude > high.longitude - low.longitude
  axis: Axis = if is_tall { :latitude } else { :longitude }
  Cut { axis, at: (low.along(axis) + high.along(axis)).ceil_div(2) }
}
