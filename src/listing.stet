// Picks out the seedlings behind a report's figures.
import ./atlas { Area, Atlas }
import ./holding
import ./register { Seedling }
import ./space { Axis, Bounds, Cut }
import ./totals { Status }

pub data Filter { period: Bounds, row: Size? = none, status: Status? = none }
pub data Listed { seedling: Seedling, row: Size }

// So few seedlings don't repay narrowing the atlas for them.
const few = 8

// The seedlings that pass the filter, by rising tag.
pub fn select(take seedlings: List<Seedling>, map: Atlas, filter: Filter) -> List<Listed> {
  proved require every box: Bounds { map.is_true_in(box) }
  claim every at in 1..result.size { result[at - 1].seedling.tag <= result[at].seedling.tag }

  // None is dropped, repeated or invented, and each is in the row that a report would count it in.
  claim every line: Listed {
    Seedling { point, status, .. } = line.seedling
    is_wanted = line.row == holding.row_of(map.areas, point)
      and filter.period.has(point)
      and (filter.row else line.row) == line.row
      and (filter.status else status) == status
    result.count(its => its == line)
      == if is_wanted { (old seedlings).count(its => its == line.seedling) } else { 0 }
  }

  seedlings.retain(
    its => filter.period.has(its.point) and (filter.status is none or filter.status == its.status)
  )
  var listed = List<Listed>()
  assign_rows(seedlings, map, edit listed)
  listed.retain(its => filter.row is none or filter.row == its.row)
  listed.sort_by_int(its => its.seedling.tag)
  listed
}

// Each of the group has been added once, with its right row.
spec fn has_gained(listed: [Listed], before: [Listed], group: [Seedling], areas: [Area]) -> Bool {
  every line: Listed {
    is_right = line.row == holding.row_of(areas, line.seedling.point)
    listed.count(its => its == line)
      == before.count(its => its == line)
        + if is_right { group.count(its => its == line.seedling) } else { 0 }
  }
}

// Halves the group again and again, so that each seedling is tried against only the edges near it.
fn assign_rows(group: [Seedling], wider: Atlas, edit listed: List<Listed>) {
  proved require every seedling in group {
    wider.row_of(seedling.point) == holding.row_of(wider.areas, seedling.point)
  }

  claim has_gained(listed, old listed, group, wider.areas)

  if group.size <= few or wider.only_row() is not none {
    return assign_each(group, wider, edit listed)
  }

  box = box_around(group)
  map = wider.within(box)
  cut = halving_cut(box)
  if not box.straddles(cut) { return assign_each(group, map, edit listed) }
  assign_rows(group.filter(its => its.point.is_below(cut)), map, edit listed)
  assign_rows(group.filter(its => not its.point.is_below(cut)), map, edit listed)
}

fn assign_each(group: [Seedling], map: Atlas, edit listed: List<Listed>) {
  proved require every seedling in group {
    map.row_of(seedling.point) == holding.row_of(map.areas, seedling.point)
  }

  claim has_gained(listed, old listed, group, map.areas)

  for seedling in group {
    listed.push(Listed { seedling, row: map.row_of(seedling.point) })
  }
}

fn box_around(group: [Seedling]) -> Bounds {
  claim every seedling in group { result.has(seedling.point) }

  var box = Bounds { low: group[0].point, high: group[0].point }
  for seedling in group { box = box.grown_to(seedling.point) }
  box
}

// It misses the box only if that's a single position.
fn halving_cut(box: Bounds) -> Cut {
  Bounds { low, high } = box
  is_tall = high.latitude - low.latitude > high.longitude - low.longitude
  axis: Axis = if is_tall { :latitude } else { :longitude }
  Cut { axis, at: (low.along(axis) + high.along(axis)).ceil_div(2) }
}
