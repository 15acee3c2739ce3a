// Picks out the seedlings behind a report's figures.
import ./atlas { Atlas }
import ./holding
import ./placing
import ./register { Seedling }
import ./space { Bounds }
import ./totals { Status }

pub data Filter { period: Bounds, row: Size? = none, status: Status? = none }
pub data Listed { seedling: Seedling, row: Size }

// The seedlings that pass the filter, by rising tag.
pub fn select(take seedlings: List<Seedling>, map: Atlas, filter: Filter) -> List<Listed> {
  proved require every box: Bounds { map.is_true_in(box) }
  claim every at in 1..result.size { result[at - 1].seedling.tag <= result[at].seedling.tag }

  // None is dropped, repeated or invented, and each is in the row that a report would count it in.
  claim every line: Listed {
    Seedling { point, status, .. } = line.seedling
    is_wanted = line.row == holding.row_of(map.areas, point)
      and filter.period.has(point)
      and (filter.row else line.row) == line.row
      and (filter.status else status) == status
    result.count(its => its == line)
      == if is_wanted { (old seedlings).count(its => its == line.seedling) } else { 0 }
  }

  seedlings.retain(
    its => filter.period.has(its.point) and (filter.status is none or filter.status == its.status)
  )
  rows = placing.rows_of(seedlings.map(its => its.point), map)
  var listed = List<Listed>()
  for at, seedling in seedlings {
    invariant every line: Listed {
      is_right = line.row == holding.row_of(map.areas, line.seedling.point)
      listed.count(its => its == line)
        == if is_right { seedlings[..at].count(its => its == line.seedling) } else { 0 }
    }

    listed.push(Listed { seedling, row: rows[at] })
  }

  listed.retain(its => filter.row is none or filter.row == its.row)
  listed.sort_by_int(its => its.seedling.tag)
  listed
}
