// Checks a whole campaign. Reading a page of the tree checks its boxes and totals against its
// parent's, so what's left is to read them all, and compare the leaves and the index with the
// register.
import ./place_index { Entry, Misindexed }
import ./register
import ./retags
import ./snapshot { Snapshot }
import ./space { Point }
import ./totals { Totals, Update }
import ./tree

pub data Findings { seedlings: Size = 0, boxes: Size = 0, splits: Size = 0, forced: Size = 0 }

// The tree and the register disagree about the seedlings at this point.
pub data Miscount { point: Point }

pub fn check(saved: Snapshot) -> Findings {
  var found = Findings {}, unseen = Map<Point, Totals>(), misindexed: register.Tag? = none
  indexed = read_index(saved)
  register.for_each(saved.pages, saved.header.register(), seedling => {
    if indexed is some(entries)
        and entries.get(found.seedlings) != Entry(seedling.point, seedling.tag) {
      misindexed = misindexed else seedling.tag
    }

    found.seedlings += 1
    unseen.get_or_insert(seedling.point, Totals {})
      .apply(Update { before: none, after: seedling.status })
  })

  saved.header.tree.for_each_box(saved.pages, box => {
    found.boxes += 1
    if box.level > 0 { return }
    for spot in tree.read_leaf(saved.pages, box.root).spots {
      if unseen.swap_remove(spot.point) != spot.totals { fail Miscount { point: spot.point } }
    }
  })

  if unseen.keys().first() is some(point) { fail Miscount { point } }
  if (misindexed else indexed?.get(found.seedlings)?.tag) is some(tag) { fail Misindexed { tag } }
  if saved.header.retags is some(end) { _ = retags.read_new_tags(saved.pages, end) }
  splits = saved.splits()
  Findings {
    ..found,
    splits: splits.size,
    forced: splits.count(entry => entry.split.cause is :forced),
  }
}

// In the register's order.
fn read_index(saved: Snapshot) -> List<Entry>? {
  var entries = List<Entry>()
  place_index.for_each(saved.pages, try saved.header.index, entry => entries.push(entry))
  entries.sort_by_int(entry => entry.tag)
  entries
}
