// What an update or a split has to do to a sound tree. Only claims use this.
part proofs/reshaping

import ./branch { Branch, Halves, Link }
import ./leaf
import ./node { Node }
import ./soundness { Nodes, census, describes, is_sound, is_sound_link }
import ./space { Bounds, Point, everywhere }
import ./totals { Status, Update }

// A whole tree at one moment. New pages are numbered from `page_count`.
pub spec data View { nodes: Nodes, page_count: Int }

// A planting or a mark.
pub spec data Event { point: Point, update: Update }

// An event shows in each area that has its point, and in no other.
pub spec fn effect(event: Event?, area: Bounds, status: Status) -> Int {
  if event is some(its) and area.has(its.point) { its.update.effect_on(status) } else { 0 }
}

pub spec fn View.is_sound(self, page: Size, level: Int) -> Bool {
  is_sound(@nodes, page, level) and @has_free_end()
}

pub spec fn View.has_free_end(self) -> Bool {
  every page: Size {
    if @nodes.has(page) { page < @page_count }
  }
}

// The page is still sound, with the same box, and its counts have changed by just the event.
pub spec fn is_updated(before: View, after: View, page: Size, level: Int, event: Event?) -> Bool {
  is_sound(after.nodes, page, level)
    and after.box(page) == before.box(page)
    and changes_only(before, after, page, level)
    and every area: Bounds {
      every status: Status {
        census(after.nodes, page, level, area, status)
          == census(before.nodes, page, level, area, status) + effect(event, area, status)
      }
    }
}

// The same, of two pages that have taken its place.
pub spec fn is_split(
  before: View,
  after: View,
  page: Size,
  level: Int,
  event: Event?,
  halves: Halves,
) -> Bool {
  is_sound_link(after.nodes, halves.low, level)
    and is_sound_link(after.nodes, halves.high, level)
    and halves.make_up(before.box(page))
    and changes_only(before, after, page, level)
    and every area: Bounds {
      every status: Status {
        census(after.nodes, halves.low.page, level, area, status)
            + census(after.nodes, halves.high.page, level, area, status)
          == census(before.nodes, page, level, area, status) + effect(event, area, status)
      }
    }
}

// Each page that has changed is new, or else was inside this page's box and no higher.
spec fn changes_only(before: View, after: View, page: Size, level: Int) -> Bool {
  before.page_count <= after.page_count and after.has_free_end() and every other: Size {
    other >= before.page_count
      or before.is_within(other, before.box(page), level)
      or after.nodes.get(other) == before.nodes.get(other)
  }
}

spec fn View.box(self, page: Size) -> Bounds {
  if @nodes.get(page) is some(found) { found.bounds() } else { everywhere }
}

spec fn View.is_within(self, page: Size, box: Bounds, level: Int) -> Bool {
  @nodes.get(page) is some(found)
    and found.level() <= level
    and box.has(found.bounds().low)
    and box.has(found.bounds().high)
}
