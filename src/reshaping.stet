// What an update or a split has to do to a sound tree. Only claims use this.
part proofs/reshaping

import ./branch { Branch, Halves, Link }
import ./choice { Candidate }
import ./leaf
import ./node { Node }
import ./soundness { Nodes, census, crossed, describes, is_sound, is_sound_link }
import ./space { Bounds, Cut, Point, everywhere }
import ./totals { Status, Update }

// A whole tree at one moment. New pages are numbered from `page_count`.
pub spec data View { nodes: Nodes, page_count: Int }

// A planting or a mark.
pub spec data Event { point: Point, update: Update }

// An event shows in each area that has its point, and in no other.
pub spec fn effect(event: Event?, area: Bounds, status: Status) -> Int {
  if event is some(its) and area.has(its.point) { its.update.effect_on(status) } else { 0 }
}

pub spec fn View.is_sound(self, page: Size, level: Int) -> Bool {
  is_sound(@nodes, page, level) and @has_free_end()
}

pub spec fn View.has_free_end(self) -> Bool {
  every page: Size {
    if @nodes.has(page) { page < @page_count }
  }
}

// The page is still sound, with the same box, and its counts have changed by just the event.
pub spec fn is_updated(before: View, after: View, page: Size, level: Int, event: Event?) -> Bool {
  is_sound(after.nodes, page, level)
    and after.box(page) == before.box(page)
    and changes_only(before, after, page, level)
    and every area: Bounds {
      every status: Status {
        census(after.nodes, page, level, area, status)
          == census(before.nodes, page, level, area, status) + effect(event, area, status)
      }
    }
}

// The same, of two pages that have taken its place.
pub spec fn is_split(
  before: View,
  after: View,
  page: Size,
  level: Int,
  event: Event?,
  halves: Halves,
) -> Bool {
  is_sound_link(after.nodes, halves.low, level)
    and is_sound_link(after.nodes, halves.high, level)
    and halves.make_up(before.box(page))
    and changes_only(before, after, page, level)
    and every area: Bounds {
      every status: Status {
        census(after.nodes, halves.low.page, level, area, status)
            + census(after.nodes, halves.high.page, level, area, status)
          == census(before.nodes, page, level, area, status) + effect(event, area, status)
      }
    }
}

// The candidate's three figures are true of this page.
pub spec fn View.bears_out(self, candidate: Candidate, page: Size, level: Int) -> Bool {
  @nodes.get(page) is some(found)
    and found.is_measured_by(candidate)
    and candidate.forced == crossed(@nodes, page, level, candidate.cut)
}

// A split came out as its figures said. It added a page, and one more for each that it crossed.
pub spec fn is_as_weighed(
  before: View,
  after: View,
  page: Size,
  level: Int,
  halves: Halves,
) -> Bool {
  after.page_count == before.page_count + 1 + crossed(before.nodes, page, level, halves.cut)
    and before.nodes.get(page) is some(whole)
    and after.nodes.get(halves.low.page) is some(low)
    and after.nodes.get(halves.high.page) is some(high)
    and low.entry_count() == whole.sides(halves.cut).0
    and high.entry_count() == whole.sides(halves.cut).1
}

// Some of the forced splits have been made, and the figures still add up.
pub spec fn is_on_course(before: View, after: View, page: Size, level: Int, cut: Cut) -> Bool {
  is_updated(before, after, page, level, none)
    and after.page_count + crossed(after.nodes, page, level, cut)
      == before.page_count + crossed(before.nodes, page, level, cut)
    and before.nodes.get(page) is some(was)
    and after.nodes.get(page) is some(now)
    and now.sides(cut) == was.sides(cut)
}

// Each page that has changed is new, or else was inside this page's box and no higher.
spec fn changes_only(before: View, after: View, page: Size, level: Int) -> Bool {
  before.page_count <= after.page_count and after.has_free_end() and every other: Size {
    other >= before.page_count
      or before.is_within(other, before.box(page), level)
      or after.nodes.get(other) == before.nodes.get(other)
  }
}

spec fn View.box(self, page: Size) -> Bounds {
  if @nodes.get(page) is some(found) { found.bounds() } else { everywhere }
}

spec fn View.is_within(self, page: Size, box: Bounds, level: Int) -> Bool {
  @nodes.get(page) is some(found)
    and found.level() <= level
    and box.has(found.bounds().low)
    and box.has(found.bounds().high)
}
