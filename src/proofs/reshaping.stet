// Why each step of a cascade keeps the tree sound. Children's boxes don't overlap, so no page is
// below two of them, and work below one can't disturb another.
part of reshaping

// The page and all that's below it are as they were.
spec fn is_untouched(before: View, after: View, page: Size, level: Int) -> Bool {
  is_sound(after.nodes, page, level)
    and after.nodes.get(page) == before.nodes.get(page)
    and (every cut: Cut {
      crossed(after.nodes, page, level, cut) == crossed(before.nodes, page, level, cut)
    })
    and every area: Bounds {
      every status: Status {
        census(after.nodes, page, level, area, status)
          == census(before.nodes, page, level, area, status)
      }
    }
}

proof fn depends_only_on_its_box(before: View, after: View, page: Size, level: Int) {
  require is_sound(before.nodes, page, level)
  require every other: Size {
    if before.is_within(other, before.box(page), level) {
      after.nodes.get(other) == before.nodes.get(other)
    }
  }

  decreases max(level, 0)
  claim is_untouched(before, after, page, level)

  prove before.is_within(page, before.box(page), level)

  if before.nodes.get(page) is some(:branch(contents, _)) {
    prove every child in contents.children {
      is_untouched(before, after, child.page, level - 1)
    } by {
      depends_only_on_its_box(before, after, child.page, level - 1)
    }
  }
}

// These two pages may differ, but no others do.
pub spec fn differ_at(before: View, after: View, a: Size, b: Size) -> Bool {
  every other: Size {
    other == a or other == b or after.nodes.get(other) == before.nodes.get(other)
  }
}

// The page is free, or else is above this level.
spec fn View.is_above(self, page: Size, level: Int) -> Bool {
  if @nodes.get(page) is some(found) { found.level() > level } else { true }
}

proof fn ignores_pages_above(before: View, after: View, a: Size, b: Size, page: Size, level: Int) {
  require is_sound(before.nodes, page, level) and differ_at(before, after, a, b)
  require before.is_above(a, level) and before.is_above(b, level)
  claim is_untouched(before, after, page, level)

  depends_only_on_its_box(before, after, page, level)
}

// `middle` is after work below the child `at` of this page, and `after` is once the page has been
// rewritten too.
pub spec fn worked_below(
  before: View,
  middle: View,
  after: View,
  page: Size,
  level: Size,
  parent: Branch,
  at: Int,
) -> Bool {
  before.is_sound(page, level)
    and before.nodes.get(page) == Node.branch(parent, level)
    and 0 <= at < parent.children.size
    and changes_only(before, middle, parent.children[at].page, level - 1)
    and differ_at(middle, after, page, page)
    and after.page_count == middle.page_count
}

proof fn leaves_sibling(
  before: View,
  middle: View,
  after: View,
  page: Size,
  level: Size,
  parent: Branch,
  at: Int,
  other: Int,
) {
  require worked_below(before, middle, after, page, level, parent, at)
  require 0 <= other < parent.children.size and other != at
  claim is_untouched(before, after, parent.children[other].page, level - 1)
  claim is_sound_link(after.nodes, parent.children[other], level - 1)

  sibling = parent.children[other]

  // No page is within both boxes, so none that the sibling depends on has changed.
  branch.children_are_apart(parent, at, other)
  depends_only_on_its_box(before, after, sibling.page, level - 1)
}

proof fn leaves_the_rest(
  before: View,
  middle: View,
  after: View,
  page: Size,
  level: Size,
  parent: Branch,
  at: Int,
) {
  require worked_below(before, middle, after, page, level, parent, at)
  claim changes_only(before, after, page, level) and middle.is_above(page, level - 1)
  claim every other, sibling in parent.children {
    if other != at {
      is_untouched(before, after, sibling.page, level - 1)
        and is_sound_link(after.nodes, sibling, level - 1)
    }
  } by {
    leaves_sibling(before, middle, after, page, level, parent, at, other)
  }

  branch.encloses_child(parent, parent.children[at])
}

// Adds up the children, where only the one `at` has changed.
proof fn sums_the_change(
  before: Nodes,
  after: Nodes,
  children: [Link],
  at: Int,
  link: Link,
  level: Int,
  area: Bounds,
  status: Status,
) {
  require 0 <= at < children.size
  require every other, child in children {
    if other != at {
      census(after, child.page, level, area, status)
        == census(before, child.page, level, area, status)
    }
  }

  claim children.with_item_at(at, link).sum(child => census(after, child.page, level, area, status))
    == children.sum(child => census(before, child.page, level, area, status))
      + census(after, link.page, level, area, status)
      - census(before, children[at].page, level, area, status)
}

pub proof fn leaf_updated(before: View, after: View, page: Size, event: Event) {
  require before.is_sound(page, 0)
    and differ_at(before, after, page, page)
    and after.page_count == before.page_count
  require before.nodes.get(page) is some(:leaf(was))
    and after.nodes.get(page) is some(:leaf(now))
    and now.bounds == was.bounds
    and now.has_distinct_spots()
    and every area: Bounds {
      every status: Status {
        leaf.tally(now.spots, area, status)
          == leaf.tally(was.spots, area, status) + effect(event, area, status)
      }
    }

  claim is_updated(before, after, page, 0, event)
}

pub proof fn child_updated(
  before: View,
  middle: View,
  after: View,
  page: Size,
  level: Size,
  parent: Branch,
  at: Int,
  event: Event,
) {
  require worked_below(before, middle, after, page, level, parent, at)
  require is_updated(before, middle, parent.children[at].page, level - 1, event)
  require after.nodes.get(page) is some(:branch(now, its_level))
    and its_level == level
    and now.has_applied(parent, at, event.update)
  claim is_updated(before, after, page, level, event)

  leaves_the_rest(before, middle, after, page, level, parent, at)
  ignores_pages_above(middle, after, page, page, parent.children[at].page, level - 1)
  if after.nodes.get(page) is some(:branch(contents, _)) {
    prove describes(before.nodes, parent.children[at], level - 1)
    prove is_sound_link(after.nodes, contents.children[at], level - 1)
    prove every area: Bounds {
      every status: Status {
        census(after.nodes, page, level, area, status)
          == census(before.nodes, page, level, area, status) + effect(event, area, status)
      }
    } by {
      sums_the_change(
        before.nodes,
        after.nodes,
        parent.children,
        at,
        contents.children[at],
        level - 1,
        area,
        status,
      )
    }
  }
}

pub proof fn child_split(
  before: View,
  middle: View,
  after: View,
  page: Size,
  level: Size,
  parent: Branch,
  at: Int,
  event: Event?,
  halves: Halves,
) {
  require worked_below(before, middle, after, page, level, parent, at)
  require is_split(before, middle, parent.children[at].page, level - 1, event, halves)
  require after.nodes.get(page) is some(:branch(now, its_level))
    and its_level == level
    and now.has_replaced(parent, at, halves)
  claim is_updated(before, after, page, level, event)

  leaves_the_rest(before, middle, after, page, level, parent, at)
  ignores_pages_above(middle, after, page, page, halves.low.page, level - 1)
  ignores_pages_above(middle, after, page, page, halves.high.page, level - 1)
  prove is_sound_link(after.nodes, halves.low, level - 1)
    and is_sound_link(after.nodes, halves.high, level - 1)
  prove is_sound(after.nodes, page, level)
  prove every area: Bounds {
    every status: Status {
      census(after.nodes, page, level, area, status)
        == census(before.nodes, page, level, area, status) + effect(event, area, status)
    }
  } by {
    sums_the_change(
      before.nodes,
      after.nodes,
      parent.children,
      at,
      halves.low,
      level - 1,
      area,
      status,
    )
  }
}

pub proof fn child_forced(
  before: View,
  middle: View,
  after: View,
  page: Size,
  level: Size,
  parent: Branch,
  at: Int,
  halves: Halves,
) {
  require worked_below(before, middle, after, page, level, parent, at)
  require is_split(before, middle, parent.children[at].page, level - 1, none, halves)
  require is_as_weighed(before, middle, parent.children[at].page, level - 1, halves)
  require after.nodes.get(page) is some(:branch(now, its_level))
    and its_level == level
    and now.has_replaced(parent, at, halves)
  claim is_on_course(before, after, page, level, halves.cut)

  child_split(before, middle, after, page, level, parent, at, none, halves)
  leaves_the_rest(before, middle, after, page, level, parent, at)
  crosses_fewer(before.nodes, after.nodes, parent.children, at, halves, level - 1)
  keeps_sides(parent.children, at, halves)
}

proof fn keeps_sides(children: [Link], at: Int, halves: Halves) {
  require 0 <= at < children.size and halves.make_up(children[at].bounds)

  spec replaced = children.with_item_at(at, halves.low) + [halves.high]
  claim replaced.count(child => child.bounds.low.is_below(halves.cut))
    == children.count(child => child.bounds.low.is_below(halves.cut))
  claim replaced.count(child => not child.bounds.high.is_below(halves.cut))
    == children.count(child => not child.bounds.high.is_below(halves.cut))
}

spec fn crossed_among(nodes: Nodes, children: [Link], level: Int, cut: Cut) -> Int {
  children.sum(child => if child.bounds.straddles(cut) {
    1 + crossed(nodes, child.page, level, cut)
  } else {
    0
  })
}

proof fn crosses_fewer(
  before: Nodes,
  after: Nodes,
  children: [Link],
  at: Int,
  halves: Halves,
  level: Int,
) {
  require 0 <= at < children.size and halves.make_up(children[at].bounds)
  require every other, child in children {
    if other != at {
      crossed(after, child.page, level, halves.cut)
        == crossed(before, child.page, level, halves.cut)
    }
  }

  claim crossed_among(
    after,
    children.with_item_at(at, halves.low) + [halves.high],
    level,
    halves.cut,
  )
    == crossed_among(before, children, level, halves.cut)
      - 1
      - crossed(before, children[at].page, level, halves.cut)

  prove not halves.low.bounds.straddles(halves.cut) and not halves.high.bounds.straddles(halves.cut)
}

pub proof fn stays_on_course(
  before: View,
  middle: View,
  after: View,
  page: Size,
  level: Int,
  cut: Cut,
) {
  require is_on_course(before, middle, page, level, cut)
    and is_on_course(middle, after, page, level, cut)
  claim is_on_course(before, after, page, level, cut)
}

pub proof fn updated_and_split(
  before: View,
  middle: View,
  after: View,
  page: Size,
  level: Int,
  event: Event?,
  halves: Halves,
) {
  require is_updated(before, middle, page, level, event)
    and is_split(middle, after, page, level, none, halves)
  claim is_split(before, after, page, level, event, halves)
}

// The link has the box and the totals of the page itself.
spec fn sums_up(link: Link, contents: Node) -> Bool {
  link.bounds == contents.bounds()
    and every status: Status { link.totals.having(status) == contents.total(status) }
}

// A page that has some of a sound branch's children is sound, and so is its link.
proof fn half_is_sound(view: View, link: Link, half: Branch, level: Size) {
  require level > 0
    and view.nodes.get(link.page) == Node.branch(half, level)
    and sums_up(link, :branch(half, level))
  require every child in half.children { is_sound_link(view.nodes, child, level - 1) }
  claim is_sound_link(view.nodes, link, level)
}

// `middle` is after the forced splits, and `after` is once the page's own entries are dealt out.
pub proof fn page_split(
  before: View,
  middle: View,
  after: View,
  page: Size,
  level: Size,
  halves: Halves,
  low: Node,
  high: Node,
) {
  require before.is_sound(page, level) and is_updated(before, middle, page, level, none)
  require halves.low.page == page and not middle.nodes.has(halves.high.page)
  require before.page_count <= halves.high.page < middle.page_count
    and after.page_count == middle.page_count
  require differ_at(middle, after, page, halves.high.page)
  require after.nodes.get(page) == low and after.nodes.get(halves.high.page) == high
  require sums_up(halves.low, low) and sums_up(halves.high, high)
  require middle.nodes.get(page) is some(whole) and whole.is_dealt_into(low, high, halves.cut)
  claim is_split(before, after, page, level, none, halves)

  if middle.nodes.get(page) is some(:branch(contents, _))
      and low is :branch(low_half, _)
      and high is :branch(high_half, _) {
    prove every child in contents.children {
      is_untouched(middle, after, child.page, level - 1)
        and is_sound_link(after.nodes, child, level - 1)
    } by {
      ignores_pages_above(middle, after, page, halves.high.page, child.page, level - 1)
    }

    half_is_sound(after, halves.low, low_half, level)
    half_is_sound(after, halves.high, high_half, level)
    prove every area: Bounds {
      every status: Status {
        census(after.nodes, page, level, area, status)
            + census(after.nodes, halves.high.page, level, area, status)
          == census(middle.nodes, page, level, area, status)
      }
    } by {
      sum_same(
        contents.children,
        child => census(after.nodes, child.page, level - 1, area, status),
        child => census(middle.nodes, child.page, level - 1, area, status),
      )
    }
  }
}

pub proof fn new_root(before: View, after: View, root: Size, level: Size, halves: Halves) {
  require before.has_free_end()
    and root >= before.page_count
    and differ_at(before, after, root, root)
  require is_sound_link(before.nodes, halves.low, level - 1)
    and is_sound_link(before.nodes, halves.high, level - 1)
  require after.nodes.get(root) is some(:branch(top, its_level))
    and its_level == level
    and top.children == [halves.low, halves.high]
  claim is_sound(after.nodes, root, level)
  claim every area: Bounds {
    every status: Status {
      census(after.nodes, root, level, area, status)
        == census(before.nodes, halves.low.page, level - 1, area, status)
          + census(before.nodes, halves.high.page, level - 1, area, status)
    }
  }

  ignores_pages_above(before, after, root, root, halves.low.page, level - 1)
  ignores_pages_above(before, after, root, root, halves.high.page, level - 1)
}
