// Changes the K-D-B tree. A page that overflows splits, which may overflow its parent, and so on
// upward. A branch's cut also splits each page below it that's in its way, and so on downward.
import ./branch { Branch, Halves, Link }
import ./choice { Candidate }
import ./history { Cause, Decision, Split }
import ./page_file { Capacity, Damaged, PageFile }
import ./reshaping { Event, View, is_split, is_updated }
import ./soundness { Nodes }
import ./space { Cut, Point }
import ./totals { Update }
import ./tree { Tree }
import ./tree_pages { TreePages }

// The most entries that fit on a page, however large their numbers are.
const max_spots = 72
const max_children = 42

pub type TreeEditor {
  root: Link,
  level: Size,
  leaf_capacity: Capacity,
  branch_capacity: Capacity,
  nodes: TreePages,
  cascade: List<Split> = [],  // The splits of the update that's under way.
}

pub fn TreeEditor.new(saved: Tree, capacity: Capacity?) -> TreeEditor {
  TreeEditor {
    root: saved.root,
    level: saved.level,
    leaf_capacity: min(capacity else max_spots, max_spots),
    branch_capacity: min(capacity else max_children, max_children),
    nodes: TreePages(),
  }
}

// A moment in a change.
spec data Stage { nodes: TreePages, page_count: Int }

spec fn stage(editor: TreeEditor, pages: PageFile) -> Stage {
  Stage { nodes: editor.nodes, page_count: pages.page_count() }
}

// The whole tree at that moment, if the file has these pages.
spec fn Stage.over(self, saved: Nodes) -> View {
  View { nodes: @nodes.over(saved), page_count: @page_count }
}

// What's been read so far came from `saved`, and this page was sound at that moment.
spec fn TreeEditor.was_sound(self, then: Stage, saved: Nodes, page: Size, level: Int) -> Bool {
  @nodes.came_from(saved) and then.over(saved).is_sound(page, level)
}

spec fn TreeEditor.remembers_reads(self, then: Stage) -> Bool {
  every saved: Nodes {
    if @nodes.came_from(saved) { then.nodes.came_from(saved) }
  }
}

// Records a seedling's planting, or its new status. Returns the splits that it caused, with each
// overflow followed by those that it forced.
pub fn TreeEditor.apply(
  edit self,
  edit pages: PageFile,
  point: Point,
  update: Update,
) -> List<Split> {
  if @apply_below(edit pages, @root, @level, point, update) is some(halves) {
    @root.page = pages.allocate()
    @level += 1
    @nodes.put(@root.page, :branch(Branch.above(@root.bounds, halves), @level))
  }

  @root.apply(update, pages.next_version())
  replace(edit @cascade, [])
}

// Writes the changed pages, and returns the tree that they make.
pub fn TreeEditor.finish(take self, edit pages: PageFile) -> Tree {
  @nodes.write_changes(edit pages)
  Tree { root: @root, level: @level }
}

// Returns the page's halves if it overflowed. The caller updates its link afterward, and not
// before, since a page is checked against its link as it's read.
fn TreeEditor.apply_below(
  edit self,
  edit pages: PageFile,
  link: Link,
  level: Size,
  point: Point,
  update: Update,
) -> Halves? {
  @nodes.load(pages, link, level)
  if level == 0 {
    if not @nodes.apply_to_leaf(link.page, point, update) { fail Damaged.page(link.page) }
  } else {
    at = @nodes.branch(link.page).find(point)
    child = copy @nodes.branch(link.page).children[at]
    match @apply_below(edit pages, child, level - 1, point, update) {
      some(halves) => @nodes.replace_child(link.page, at, halves)
      none => @nodes.apply_to_child(link.page, at, update, pages.next_version())
    }
  }

  capacity = if level == 0 { @leaf_capacity } else { @branch_capacity }
  if @nodes.get(link.page).entry_count() <= capacity { return none }
  (cut, decision) = @choose_cut(pages, link, level)
  @split(edit pages, link, level, cut, :overflow(decision))
}

fn TreeEditor.choose_cut(edit self, pages: PageFile, link: Link, level: Size) -> (Cut, Decision) {
  entries = @nodes.get(link.page).entry_count()
  var candidates = @nodes.get(link.page).candidates()
  for edit candidate in candidates {
    candidate.forced = @forced_by(candidate.cut, pages, link, level)
  }

  Candidate { cut, low, high, forced } = choice.choose(candidates, entries)
  (cut, Decision { considered: candidates.size, low, high, forced })
}

// How many pages below this one are in the cut's way. It needn't read any leaf.
fn TreeEditor.forced_by(edit self, cut: Cut, pages: PageFile, link: Link, level: Size) -> Size {
  if level == 0 { return 0 }
  @nodes.load(pages, link, level)
  var forced: Size = 0
  for child in @nodes.branch(link.page).children.filter(child => child.bounds.straddles(cut)) {
    forced += 1 + @forced_by(cut, pages, child, level - 1)
  }

  forced
}

// The low half keeps the page, and the high half gets a new one.
fn TreeEditor.split(
  edit self,
  edit pages: PageFile,
  link: Link,
  level: Size,
  cut: Cut,
  cause: Cause,
) -> Halves {
  spec start = stage(old self, old pages)
  claim @remembers_reads(start) and pages.page_count() >= start.page_count
  claim every saved: Nodes {
    if succeeds and @was_sound(start, saved, link.page, level) {
      is_split(start.over(saved), stage(self, pages).over(saved), link.page, level, none, result)
    }
  }

  @nodes.load(pages, link, level)
  new_page = pages.allocate()
  @cascade.push(Split { page: link.page, new_page, level, cut, cause })
  if level > 0 { @clear_way(edit pages, link.page, level, cut) }
  spec cleared = stage(self, pages)
  prove every saved: Nodes {
    if @was_sound(start, saved, link.page, level) {
      is_updated(start.over(saved), cleared.over(saved), link.page, level, none)
        and not cleared.over(saved).nodes.has(new_page)
    }
  }

  (low, high) = @nodes.get(link.page).split(cut)
  spec dealt = (low, high)
  version = pages.next_version()
  halves = Halves { cut, low: low.link(link.page, version), high: high.link(new_page, version) }
  @nodes.put(link.page, low)
  @nodes.put(new_page, high)
  spec end = stage(self, pages)
  prove every saved: Nodes {
    if @was_sound(start, saved, link.page, level) {
      is_split(start.over(saved), end.over(saved), link.page, level, none, halves)
    }
  } by {
    reshaping.page_split(
      start.over(saved),
      cleared.over(saved),
      end.over(saved),
      link.page,
      level,
      halves,
      dealt.0,
      dealt.1,
    )
  }

  halves
}

// Splits each child of this branch that's in the cut's way.
fn TreeEditor.clear_way(edit self, edit pages: PageFile, page: Size, level: Size, cut: Cut) {
  spec start = stage(old self, old pages)
  claim @remembers_reads(start) and pages.page_count() >= start.page_count
  claim every saved: Nodes {
    if succeeds and @was_sound(start, saved, page, level) {
      is_updated(start.over(saved), stage(self, pages).over(saved), page, level, none)
    }
  }

  for at, child in copy @nodes.branch(page).children {
    invariant @remembers_reads(start) and pages.page_count() >= start.page_count
    invariant every saved: Nodes {
      if @was_sound(start, saved, page, level) {
        is_updated(start.over(saved), stage(self, pages).over(saved), page, level, none)
      }
    }

    if not child.bounds.straddles(cut) { continue }
    spec middle = stage(self, pages)
    @force_split(edit pages, page, level, at, cut)
    spec end = stage(self, pages)
    prove every saved: Nodes {
      if @was_sound(start, saved, page, level) {
        is_updated(start.over(saved), end.over(saved), page, level, none)
      }
    } by {
      reshaping.updated_again(start.over(saved), middle.over(saved), end.over(saved), page, level)
    }
  }
}

fn TreeEditor.force_split(
  edit self,
  edit pages: PageFile,
  page: Size,
  level: Size,
  at: Size,
  cut: Cut,
) {
  spec start = stage(old self, old pages)
  claim @remembers_reads(start) and pages.page_count() >= start.page_count
  claim every saved: Nodes {
    if succeeds and @was_sound(start, saved, page, level) {
      is_updated(start.over(saved), stage(self, pages).over(saved), page, level, none)
    }
  }

  child = copy @nodes.branch(page).children[at]
  spec parent = @nodes.branch(page)
  halves = @split(edit pages, child, level - 1, cut, :forced)
  spec middle = stage(self, pages)
  prove every saved: Nodes {
    if @was_sound(start, saved, page, level) {
      is_split(start.over(saved), middle.over(saved), child.page, level - 1, none, halves)
        and middle.over(saved).nodes.get(page) == start.over(saved).nodes.get(page)
    }
  } by {
    reshaping.child_is_sound(start.over(saved), page, level, parent, at)
  }

  @nodes.replace_child(page, at, halves)
  spec end = stage(self, pages)
  prove every saved: Nodes {
    if @was_sound(start, saved, page, level) {
      is_updated(start.over(saved), end.over(saved), page, level, none)
    }
  } by {
    reshaping.child_split(
      start.over(saved),
      middle.over(saved),
      end.over(saved),
      page,
      level,
      parent,
      at,
      none,
      halves,
    )
  }
}
