// Changes the K-D-B tree. A page that overflows splits, which may overflow its parent, and so on
// upward. A branch's cut also splits each page below it that's in its way, and so on downward.
import ./branch { Branch, Halves, Link }
import ./choice { Candidate }
import ./history { Cause, Decision, Split }
import ./node { Node }
import ./page_file { Capacity, Damaged, PageFile }
import ./reshaping { Event, View, is_as_weighed, is_on_course, is_split, is_updated }
import ./soundness { Nodes, census, crossed, is_sound_link }
import ./space { Bounds, Cut, Point }
import ./totals { Status, Update }
import ./tree { Tree }
import ./tree_pages { TreePages }

// The most entries that fit on a page, however large their numbers are.
const max_spots = 72
const max_children = 42

pub type TreeEditor {
  root: Link,
  level: Size,
  leaf_capacity: Capacity,
  branch_capacity: Capacity,
  pub readonly nodes: TreePages,
  cascade: List<Split> = [],  // The splits of the update that's under way.
}

pub fn TreeEditor.new(saved: Tree, capacity: Capacity?) -> TreeEditor {
  claim result.root == saved.root
    and result.level == saved.level
    and result.nodes.changed.is_empty()

  TreeEditor {
    root: saved.root,
    level: saved.level,
    leaf_capacity: min(capacity else max_spots, max_spots),
    branch_capacity: min(capacity else max_children, max_children),
    nodes: TreePages(),
  }
}

// A moment in a change.
spec data Stage { nodes: TreePages, page_count: Int }

spec fn stage(editor: TreeEditor, pages: PageFile) -> Stage {
  Stage { nodes: editor.nodes, page_count: pages.page_count() }
}

// The whole tree at that moment, if the file has these pages.
spec fn Stage.over(self, saved: Nodes) -> View {
  View { nodes: @nodes.over(saved), page_count: @page_count }
}

// What's been read so far came from `saved`, and this page was sound at that moment.
spec fn TreeEditor.was_sound(self, then: Stage, saved: Nodes, page: Size, level: Int) -> Bool {
  @nodes.came_from(saved) and then.over(saved).is_sound(page, level)
}

spec fn TreeEditor.has_updated(
  self,
  then: Stage,
  pages: PageFile,
  page: Size,
  level: Int,
  event: Event?,
) -> Bool {
  every saved: Nodes {
    if @was_sound(then, saved, page, level) {
      is_updated(then.over(saved), stage(self, pages).over(saved), page, level, event)
    }
  }
}

spec fn TreeEditor.is_on_course(
  self,
  then: Stage,
  pages: PageFile,
  page: Size,
  level: Int,
  cut: Cut,
) -> Bool {
  every saved: Nodes {
    if @was_sound(then, saved, page, level) {
      is_on_course(then.over(saved), stage(self, pages).over(saved), page, level, cut)
    }
  }
}

// No read has been forgotten since then, and no page given back.
spec fn TreeEditor.follows(self, then: Stage, pages: PageFile) -> Bool {
  pages.page_count() >= then.page_count and every saved: Nodes {
    if @nodes.came_from(saved) { then.nodes.came_from(saved) }
  }
}

// Every link is true, from the root down, if the file has these pages.
pub spec fn TreeEditor.is_sound(self, pages: PageFile, saved: Nodes) -> Bool {
  view = stage(self, pages).over(saved)
  is_sound_link(view.nodes, @root, @level) and view.has_free_end()
}

// The tree's seedlings differ from those of `before` by just this event.
pub spec fn TreeEditor.has_recorded(self, event: Event, before: TreeEditor, saved: Nodes) -> Bool {
  every area: Bounds {
    every status: Status {
      census(@nodes.over(saved), @root.page, @level, area, status)
        == census(before.nodes.over(saved), before.root.page, before.level, area, status)
          + reshaping.effect(event, area, status)
    }
  }
}

// Records a seedling's planting, or its new status. Returns the splits that it caused, with each
// overflow followed by those that it forced.
pub fn TreeEditor.apply(
  edit self,
  edit pages: PageFile,
  point: Point,
  update: Update,
) -> List<Split> {
  spec event = Event { point, update }

  // A sound tree stays sound, and the update shows in just the areas that have the point.
  claim every saved: Nodes {
    if succeeds and @nodes.came_from(saved) and (old self).is_sound(old pages, saved) {
      @is_sound(pages, saved) and @has_recorded(event, old self, saved)
    }
  }

  claim @follows(stage(old self, old pages), pages)

  // A page that overflows is split by the cut that was just chosen.
  claim before TreeEditor.split(_, _, _, _, cut, cause) {
    if cause is :overflow(decision) {
      last TreeEditor.choose_cut returned chosen and chosen == (cut, decision)
    }
  }

  if @apply_below(edit pages, @root, @level, point, update) is some(halves) {
    spec middle = stage(self, pages)
    @root.page = pages.allocate()
    @level += 1
    @nodes.put(@root.page, :branch(Branch.above(@root.bounds, halves), @level))
    spec end = stage(self, pages)
    prove every saved: Nodes {
      if @nodes.came_from(saved) and (old self).is_sound(old pages, saved) {
        end.over(saved).is_sound(@root.page, @level) and @has_recorded(event, old self, saved)
      }
    } by {
      reshaping.new_root(middle.over(saved), end.over(saved), @root.page, @level, halves)
    }
  }

  @root.apply(update, pages.next_version())
  replace(edit @cascade, [])
}

// It has the same pages as `before`, under the same root.
pub spec fn TreeEditor.is_same_tree(self, before: TreeEditor, saved: Nodes) -> Bool {
  (every page: Size {
    @nodes.over(saved).get(page) == before.nodes.over(saved).get(page)
  })
    and @root == Link { ..before.root, version: @root.version }
    and @level == before.level
}

// Saves the root again as it is, under this change's version. `Tree.check_root` relies on that.
pub fn TreeEditor.renew_root(edit self, pages: PageFile) {
  claim every saved: Nodes {
    if succeeds and @nodes.came_from(saved) { @is_same_tree(old self, saved) }
  }

  @nodes.load(pages, @root, @level)
  @nodes.put(@root.page, @nodes.get(@root.page))
  @root.version = pages.next_version()
}

// Writes the changed pages, and returns the tree that they make.
pub fn TreeEditor.finish(take self, edit pages: PageFile) -> Tree {
  claim result.root == old @root and result.level == old @level
  claim every page: Size {
    if (old @nodes).changed.get(page) is some(contents) {
      tree_pages.is_written(contents, page, pages)
    }
  }

  @nodes.write_changes(edit pages)
  Tree { root: @root, level: @level }
}

// Returns the page's halves if it overflowed. The caller updates its link afterward, and not
// before, since a page is checked against its link as it's read.
fn TreeEditor.apply_below(
  edit self,
  edit pages: PageFile,
  link: Link,
  level: Size,
  point: Point,
  update: Update,
) -> Halves? {
  spec start = stage(old self, old pages)
  spec event = Event { point, update }
  claim @follows(start, pages)
  claim every saved: Nodes {
    if succeeds and @was_sound(start, saved, link.page, level) {
      (before, after) = (start.over(saved), stage(self, pages).over(saved))
      match result {
        none => is_updated(before, after, link.page, level, event)
        some(halves) => is_split(before, after, link.page, level, event, halves)
      }
    }
  }

  @nodes.load(pages, link, level)
  if level == 0 {
    @apply_to_leaf(pages, link.page, point, update)
  } else {
    @apply_to_branch(edit pages, link.page, level, point, update)
  }

  spec middle = stage(self, pages)
  capacity = if level == 0 { @leaf_capacity } else { @branch_capacity }
  if @nodes.get(link.page).entry_count() <= capacity { return none }
  (cut, decision) = @choose_cut(pages, link, level)
  halves = @split(edit pages, link, level, cut, :overflow(decision))
  spec end = stage(self, pages)
  prove every saved: Nodes {
    if @was_sound(start, saved, link.page, level) {
      is_split(start.over(saved), end.over(saved), link.page, level, event, halves)
    }
  } by {
    (before, full, after) = (start.over(saved), middle.over(saved), end.over(saved))
    reshaping.updated_and_split(before, full, after, link.page, level, event, halves)
  }

  halves
}

fn TreeEditor.apply_to_leaf(edit self, pages: PageFile, page: Size, point: Point, update: Update) {
  spec start = stage(old self, pages)
  spec event = Event { point, update }
  claim @follows(start, pages)
  claim if succeeds { @has_updated(start, pages, page, 0, event) }

  if not @nodes.apply_to_leaf(page, point, update) { fail Damaged.page(page) }
  spec end = stage(self, pages)
  prove every saved: Nodes {
    if @was_sound(start, saved, page, 0) {
      is_updated(start.over(saved), end.over(saved), page, 0, event)
    }
  } by {
    reshaping.leaf_updated(start.over(saved), end.over(saved), page, event)
  }
}

// Passes the update to the child that has the point, and then brings its link up to date.
fn TreeEditor.apply_to_branch(
  edit self,
  edit pages: PageFile,
  page: Size,
  level: Size,
  point: Point,
  update: Update,
) {
  spec start = stage(old self, old pages)
  spec event = Event { point, update }
  claim @follows(start, pages)
  claim if succeeds { @has_updated(start, pages, page, level, event) }

  at = @nodes.branch(page).find(point)
  child = copy @nodes.branch(page).children[at]
  spec parent = @nodes.branch(page)
  overflow = @apply_below(edit pages, child, level - 1, point, update)
  spec middle = stage(self, pages)
  prove every saved: Nodes {
    if @was_sound(start, saved, page, level) {
      start.over(saved).is_sound(child.page, level - 1)
        and start.over(saved).nodes.get(page) == Node.branch(parent, level)
        and middle.over(saved).nodes.get(page) == start.over(saved).nodes.get(page)
    }
  }

  if overflow is some(halves) {
    @nodes.replace_child(page, at, halves)
    spec end = stage(self, pages)
    prove every saved: Nodes {
      if @was_sound(start, saved, page, level) {
        is_updated(start.over(saved), end.over(saved), page, level, event)
      }
    } by {
      (before, below, after) = (start.over(saved), middle.over(saved), end.over(saved))
      prove before.nodes.get(page) == Node.branch(parent, level)
      prove below.nodes.get(page) == Node.branch(parent, level)
      prove reshaping.differ_at(below, after, page, page)
      prove reshaping.worked_below(before, below, after, page, level, parent, at)
      prove is_split(before, below, child.page, level - 1, event, halves)
      reshaping.child_split(before, below, after, page, level, parent, at, event, halves)
    }
  } else {
    @nodes.apply_to_child(page, at, update, pages.next_version())
    spec end = stage(self, pages)
    prove every saved: Nodes {
      if @was_sound(start, saved, page, level) {
        is_updated(start.over(saved), end.over(saved), page, level, event)
      }
    } by {
      (before, below, after) = (start.over(saved), middle.over(saved), end.over(saved))
      prove before.nodes.get(page) == Node.branch(parent, level)
      prove below.nodes.get(page) == Node.branch(parent, level)
      prove reshaping.differ_at(below, after, page, page)
      prove reshaping.worked_below(before, below, after, page, level, parent, at)
      prove is_updated(before, below, child.page, level - 1, event)
      reshaping.child_updated(before, below, after, page, level, parent, at, event)
    }
  }
}

fn TreeEditor.choose_cut(edit self, pages: PageFile, link: Link, level: Size) -> (Cut, Decision) {
  spec start = stage(old self, pages)
  claim @nodes.has_only_read(old @nodes)

  // The cut is balanced and relieves the page, and no balanced candidate goes through fewer pages.
  claim if succeeds {
    any TreeEditor.weigh_cuts(_, _, _, _) returned candidates {
      every saved: Nodes {
        if @was_sound(start, saved, link.page, level) {
          is_best(result.0, result.1, candidates, start.over(saved), link.page, level)
        }
      }
    }
  }

  entries = @nodes.get(link.page).entry_count()
  candidates = @weigh_cuts(pages, link, level)
  Candidate { cut, low, high, forced } = choice.choose(candidates, entries)
  (cut, Decision { considered: candidates.size, low, high, forced })
}

spec fn is_best(
  cut: Cut,
  decision: Decision,
  candidates: [Candidate],
  view: View,
  page: Size,
  level: Int,
) -> Bool {
  full = view.nodes.get(page) else return false
  entries = full.entry_count()
  chosen = Candidate { cut, low: decision.low, high: decision.high, forced: decision.forced }
  candidates.has(chosen)
    and choice.is_balanced(chosen, candidates, entries)
    and (entries < 2 or chosen.relieves(entries))
    and every other in candidates {
      view.bears_out(other, page, level)
        and (not choice.is_balanced(other, candidates, entries) or chosen.forced <= other.forced)
    }
}

fn TreeEditor.weigh_cuts(edit self, pages: PageFile, link: Link, level: Size) -> List<Candidate> {
  spec start = stage(old self, pages)
  claim @nodes.has_only_read(old @nodes)

  // Each candidate's figures are true, and a full page has one that relieves it.
  claim every saved: Nodes {
    if succeeds and @was_sound(start, saved, link.page, level) {
      every candidate in result { start.over(saved).bears_out(candidate, link.page, level) }
    }
  }

  claim every saved: Nodes {
    if succeeds
        and @was_sound(start, saved, link.page, level)
        and start.over(saved).nodes.get(link.page) is some(full)
        and full.entry_count() >= 2 {
      any candidate in result { candidate.relieves(full.entry_count()) }
    }
  }

  measured = @nodes.get(link.page).candidates()
  var weighed = List<Candidate>()
  for at, candidate in measured {
    invariant weighed.size == at and every done in 0..at {
      weighed[done] == Candidate { ..measured[done], forced: weighed[done].forced }
    }

    weighed.push(Candidate { ..candidate, forced: @forced_by(candidate.cut, pages, link, level) })
  }

  weighed
}

// How many pages below this one are in the cut's way. It needn't read any leaf.
fn TreeEditor.forced_by(edit self, cut: Cut, pages: PageFile, link: Link, level: Size) -> Size {
  spec start = stage(old self, pages)
  claim @nodes.has_only_read(old @nodes)
  claim every saved: Nodes {
    if succeeds and @was_sound(start, saved, link.page, level) {
      result == crossed(start.over(saved).nodes, link.page, level, cut)
    }
  }

  if level == 0 { return 0 }
  @nodes.load(pages, link, level)
  spec loaded = @nodes
  in_the_way = @nodes.branch(link.page).children.filter(child => child.bounds.straddles(cut))
  var forced: Size = 0
  for at, child in in_the_way {
    invariant @nodes.has_only_read(loaded)
    invariant every saved: Nodes {
      if @was_sound(start, saved, link.page, level) {
        forced == in_the_way[..at].sum(
          done => 1 + crossed(start.over(saved).nodes, done.page, level - 1, cut)
        )
      }
    }

    forced += 1 + @forced_by(cut, pages, child, level - 1)
  }

  forced
}

// The low half keeps the page, and the high half gets a new one.
fn TreeEditor.split(
  edit self,
  edit pages: PageFile,
  link: Link,
  level: Size,
  cut: Cut,
  cause: Cause,
) -> Halves {
  spec start = stage(old self, old pages)
  claim @follows(start, pages)
  claim every saved: Nodes {
    if succeeds and @was_sound(start, saved, link.page, level) {
      is_split(start.over(saved), stage(self, pages).over(saved), link.page, level, none, result)
    }
  }

  claim if succeeds { result.cut == cut }
  claim every saved: Nodes {
    if succeeds and @was_sound(start, saved, link.page, level) {
      is_as_weighed(start.over(saved), stage(self, pages).over(saved), link.page, level, result)
    }
  }

  @nodes.load(pages, link, level)
  new_page = pages.allocate()
  @cascade.push(Split { page: link.page, new_page, level, cut, cause })
  spec allocated = stage(self, pages)
  if level > 0 { @clear_way(edit pages, link.page, level, cut) }
  spec cleared = stage(self, pages)
  prove every saved: Nodes {
    if @was_sound(start, saved, link.page, level) {
      is_updated(start.over(saved), cleared.over(saved), link.page, level, none)
        and not cleared.over(saved).nodes.has(new_page)
    }
  }

  (low, high) = @nodes.get(link.page).split(cut)
  spec dealt = (low, high)
  prove every saved: Nodes {
    if @was_sound(start, saved, link.page, level) {
      cleared.page_count
          == start.page_count + 1 + crossed(start.over(saved).nodes, link.page, level, cut)
        and start.over(saved).nodes.get(link.page) is some(whole)
        and low.entry_count() == whole.sides(cut).0
        and high.entry_count() == whole.sides(cut).1
    }
  } by {
    prove is_on_course(allocated.over(saved), cleared.over(saved), link.page, level, cut)
    prove crossed(cleared.over(saved).nodes, link.page, level, cut) == 0
  }

  version = pages.next_version()
  halves = Halves { cut, low: low.link(link.page, version), high: high.link(new_page, version) }
  @nodes.put(link.page, low)
  @nodes.put(new_page, high)
  spec end = stage(self, pages)
  prove every saved: Nodes {
    if @was_sound(start, saved, link.page, level) {
      is_split(start.over(saved), end.over(saved), link.page, level, none, halves)
    }
  } by {
    reshaping.page_split(
      start.over(saved),
      cleared.over(saved),
      end.over(saved),
      link.page,
      level,
      halves,
      dealt.0,
      dealt.1,
    )
  }

  halves
}

// Splits each child of this branch that's in the cut's way.
fn TreeEditor.clear_way(edit self, edit pages: PageFile, page: Size, level: Size, cut: Cut) {
  spec start = stage(old self, old pages)
  claim @follows(start, pages)
  claim if succeeds { @is_on_course(start, pages, page, level, cut) }

  for at, child in copy @nodes.branch(page).children {
    invariant @is_on_course(start, pages, page, level, cut)

    if not child.bounds.straddles(cut) { continue }
    spec middle = stage(self, pages)
    @force_split(edit pages, page, level, at, cut)
    spec end = stage(self, pages)
    prove every saved: Nodes {
      if @was_sound(start, saved, page, level) {
        is_on_course(start.over(saved), end.over(saved), page, level, cut)
      }
    } by {
      reshaping.stays_on_course(
        start.over(saved),
        middle.over(saved),
        end.over(saved),
        page,
        level,
        cut,
      )
    }
  }
}

fn TreeEditor.force_split(
  edit self,
  edit pages: PageFile,
  page: Size,
  level: Size,
  at: Size,
  cut: Cut,
) {
  spec start = stage(old self, old pages)
  claim @follows(start, pages)
  claim if succeeds { @is_on_course(start, pages, page, level, cut) }

  child = copy @nodes.branch(page).children[at]
  spec parent = @nodes.branch(page)
  halves = @split(edit pages, child, level - 1, cut, :forced)
  spec middle = stage(self, pages)
  prove every saved: Nodes {
    if @was_sound(start, saved, page, level) {
      is_split(start.over(saved), middle.over(saved), child.page, level - 1, none, halves)
        and is_as_weighed(start.over(saved), middle.over(saved), child.page, level - 1, halves)
        and start.over(saved).nodes.get(page) == Node.branch(parent, level)
        and middle.over(saved).nodes.get(page) == start.over(saved).nodes.get(page)
    }
  }

  @nodes.replace_child(page, at, halves)
  spec end = stage(self, pages)
  prove every saved: Nodes {
    if @was_sound(start, saved, page, level) {
      is_on_course(start.over(saved), end.over(saved), page, level, cut)
    }
  } by {
    (before, below, after) = (start.over(saved), middle.over(saved), end.over(saved))
    prove reshaping.worked_below(before, below, after, page, level, parent, at)
    reshaping.child_forced(before, below, after, page, level, parent, at, halves)
  }
}
