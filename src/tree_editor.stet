// Changes the K-D-B tree. A page that overflows splits, which may overflow its parent, and so on
// upward. A branch's cut also splits each page below it that's in its way, and so on downward.
import ./branch { Branch, Halves, Link }
import ./choice
import ./history { Cause, Decision, Split }
import ./leaf { Leaf }
import ./page_cache { PageCache }
import ./page_file { Capacity, Damaged, PageFile }
import ./space { Cut, Point }
import ./totals { Update }
import ./tree { Tree }

// The most entries that fit on a page, however large their numbers are.
const max_spots = 72
const max_children = 42

pub type TreeEditor {
  root: Link,
  level: Size,
  leaf_capacity: Capacity,
  branch_capacity: Capacity,
  leaves: PageCache<Leaf>,
  branches: PageCache<Branch>,
  cascade: List<Split> = [],  // The splits of the update that's under way.
}

pub fn TreeEditor.new(saved: Tree, capacity: Capacity?) -> TreeEditor {
  TreeEditor {
    root: saved.root,
    level: saved.level,
    leaf_capacity: min(capacity else max_spots, max_spots),
    branch_capacity: min(capacity else max_children, max_children),
    leaves: PageCache(),
    branches: PageCache(),
  }
}

// Records a seedling's planting, or its new status. Returns the splits that it caused, with each
// overflow followed by those that it forced.
pub fn TreeEditor.apply(
  edit self,
  edit pages: PageFile,
  point: Point,
  update: Update,
) -> List<Split> {
  if @apply_below(edit pages, @root, @level, point, update) is some(halves) {
    @root.page = pages.allocate()
    @level += 1
    @branches.put(@root.page, Branch.above(@root.bounds, halves))
  }

  @root.apply(update, pages.next_version())
  replace(edit @cascade, [])
}

// Writes the changed pages, and returns the tree that they make.
pub fn TreeEditor.finish(take self, edit pages: PageFile) -> Tree {
  page_cache.write_changes(take @leaves, edit pages)
  page_cache.write_changes(take @branches, edit pages)
  Tree { root: @root, level: @level }
}

// Returns the page's halves if it overflowed. The caller updates its link afterward, and not
// before, since a page is checked against its link as it's read.
fn TreeEditor.apply_below(
  edit self,
  edit pages: PageFile,
  link: Link,
  level: Size,
  point: Point,
  update: Update,
) -> Halves? {
  @load(pages, link, level)
  if level == 0 {
    if not @leaves.change(link.page).apply(point, update) { fail Damaged.page(link.page) }
  } else {
    at = @branches.get(link.page).find(point)
    child = copy @branches.get(link.page).children[at]
    match @apply_below(edit pages, child, level - 1, point, update) {
      some(halves) => @branches.change(link.page).replace_child(at, halves)
      none => @branches.change(link.page).apply(at, update, pages.next_version())
    }
  }

  capacity = if level == 0 { @leaf_capacity } else { @branch_capacity }
  if @entry_count(link, level) <= capacity { return none }
  (cut, decision) = @choose_cut(pages, link, level)
  @split(edit pages, link, level, cut, :overflow(decision))
}

fn TreeEditor.load(edit self, pages: PageFile, link: Link, level: Size) {
  if level == 0 {
    @leaves.load(link.page, () => tree.read_leaf(pages, link))
  } else {
    @branches.load(link.page, () => tree.read_branch(pages, link))
  }
}

fn TreeEditor.entry_count(self, link: Link, level: Size) -> Size {
  if level == 0 {
    @leaves.get(link.page).spots.size
  } else {
    @branches.get(link.page).children.size
  }
}

fn TreeEditor.choose_cut(edit self, pages: PageFile, link: Link, level: Size) -> (Cut, Decision) {
  var candidates = if level == 0 {
    @leaves.get(link.page).candidates()
  } else {
    @branches.get(link.page).candidates()
  }

  for edit candidate in candidates {
    candidate.forced = @forced_by(candidate.cut, pages, link, level)
  }

  choice.Candidate { cut, low, high, forced } = choice.choose(candidates, @entry_count(link, level))
  (cut, Decision { considered: candidates.size, low, high, forced })
}

// How many pages below this one are in the cut's way. It needn't read any leaf.
fn TreeEditor.forced_by(edit self, cut: Cut, pages: PageFile, link: Link, level: Size) -> Size {
  if level == 0 { return 0 }
  @load(pages, link, level)
  var forced: Size = 0
  for child in @branches.get(link.page).children.filter(child => child.bounds.straddles(cut)) {
    forced += 1 + @forced_by(cut, pages, child, level - 1)
  }

  forced
}

// The low half keeps the page, and the high half gets a new one.
fn TreeEditor.split(
  edit self,
  edit pages: PageFile,
  link: Link,
  level: Size,
  cut: Cut,
  cause: Cause,
) -> Halves {
  @load(pages, link, level)
  new_page = pages.allocate()
  @cascade.push(Split { page: link.page, new_page, level, cut, cause })
  if level == 0 {
    (low, high) = @leaves.get(link.page).split(cut)
    return Halves {
      cut,
      low: @put_leaf(pages, link.page, low),
      high: @put_leaf(pages, new_page, high),
    }
  }

  for at, child in copy @branches.get(link.page).children {
    if not child.bounds.straddles(cut) { continue }
    halves = @split(edit pages, child, level - 1, cut, :forced)
    @branches.change(link.page).replace_child(at, halves)
  }

  (low, high) = @branches.get(link.page).split(cut)
  Halves { cut, low: @put_branch(pages, link.page, low), high: @put_branch(pages, new_page, high) }
}

fn TreeEditor.put_leaf(edit self, pages: PageFile, page: Size, take contents: Leaf) -> Link {
  link = Link {
    page,
    bounds: contents.bounds,
    totals: contents.totals(),
    version: pages.next_version(),
  }

  @leaves.put(page, contents)
  link
}

fn TreeEditor.put_branch(edit self, pages: PageFile, page: Size, take contents: Branch) -> Link {
  link = Link {
    page,
    bounds: contents.bounds,
    totals: contents.totals(),
    version: pages.next_version(),
  }

  @branches.put(page, contents)
  link
}
