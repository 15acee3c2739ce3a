// The pages of the tree that a change has read or written.
import ./branch { Branch, Halves, Link }
import ./node { Node }
import ./page_cache { PageCache }
import ./page_file { PageFile, Version }
import ./soundness { Nodes }
import ./space { Point }
import ./totals { Update }
import ./tree

pub type TreePages {
  cache: PageCache<Node>,
  found: ProofOnly<Nodes>,  // Each page that has been read, as it was then.
  pub readonly changed: ProofOnly<Nodes>,
}
  // The cache is never out of date, and knows which pages it has to write.
  claim every page: Size {
    @cache.peek(page) == (@changed.get(page) else @found.get(page))
      and @cache.is_changed(page) == @changed.has(page)
  }

pub fn TreePages.new() -> TreePages {
  claim result.changed.is_empty() and every saved: Nodes { result.came_from(saved) }

  TreePages { cache: PageCache(), found: proof_only(Nodes()), changed: proof_only(Nodes()) }
}

// Each page that has been read is the one that `saved` has in that place.
pub spec fn TreePages.came_from(self, saved: Nodes) -> Bool {
  every page: Size {
    if @found.has(page) { saved.get(page) == @found.get(page) }
  }
}

// The whole tree, with the changes so far.
pub spec fn TreePages.over(self, saved: Nodes) -> Nodes { saved.union(@changed) }

pub spec fn TreePages.has_only_read(self, before: TreePages) -> Bool {
  identical(@changed, before.changed) and every saved: Nodes {
    if @came_from(saved) { before.came_from(saved) }
  }
}

// Reads the page, unless it's here already. Every method but `put` needs it to be.
pub fn TreePages.load(edit self, pages: PageFile, link: Link, level: Size) {
  claim @has_only_read(old self)

  if @cache.has(link.page) { return }
  contents: Node = if level == 0 {
    :leaf(tree.read_leaf(pages, link))
  } else {
    :branch(tree.read_branch(pages, link), level)
  }

  @found = proof_only(@found.with_entry(link.page, contents))
  @cache.keep(link.page, contents)
}

pub fn TreePages.get(self, page: Size) -> read Node {
  claim every saved: Nodes {
    if @came_from(saved) { @over(saved).get(page) == result }
  }

  @cache.get(page)
}

pub fn TreePages.branch(self, page: Size) -> read Branch {
  :branch(contents, _) = @get(page) else panic("only branches are above level 0")
  contents
}

// All that has happened since `before` is that this page was changed.
pub spec fn TreePages.changed_just(self, page: Size, before: TreePages) -> Bool {
  identical(@found, before.found)
    and @cache.peek(page) is some(contents)
    and identical(@changed, before.changed.with_entry(page, contents))
}

pub fn TreePages.put(edit self, page: Size, take contents: Node) {
  claim @changed_just(page, old self) and @changed.get(page) == old contents

  @changed = proof_only(@changed.with_entry(page, contents))
  @cache.put(page, contents)
}

pub fn TreePages.apply_to_leaf(edit self, page: Size, point: Point, update: Update) -> Bool {
  claim @changed_just(page, old self)

  :leaf(contents) = edit @cache.change(page) else panic("only leaves are at level 0")
  is_applied = contents.apply(point, update)
  @changed = proof_only(@changed.with_entry(page, :leaf(contents)))
  is_applied
}

pub fn TreePages.apply_to_child(edit self, page: Size, at: Size, update: Update, version: Version) {
  claim @changed_just(page, old self)
  claim (old self).get(page) is :branch(was, level)
    and @changed.get(page) is some(:branch(now, its_level))
    and its_level == level
    and now.has_applied(was, at, update)

  :branch(contents, level) = edit @cache.change(page) else panic("only branches have children")
  contents.apply(at, update, version)
  @changed = proof_only(@changed.with_entry(page, :branch(contents, level)))
}

pub fn TreePages.replace_child(edit self, page: Size, at: Size, halves: Halves) {
  claim @changed_just(page, old self)
  claim (old self).get(page) is :branch(was, level)
    and @changed.get(page) is some(:branch(now, its_level))
    and its_level == level
    and now.has_replaced(was, at, halves)

  :branch(contents, level) = edit @cache.change(page) else panic("only branches have children")
  contents.replace_child(at, halves)
  @changed = proof_only(@changed.with_entry(page, :branch(contents, level)))
}

pub fn TreePages.write_changes(self, edit pages: PageFile) {
  claim every page: Size {
    if @changed.get(page) is some(contents) { is_written(contents, page, pages) }
  }

  numbers = @cache.changed_pages()
  for at, page in numbers {
    invariant every done in numbers[..at] {
      @changed.get(done) is some(contents) and is_written(contents, done, pages)
    }

    match @get(page) {
      :leaf(contents) => pages.write(page, contents)
      :branch(contents, _) => pages.write(page, contents)
    }
  }
}

// The next commit will save this as the page's contents.
pub spec fn is_written(contents: Node, page: Size, pages: PageFile) -> Bool {
  match contents {
    :leaf(its) => pages.will_save(page, its)
    :branch(its, _) => pages.will_save(page, its)
  }
}
