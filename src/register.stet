// Every seedling by its tag, in a B+ tree. The K-D-B tree has only totals, so this is what says
// where a seedling stands when it's marked, and whether it has been recorded before.
import bytes { Bytes }
import ./page_cache { PageCache }
import ./page_file { Address, Capacity, PageFile, Version }
import ./space { Point }
import ./totals { Status }

// The most entries that fit on a page, however large their numbers are.
const max_entries = 120

pub type Tag = Int where it >= 0
pub data Seedling { tag: Tag, point: Point, status: Status }

// Both kinds are sorted by tag.
pub type Node = seedlings(List<Seedling>) | directory(List<Section>)

// A page that has the tags from `first` up to the next section's.
pub data Section { first: Tag, page: Size, version: Version = 0 }

fn Section.address(self) -> Address { Address { page: @page, version: @version } }

pub Node is Bytes { is_saved = true }

pub type Register { root: Address, capacity: Capacity, nodes: PageCache<Node> }

pub fn Register.new(root: Address, capacity: Capacity?) -> Register {
  Register { root, capacity: min(capacity else max_entries, max_entries), nodes: PageCache() }
}

pub fn Register.find(edit self, pages: PageFile, tag: Tag) -> Seedling? {
  var address = @root
  loop {
    @load(pages, address)
    match @nodes.get(address.page) {
      :directory(sections) => address = sections[section_of(sections, tag)].address()
      :seedlings(seedlings) => {
        nearest = try seedlings.get(slot_of(seedlings, tag))
        return if nearest.tag == tag { nearest } else { none }
      }
    }
  }
}

fn Register.load(edit self, pages: PageFile, address: Address) {
  if not @nodes.has(address.page) { @nodes.keep(address.page, pages.read<Node>(address)) }
}

fn section_of(sections: [Section], tag: Tag) -> Int {
  sections.partition_point(section => section.first <= tag) - 1
}

// Where the tag is in the list, or would be inserted.
fn slot_of(seedlings: [Seedling], tag: Tag) -> Int {
  seedlings.partition_point(seedling => seedling.tag < tag)
}

// Adds the seedling, or replaces the one that has its tag.
pub fn Register.put(edit self, edit pages: PageFile, seedling: Seedling) {
  claim pages.page_count() >= (old pages).page_count()

  split_off = @put_below(edit pages, @root, seedling, is_last: true)
  @root.version = pages.next_version()
  added = split_off else return
  sections = [Section { first: 0, page: @root.page, version: @root.version }, added]
  @root.page = pages.allocate()
  @nodes.put(@root.page, :directory(sections))
}

// Returns the new page, if this one had to split. `is_last` says that it ends its level.
fn Register.put_below(
  edit self,
  edit pages: PageFile,
  address: Address,
  seedling: Seedling,
  is_last: Bool,
) -> Section? {
  claim pages.page_count() >= (old pages).page_count()

  (page, version) = (address.page, pages.next_version())
  @load(pages, address)
  var at = 0
  if @nodes.get(page) is :directory(sections) {
    at = section_of(sections, seedling.tag) + 1
    (child, is_last_child) = (sections[at - 1].address(), is_last and at == sections.size)
    added = @put_below(edit pages, child, seedling, is_last_child)
    if edit @nodes.change(page) is :directory(changed) {
      changed[at - 1].version = version
      changed.insert(at, try added)
    }
  } else if edit @nodes.change(page) is :seedlings(seedlings) {
    at = slot_of(seedlings, seedling.tag)
    if seedlings.get(at)?.tag == seedling.tag {
      seedlings[at] = seedling
    } else {
      seedlings.insert(at, seedling)
    }
  }

  size = @nodes.get(page).entry_count()
  if size <= @capacity { return none }

  // Tags usually rise, and halving would then leave every page half empty for good.
  kept = if is_last and at == size - 1 { at } else { size / 2 }
  (first, rest) = @nodes.change(page).split_off(kept)
  new_page = pages.allocate()
  @nodes.put(new_page, rest)
  Section { first, page: new_page, version }
}

// Some seedling has to have the tag. Its page keeps its range of tags, even if it's left empty.
pub fn Register.remove(edit self, pages: PageFile, tag: Tag) {
  var address = @root
  @root.version = pages.next_version()
  loop {
    @load(pages, address)
    match edit @nodes.change(address.page) {
      :directory(sections) => {
        at = section_of(sections, tag)
        address = sections[at].address()
        sections[at].version = pages.next_version()
      }
      :seedlings(seedlings) => {
        at = seedlings.find_where(its => its.tag == tag) else panic("the caller found this tag")
        _ = seedlings.remove(at)
        return
      }
    }
  }
}

fn Node.entry_count(self) -> Size {
  match self {
    :seedlings(seedlings) => seedlings.size
    :directory(sections) => sections.size
  }
}

// Removes the entries from `at` on, and returns them with their first tag.
fn Node.split_off(edit self, at: Int) -> (Tag, Node) {
  match edit self {
    :seedlings(seedlings) => (seedlings[at].tag, :seedlings(seedlings.split_off(at)))
    :directory(sections) => (sections[at].first, :directory(sections.split_off(at)))
  }
}

// Writes the changed pages, and returns the root's address.
pub fn Register.finish(take self, edit pages: PageFile) -> Address {
  claim result == old @root
  claim every page: Size {
    if (old @nodes).is_changed(page) {
      (old @nodes).peek(page) is some(contents) and pages.will_save(page, contents)
    }
  }

  numbers = @nodes.changed_pages()
  for at, page in numbers {
    invariant every done in numbers[..at] {
      @nodes.peek(done) is some(contents) and pages.will_save(done, contents)
    }

    pages.write(page, @nodes.get(page))
  }

  @root
}

// Visits the saved seedlings under this page, in the order of their tags.
pub fn for_each(pages: PageFile, address: Address, visit: fn(Seedling)) {
  match pages.read<Node>(address) {
    :seedlings(seedlings) => for seedling in seedlings { visit(seedling) }
    :directory(sections) => for section in sections { for_each(pages, section.address(), visit) }
  }
}
