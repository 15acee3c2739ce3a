// The storage engine: one campaign's tree, register and history, kept in step in one file of pages.
import bytes { Bytes }
import ./branch { Link }
import ./history
import ./leaf { Leaf }
import ./page_file { Capacity, Damaged, PageFile }
import ./register { Register, Seedling, Tag }
import ./space { Bounds, Point, everywhere }
import ./totals { Status, Totals, Update }
import ./tree { Tree }
import ./tree_editor { TreeEditor }

const header_page = 0

pub data Header {
  capacity: Capacity?,
  page_count: Size,
  tree: Tree,
  register_root: Size,
  history_end: Size? = none,
}

Header is Bytes { is_saved = true }

pub type Refusal = unknown_tag(Tag) | tag_taken(Seedling)

// With no capacity, each page holds as much as fits.
pub fn create(folder: Path, capacity: Capacity?) {
  root = Link { page: 1, bounds: everywhere, totals: Totals {} }
  header = Header { capacity, page_count: 3, tree: Tree { root, level: 0 }, register_root: 2 }
  page_file.create(folder, [
    bytes.encode(header),
    bytes.encode(Leaf.empty(everywhere)),
    bytes.encode(register.Node.seedlings([])),
  ])
}

fn read_header(pages: PageFile) -> Header {
  header = pages.read<Header>(header_page)
  if header.page_count != pages.page_count() { fail Damaged.length }
  header
}

// The campaign as it was last committed. No change can begin until this is dropped.
pub type Snapshot { pub readonly pages: PageFile, pub readonly header: Header }

pub fn Snapshot.open(folder: Path) -> Snapshot {
  pages = PageFile.open_to_read(folder)
  Snapshot { header: read_header(pages), pages }
}

pub fn Snapshot.count(self, area: Bounds) -> Totals { @header.tree.count(@pages, area) }

pub fn Snapshot.find(self, tag: Tag) -> Seedling {
  var tags = Register(@header.register_root, @header.capacity)
  tags.find(@pages, tag) else fail Refusal.unknown_tag(tag)
}

pub fn Snapshot.splits(self) -> List<history.Entry> {
  history.read_all(@pages, @header.history_end)
}

// A change that's being put together in memory.
pub type Change {
  pages: PageFile,
  tree: TreeEditor,
  register: Register,
  splits: List<history.Entry> = [],
}

// Saves all that `work` does, or nothing if it fails.
pub fn change<E>(folder: Path, work: fn(edit Change) fails E) {
  opened = PageFile.open_to_write(folder)
  before = read_header(opened)
  var draft = Change {
    pages: opened,
    tree: TreeEditor(before.tree, before.capacity),
    register: Register(before.register_root, before.capacity),
  }

  work(edit draft)

  var pages = take draft.pages, after = copy before
  after.tree = (take draft.tree).finish(edit pages)
  after.register_root = (take draft.register).finish(edit pages)
  after.history_end = history.append(edit pages, before.history_end, draft.splits)
  after.page_count = pages.page_count()
  if after != before { pages.write(header_page, after) }
  pages.commit()
}

// Returns false if just this planting was recorded before.
pub fn Change.plant(edit self, tag: Tag, point: Point) -> Bool {
  // Only a tag that the register doesn't have is added to the totals.
  claim before TreeEditor.apply(_, _, _, _) { Register.find(tag: tag) returned none }

  if @register.find(@pages, tag) is some(known) {
    if known.point != point { fail Refusal.tag_taken(known) }
    return false
  }

  cascade = @tree.apply(edit @pages, point, Update { before: none, after: :unchecked })
  for split in cascade { @splits.push(history.Entry { tag, split }) }
  @register.put(edit @pages, Seedling { tag, point, status: :unchecked })
  true
}

// Returns false if the seedling had this status already.
pub fn Change.mark(edit self, tag: Tag, status: Status) -> Bool {
  known = @register.find(@pages, tag) else fail Refusal.unknown_tag(tag)
  if known.status == status { return false }
  _ = @tree.apply(edit @pages, known.point, Update { before: known.status, after: status })
  @register.put(edit @pages, Seedling { ..known, status })
  true
}
