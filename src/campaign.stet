// Starts and changes a campaign, whose tree, register, index and histories are kept in step in one
// file. To read one, see snapshot.stet.
import bytes
import ./header { FirstHeader, Header, header_page, read_header }
import ./history
import ./indexing
import ./page_file { Capacity, PageFile }
import ./place_index
import ./refusal { Refusal }
import ./register { Register, Seedling, Tag }
import ./reshaping { Event }
import ./retags { Retag, Retags }
import ./snapshot { Snapshot }
import ./soundness { Nodes }
import ./space { Point }
import ./totals { Status, Update }
import ./tree { Tree }
import ./tree_editor { TreeEditor }

// With no capacity, each page holds as much as fits.
pub fn create(folder: Path, capacity: Capacity?) {
  (empty, root) = Tree.empty(page: 1)
  header = FirstHeader { capacity, page_count: 3, tree: empty, register_root: 2 }
  page_file.create(folder, [
    bytes.encode(header),
    bytes.encode(root),
    bytes.encode(register.Node.seedlings([])),
  ])
}

// A change that's being put together in memory.
pub type Change {
  pages: PageFile,
  tree: TreeEditor,
  register: Register,
  retags: Retags,
  splits: List<history.Entry> = [],
  planted: List<place_index.Entry> = [],
}

// Saves all that `work` does, or nothing if it fails.
pub fn change<E>(folder: Path, work: fn(edit Change) fails E) {
  claim if succeeds {
    TreeEditor.finish called and Register.finish called and history.append returned _
  }

  claim if succeeds {
    after PageFile.write(_, _, _) returned _ { PageFile.commit returned _ }
  }

  // The header that's left behind, whether it's kept or written, names all that the work made.
  claim if succeeds {
    (any read_header(_) returned kept { names_finished_parts(kept) })
      or any PageFile.write<Header>(_, page, written) returned _ {
        page == 0 and names_finished_parts(written)
      }
  }

  opened = PageFile.open_to_write(folder)
  before = read_header(opened)
  var draft = Change {
    pages: opened,
    tree: TreeEditor(before.tree, before.capacity),
    register: Register(before.register(), before.capacity),
    retags: Retags(before.retags),
  }

  work(edit draft)

  var pages = take draft.pages, after = copy before
  after.index = indexing.catch_up(edit pages, before, take draft.planted, draft.retags.added)
  after.tree = (take draft.tree).finish(edit pages)
  after.set_register((take draft.register).finish(edit pages))
  after.set_history(history.append(edit pages, before.history(), draft.splits))
  after.retags = (take draft.retags).finish(edit pages)
  after.page_count = pages.page_count()

  if after != before { pages.write(header_page, after) }
  pages.commit()
}

// The header has the address that each part of the campaign returned as it was finished.
spec fn names_finished_parts(header: Header) -> Bool {
  (any TreeEditor.finish(_, _) returned root { header.tree == root })
    and (any Register.finish(_, _) returned root { header.register() == root })
    and (any indexing.catch_up(_, _, _, _) returned root { header.index == root })
    and (any history.append(_, _, _) returned end { header.history() == end })
    and (any Retags.finish(_, _) returned end { header.retags == end })
}

// If the tree was sound, it still is, and its seedlings differ by just this update.
spec fn Change.has_recorded(self, before: Change, point: Point, update: Update) -> Bool {
  every saved: Nodes {
    if @tree.nodes.came_from(saved) and before.tree.is_sound(before.pages, saved) {
      @tree.is_sound(@pages, saved)
        and @tree.has_recorded(Event { point, update }, before.tree, saved)
    }
  }
}

// Returns false if just this planting was recorded before.
pub fn Change.plant(edit self, tag: Tag, point: Point) -> Bool {
  // Only a tag that the register doesn't have is added to the totals.
  claim before TreeEditor.apply(_, _, _, _) { Register.find(tag: tag) returned none }
  claim if succeeds and result {
    @has_recorded(old self, point, Update { before: none, after: :unchecked })
  }

  claim if succeeds and not result { identical(@tree, old @tree) }

  // Nor is a seedling counted again under a tag that it has given up.
  claim before TreeEditor.apply(_, _, _, _) {
    Retags.find(old_tag: tag, point: point) returned none
  }

  // No planting is dropped: the register had it already, or is given it now.
  claim if succeeds and not result {
    any Register.find(_, _, asked) returned found { asked == tag and found?.point == point }
  }

  claim if succeeds and result {
    Register.put(seedling: Seedling { tag, point, status: :unchecked }) returned _
  }

  // The index is given each new seedling, once.
  claim if succeeds {
    @planted == if result { old @planted + [place_index.Entry(point, tag)] } else { old @planted }
  }

  if @register.find(@pages, tag) is some(known) {
    if known.point != point { fail Refusal.tag_taken(known) }
    return false
  }

  if @retags.find(@pages, tag, point) is some(earlier) {
    fail Refusal.planting_under_former_tag(earlier)
  }

  @record(Seedling { tag, point, status: :unchecked }, before: none)
  @planted.push(place_index.Entry(point, tag))
  true
}

// Returns false if the seedling had this status already. `noted` is the position and day that a
// survey gives, which may be those of the planting or of the visit.
pub fn Change.mark(edit self, tag: Tag, status: Status, noted: Point? = none) -> Bool {
  // A seedling's former tag, position and day never mark one planted elsewhere or on another day.
  claim before Change.record(_, marked, _) {
    if noted is some(point) and marked.point != point {
      Retags.find(old_tag: tag, point: point) returned none
    }
  }

  // The mark takes the place of the one that the register had, where that says the seedling stands.
  claim if succeeds and result {
    any Register.find(_, _, asked) returned found {
      asked == tag
        and found is some(known)
        and @has_recorded(old self, known.point, Update { before: known.status, after: status })
    }
  }

  claim if succeeds and not result { identical(@tree, old @tree) }

  // No mark is dropped: the register had it already, or is given it now.
  claim if succeeds {
    any Register.find(_, _, asked) returned found {
      asked == tag
        and found is some(known)
        and if result {
          Register.put(seedling: Seedling { ..known, status }) returned _
        } else {
          known.status == status
        }
    }
  }

  known = @register.find(@pages, tag) else fail Refusal.unknown_tag(tag)
  if noted is some(point) and point != known.point {
    if @retags.find(@pages, tag, point) is some(earlier) {
      fail Refusal.survey_under_former_tag(earlier)
    }
  }

  if known.status == status { return false }
  @record(Seedling { ..known, status }, before: known.status)
  true
}

// Giving a seedling its own tag only reads, since even an empty change may make the index.
pub fn retag(folder: Path, old_tag: Tag, new_tag: Tag) {
  if old_tag == new_tag {
    _ = Snapshot.open(folder).find(old_tag)
  } else {
    change(folder, (edit draft) => draft.retag(old_tag, new_tag))
  }
}

fn Change.retag(edit self, old_tag: Tag, new_tag: Tag) {
  proved require old_tag != new_tag

  // Counts and reports read only the tree, which stays as it was.
  claim every saved: Nodes {
    if succeeds and @tree.nodes.came_from(saved) { @tree.is_same_tree(old @tree, saved) }
  }

  // The register loses just the old tag, and gains just the same seedling under a tag that's free.
  claim if succeeds { Register.remove returned _ and Register.put returned _ }
  claim before Register.remove(_, _, removed) { removed == old_tag }
  claim before Register.put(_, _, seedling) {
    Register.find(tag: new_tag) returned none
      and any Register.find(_, _, asked) returned found {
        asked == old_tag and found is some(known) and seedling == Seedling { ..known, tag: new_tag }
      }
  }

  known = @register.find(@pages, old_tag) else fail Refusal.unknown_tag(old_tag)
  if @register.find(@pages, new_tag) is some(other) { fail Refusal.tag_taken(other) }
  @register.remove(@pages, old_tag)
  @register.put(edit @pages, Seedling { ..known, tag: new_tag })
  @retags.add(Retag { point: known.point, old_tag, new_tag })

  // The tree has no tags, but it's the root that gives away a header from before this change.
  @tree.renew_root(@pages)
}

// A mark can split a page too, if that was saved when more children fitted on one.
fn Change.record(edit self, seedling: Seedling, before: Status?) {
  claim if succeeds {
    @has_recorded(old self, seedling.point, Update { before, after: seedling.status })
  }

  claim if succeeds { Register.put(seedling: seedling) returned _ }

  cascade = @tree.apply(edit @pages, seedling.point, Update { before, after: seedling.status })
  for split in cascade { @splits.push(history.Entry { tag: seedling.tag, split }) }
  @register.put(edit @pages, seedling)
}
