// The history of retags, in a chain of pages. The register forgets an old tag, so this is what says
// that a planting under it is a repeat, or that a survey means the seedling that used to have it.
//
// history.stet keeps a chain too, and says why the two have separate code.
import bytes { Bytes }
import ./page_file { Address, PageFile }
import ./register { Tag }
import ./space { Point }

// The most entries that fit on a page, however large their numbers are.
const max_entries = 100

// The seedling at `point` gave up `old_tag`.
pub data Retag { point: Point, old_tag: Tag, new_tag: Tag }

data RetagPage { earlier: Address?, entries: List<Retag> }

RetagPage is Bytes { is_saved = true }

pub type Retags {
  end: Address?,
  pub readonly added: List<Retag> = [],
  new_tags: Map<(Tag, Point), Tag>? = none,  // The whole chain, once it has been needed.
}

pub fn Retags.new(end: Address?) -> Retags { Retags { end } }

pub fn Retags.add(edit self, retag: Retag) { @added.push(retag) }

// The latest retag that took this tag from a seedling at this point.
pub fn Retags.find(edit self, pages: PageFile, old_tag: Tag, point: Point) -> Retag? {
  if @added.last_where(its => its.old_tag == old_tag and its.point == point) is some(recent) {
    return recent
  }

  if @new_tags is none { @new_tags = read_new_tags(pages, try @end) }
  Retag { point, old_tag, new_tag: try @new_tags?.get((old_tag, point)) }
}

// What each old tag became, by the latest retag that took it from a seedling at that point.
pub fn read_new_tags(pages: PageFile, end: Address) -> Map<(Tag, Point), Tag> {
  var new_tags = Map<(Tag, Point), Tag>(), next: Address? = end
  while next is some(address) {
    contents = pages.read<RetagPage>(address)
    for its in reverse contents.entries {
      _ = new_tags.get_or_insert((its.old_tag, its.point), its.new_tag)
    }

    next = contents.earlier
  }

  new_tags
}

// Writes what was added, and returns the chain's new end.
pub fn Retags.finish(take self, edit pages: PageFile) -> Address? {
  for retag in @added { @end = append_one(edit pages, @end, retag) }
  @end
}

// Returns the chain's new end. That's a new page if the last one was full.
fn append_one(edit pages: PageFile, end: Address?, retag: Retag) -> Address {
  var contents = RetagPage { earlier: end, entries: [] }, reused: Size? = none
  if end is some(address) {
    last = pages.read<RetagPage>(address)
    if last.entries.size < max_entries { (contents, reused) = (last, address.page) }
  }

  contents.entries.push(retag)
  page = reused else pages.allocate()
  pages.write(page, contents)
  Address { page, version: pages.next_version() }
}
