// Every seedling's tag by its position, in a B+ tree. The K-D-B tree says where an area has
// seedlings, and this says which they are. It has no statuses, so a mark needn't touch it.
import bytes { Bytes }
import ./page_file { Address, Capacity, PageFile, Version }
import ./register { Tag }
import ./space { Point, everywhere }

// The most entries that fit on a page, however large their numbers are.
const max_entries = 168
const max_sections = 96

// A position as one number. The bits of its two angles alternate, so that neighbors share pages.
pub type Place = Int where it >= 0

pub data Entry { place: Place, tag: Tag }

// The index and the register disagree about this seedling.
pub data Misindexed { tag: Tag }

// Both kinds are sorted by place.
type Node = entries(List<Entry>) | directory(List<Section>)

// A page that has the places from `first` to `last`. One place may fill many pages.
data Section { first: Place, last: Place, page: Size, version: Version }

fn Section.address(self) -> Address { Address { page: @page, version: @version } }

Node is Bytes { is_saved = true }

pub fn Entry.new(point: Point, tag: Tag) -> Entry { Entry { place: place_of(point), tag } }

fn place_of(point: Point) -> Place {
  north = spread(u32(point.latitude - everywhere.low.latitude))
  east = spread(u32(point.longitude - everywhere.low.longitude))
  Int((north << 1) | east)
}

// Puts a zero before each bit.
fn spread(number: u32) -> u64 {
  var bits = u64(number)
  bits = (bits | (bits << 16)) & 0x0000_ffff_0000_ffff
  bits = (bits | (bits << 8)) & 0x00ff_00ff_00ff_00ff
  bits = (bits | (bits << 4)) & 0x0f0f_0f0f_0f0f_0f0f
  bits = (bits | (bits << 2)) & 0x3333_3333_3333_3333
  (bits | (bits << 1)) & 0x5555_5555_5555_5555
}

// Adds to the index under `root`, or starts one, and returns its new root.
pub fn add(
  edit pages: PageFile,
  root: Address?,
  take added: List<Entry>,
  capacity: Capacity?,
) -> Address? {
  if added.is_empty() { return root }
  added.sort_by_int(entry => entry.place)
  var sections = if root is some(address) {
    add_below(edit pages, address, added, capacity)
  } else {
    write_entries(edit pages, none, added, capacity)
  }

  while sections.size > 1 {
    sections = write_directory(edit pages, none, sections, capacity)
  }

  sections[0].address()
}

// Returns the sections that take this page's place.
fn add_below(
  edit pages: PageFile,
  address: Address,
  added: [Entry],
  capacity: Capacity?,
) -> List<Section> {
  match pages.read<Node>(address) {
    :entries(entries) => {
      merged = (entries + added).sorted_by(entry => entry.place)
      write_entries(edit pages, address.page, merged, capacity)
    }
    :directory(sections) => {
      var merged = List<Section>(), start = 0
      for at, section in sections {
        end = if at == sections.size - 1 {
          added.size
        } else {
          added.partition_point(entry => entry.place <= section.last)
        }

        if start == end {
          merged.push(section)
        } else {
          merged.append(add_below(edit pages, section.address(), added[start..end], capacity))
        }

        start = end
      }

      write_directory(edit pages, address.page, merged, capacity)
    }
  }
}

fn write_entries(
  edit pages: PageFile,
  reused: Size?,
  entries: [Entry],
  capacity: Capacity?,
) -> List<Section> {
  limit = min(capacity else max_entries, max_entries)
  write_evenly(
    edit pages,
    reused,
    entries.size,
    limit,
    (start, end) => :entries(entries[start..end]),
  )
}

fn write_directory(
  edit pages: PageFile,
  reused: Size?,
  sections: [Section],
  capacity: Capacity?,
) -> List<Section> {
  limit = min(capacity else max_sections, max_sections)
  write_evenly(
    edit pages,
    reused,
    sections.size,
    limit,
    (start, end) => :directory(sections[start..end]),
  )
}

// Shares `count` items among as few pages as hold them. The first is `reused`, if there is one.
fn write_evenly(
  edit pages: PageFile,
  reused: Size?,
  count: Size,
  limit: Size,
  part: fn(Int, Int) -> Node,
) -> List<Section> {
  parts = count.ceil_div(limit)
  var written = List<Section>()
  for at in 0..parts {
    contents = part(at * count / parts, (at + 1) * count / parts)
    page = if at == 0 and reused is some(own) { own } else { pages.allocate() }
    pages.write(page, contents)
    (first, last) = contents.span()
    written.push(Section { first, last, page, version: pages.next_version() })
  }

  written
}

fn Node.span(self) -> (Place, Place) {
  match self {
    :entries(entries) => (entries[0].place, entries[entries.size - 1].place)
    :directory(sections) => (sections[0].first, sections[sections.size - 1].last)
  }
}

// Gives the entry a new tag. Returns the page's new address, or none if the entry isn't under it.
pub fn retag(edit pages: PageFile, address: Address, entry: Entry, new_tag: Tag) -> Address? {
  var contents = pages.read<Node>(address)
  match edit contents {
    :entries(entries) => {
      at = try entries.find(entry)
      entries[at].tag = new_tag
    }
    :directory(sections) => {
      var changed: Address? = none
      for edit section in sections {
        if changed is none and section.first <= entry.place <= section.last {
          changed = retag(edit pages, section.address(), entry, new_tag)
          if changed is some(child) { section.version = child.version }
        }
      }

      if changed is none { return none }
    }
  }

  pages.write(address.page, contents)
  Address { page: address.page, version: pages.next_version() }
}

// The tags of the seedlings that stand where any of these points does, whatever their days.
pub fn tags_at(pages: PageFile, root: Address, points: [Point]) -> List<Tag> {
  var tags = List<Tag>()
  find_below(pages, root, points.map(point => place_of(point)).sorted(), edit tags)
  tags
}

fn find_below(pages: PageFile, address: Address, wanted: [Place], edit tags: List<Tag>) {
  match pages.read<Node>(address) {
    :entries(entries) => for entry in entries {
      if not between(wanted, entry.place, entry.place).is_empty() { tags.push(entry.tag) }
    }
    :directory(sections) => for section in sections {
      inside = between(wanted, section.first, section.last)
      if not inside.is_empty() { find_below(pages, section.address(), inside, edit tags) }
    }
  }
}

fn between(sorted: [Place], first: Place, last: Place) -> [Place] {
  start = sorted.partition_point(place => place < first)
  end = sorted.partition_point(place => place <= last)
  sorted[start..end]
}

pub fn for_each(pages: PageFile, address: Address, visit: fn(Entry)) {
  match pages.read<Node>(address) {
    :entries(entries) => for entry in entries { visit(entry) }
    :directory(sections) => for section in sections { for_each(pages, section.address(), visit) }
  }
}
