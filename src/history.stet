// The history of splits, in a chain of pages. It's saved in the same commit as the splits
// themselves.
//
// retags.stet keeps a chain too. The two have separate code, because they differ in every job:
// - Linking. This chain is older than pages' versions, so its link is saved as two fields, which
//   older campaigns still need. That one's is an Address.
// - Adding. A load may add thousands of splits, so each page is filled before it's written. A
//   command adds at most one retag.
// - Reading. Splits are listed in order. Retags are looked up, and only the latest match counts.
import bytes { Bytes }
import ./page_file { Address, PageFile, Version }
import ./register { Tag }
import ./space { Cut }

// The most entries that fit on a page, however large their numbers are.
const max_entries = 32

// The low half stayed on `page`, and the high half went to `new_page`.
pub data Split { page: Size, new_page: Size, level: Size, cut: Cut, cause: Cause }
pub type Cause = overflow(Decision) | forced

// How many cuts were weighed, the entries of the chosen one's halves, and the splits it forced.
pub data Decision { considered: Size, low: Size, high: Size, forced: Size }

// `tag` is the seedling whose planting set off the cascade.
pub data Entry { tag: Tag, split: Split }

data HistoryPage { earlier: Size?, earlier_version: Version = 0, entries: List<Entry> }

HistoryPage is Bytes { is_saved = true }

// Adds to the chain that ends at `end`, and returns its new end.
pub fn append(edit pages: PageFile, end: Address?, entries: [Entry]) -> Address? {
  if entries.is_empty() { return end }
  version = pages.next_version()
  var page = end?.page else pages.allocate()
  var contents = HistoryPage { earlier: none, entries: [] }
  if end is some(address) { contents = pages.read<HistoryPage>(address) }

  for entry in entries {
    if contents.entries.size == max_entries {
      pages.write(page, contents)
      contents = HistoryPage { earlier: page, earlier_version: version, entries: [] }
      page = pages.allocate()
    }

    contents.entries.push(entry)
  }

  pages.write(page, contents)
  Address { page, version }
}

// Oldest first.
pub fn read_all(pages: PageFile, end: Address?) -> List<Entry> {
  var entries = List<Entry>(), next = end
  while next is some(address) {
    contents = pages.read<HistoryPage>(address)
    entries.append(contents.entries.reversed())
    next = contents.earlier.map(page => Address { page, version: contents.earlier_version })
  }

  entries.reverse()
  entries
}
