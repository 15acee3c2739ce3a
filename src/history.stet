// The lasting record of every split, in a chain of pages. It's saved in the same commit as the
// splits themselves.
import bytes { Bytes }
import ./page_file { Address, PageFile, Version }
import ./register { Tag }
import ./space { Cut }

// The most entries that fit on a page, however large their numbers are.
const max_entries = 32

// The low half stayed on `page`, and the high half went to `new_page`.
pub data Split { page: Size, new_page: Size, level: Size, cut: Cut, cause: Cause }
pub type Cause = overflow(Decision) | forced

// How many cuts were weighed, the entries of the chosen one's halves, and the splits it forced.
pub data Decision { considered: Size, low: Size, high: Size, forced: Size }

// `tag` is the seedling whose planting set off the cascade.
pub data Entry { tag: Tag, split: Split }

data HistoryPage { earlier: Size?, earlier_version: Version = 0, entries: List<Entry> }

HistoryPage is Bytes { is_saved = true }

// Adds to the chain that ends with the page `latest`, and returns its new end.
pub fn append(edit pages: PageFile, latest: Address?, entries: [Entry]) -> Address? {
  if entries.is_empty() { return latest }
  version = pages.next_version()
  var page = latest?.page else pages.allocate()
  var contents = HistoryPage { earlier: none, entries: [] }
  if latest is some(address) { contents = pages.read<HistoryPage>(address) }

  for entry in entries {
    if contents.entries.size == max_entries {
      pages.write(page, contents)
      contents = HistoryPage { earlier: page, earlier_version: version, entries: [] }
      page = pages.allocate()
    }

    contents.entries.push(entry)
  }

  pages.write(page, contents)
  Address { page, version }
}

// Oldest first.
pub fn read_all(pages: PageFile, latest: Address?) -> List<Entry> {
  var entries = List<Entry>(), next = latest
  while next is some(address) {
    contents = pages.read<HistoryPage>(address)
    entries.append(contents.entries.reversed())
    next = contents.earlier.map(page => Address { page, version: contents.earlier_version })
  }

  entries.reverse()
  entries
}
