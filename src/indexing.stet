// Keeps the index in step with the register, and builds it once a campaign is large enough.
import ./header { Header }
import ./page_file { Address, Damaged, PageFile }
import ./place_index { Entry, Misindexed }
import ./register
import ./retags { Retag }

// A smaller campaign has no index, since its whole register is about as quick to read.
const min_indexed_pages = 64

// Returns the index's root after a change's plantings and retags, or none if there's still no
// index. This may read the old register, so that mustn't be written yet.
pub fn catch_up(
  edit pages: PageFile,
  before: Header,
  take planted: List<Entry>,
  retagged: [Retag],
) -> Address? {
  root = if before.index is none {
    build(edit pages, before, planted)
  } else {
    place_index.add(edit pages, before.index, planted, before.capacity)
  }

  // An index that's built just now starts with the old tags too.
  apply_retags(edit pages, try root, retagged)
}

// Indexes these entries and all of the old register's, unless it's too soon or that's damaged.
fn build(edit pages: PageFile, before: Header, take entries: List<Entry>) -> Address? {
  if pages.page_count() < min_indexed_pages { return none }
  register.for_each(pages, before.register(), seedling => {
    entries.push(Entry(seedling.point, seedling.tag))
  }) catch Damaged(_) {
    // Nothing can mend that page, so failing would stop all work, even what doesn't need it.
    Log.line("seedlings: the register is damaged, so it wasn't indexed. Run check.")
    return none
  }

  place_index.add(edit pages, none, entries, before.capacity)
}

// Returns the index's new root.
fn apply_retags(edit pages: PageFile, old_root: Address, retagged: [Retag]) -> Address {
  var root = old_root
  for its in retagged {
    root = place_index.retag(edit pages, root, Entry(its.point, its.old_tag), its.new_tag)
      else fail Misindexed { tag: its.old_tag }
  }

  root
}
