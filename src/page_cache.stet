// The decoded pages of one kind that a change is working on.
import bytes { Anywhere, Bytes }
import ./page_file { PageFile }

data Slot<T> { contents: T, is_changed: Bool }

pub type PageCache<T> { slots: Map<Size, Slot<T>> }

pub fn PageCache.new() -> PageCache<T> { PageCache { slots: Map() } }

// Calls `read` unless the page is here already. `get` and `change` need it to be.
pub fn PageCache.load<T, E>(edit self, page: Size, read: fn() -> T fails E) {
  if not @slots.has(page) { @slots[page] = Slot { contents: read(), is_changed: false } }
}

pub fn PageCache.get(self, page: Size) -> read T { @slots[page].contents }

pub fn PageCache.change(edit self, page: Size) -> edit T {
  @slots[page].is_changed = true
  @slots[page].contents
}

pub fn PageCache.put(edit self, page: Size, take contents: T) {
  @slots[page] = Slot { contents, is_changed: true }
}

pub fn write_changes<T: Bytes<Anywhere>>(take cache: PageCache<T>, edit pages: PageFile) {
  for page, slot in cache.slots {
    if slot.is_changed { pages.write(page, slot.contents) }
  }
}
