// The decoded pages of one kind that a change is working on.

data Slot<T> { contents: T, is_changed: Bool }

pub type PageCache<T> { slots: Map<Size, Slot<T>> }

pub fn PageCache.new() -> PageCache<T> { PageCache { slots: Map() } }

pub spec fn PageCache.peek(self, page: Size) -> T? { @slots.get(page)?.contents }

pub spec fn PageCache.is_changed(self, page: Size) -> Bool {
  @slots.get(page) is some(slot) and slot.is_changed
}

// `get` and `change` need the page to be here.
pub fn PageCache.has(self, page: Size) -> Bool { @slots.has(page) }

// Adds a page that has just been read.
pub fn PageCache.keep(edit self, page: Size, take contents: T) {
  @slots[page] = Slot { contents, is_changed: false }
}

pub fn PageCache.get(self, page: Size) -> read T { @slots[page].contents }

pub fn PageCache.change(edit self, page: Size) -> edit T {
  @slots[page].is_changed = true
  @slots[page].contents
}

pub fn PageCache.put(edit self, page: Size, take contents: T) {
  @slots[page] = Slot { contents, is_changed: true }
}

pub fn PageCache.changed_pages(self) -> List<Size> {
  claim every page: Size { result.has(page) == @is_changed(page) }

  @slots.keys().filter(page => @slots[page].is_changed)
}
