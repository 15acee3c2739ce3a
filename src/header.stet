// The first page of a campaign's file, which says where everything else is.
import bytes { Bytes }
import ./page_file { Address, Capacity, Damaged, PageFile, Version }
import ./tree { Tree }

pub const header_page = 0

// The register's and the history's addresses are each saved as two fields. They were bare page
// numbers until pages had versions, and joining them now would shut out older campaigns. Use the
// methods below, which give them the same shape as `index` and `retags`.
pub data Header {
  capacity: Capacity?,
  page_count: Size,
  tree: Tree,
  register_root: Size,
  register_version: Version = 0,
  history_end: Size? = none,
  history_version: Version = 0,
  index: Address? = none,
  retags: Address? = none,
}

pub Header is Bytes { is_saved = true }

pub fn Header.register(self) -> Address {
  Address { page: @register_root, version: @register_version }
}

pub fn Header.set_register(edit self, root: Address) {
  @register_root = root.page
  @register_version = root.version
}

pub fn Header.history(self) -> Address? {
  @history_end.map(page => Address { page, version: @history_version })
}

pub fn Header.set_history(edit self, end: Address?) {
  @history_end = end?.page
  @history_version = end?.version else 0
}

// `campaign.create` can be repeated only because it writes the same bytes each time, so this never
// gains a field. It's read as a Header.
pub data FirstHeader {
  capacity: Capacity?,
  page_count: Size,
  tree: Tree,
  register_root: Size,
  register_version: Version = 0,
  history_end: Size? = none,
  history_version: Version = 0,
}

pub FirstHeader is Bytes

pub fn read_header(pages: PageFile) -> Header {
  header = pages.read<Header>(pages.first)
  if header.page_count != pages.page_count() { fail Damaged.length }

  // Nothing names the header's version, so this is how one that has gone back is noticed.
  header.tree.check_root(pages)
  header
}
