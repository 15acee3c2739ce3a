// A file of checksummed pages, with a journal that changes any number of them all at once.
//
// A change is made at the moment that its journal is saved. The journal's pages are then copied
// into the file, and it's removed. If that's interrupted, readers see the file through the journal,
// and the next writer finishes the copy.
//
// Whatever points to a page also names its version, so that a page that has gone back to an older
// one is refused, though its checksum is good.
import bytes { Anywhere, Bytes }
import crc
import io

const page_size = 4096

// A page is its body's size in 2 bytes, a checksum in 4, the body, zeros, and its version in 4.
pub const max_body_size = page_size - 10
const version_at = page_size - 4

// The number of the change that last wrote a page. It wraps around. It's 0 in a new file, and in
// whatever was saved before pages had versions.
pub type Version = u32
pub data Address { page: Size, version: Version }

// The number of entries that a page may hold before it splits. Nine boxes always have a cut that
// takes two from each half. With fewer, a half may stay full, and the tree grow a level every few
// seedlings.
pub type Capacity = Int where it >= 8

pub type Damaged = page(Size) | journal | length

data Journal { old_count: Size, new_count: Size, bodies: Map<Size, List<u8>>, version: Version = 0 }

Journal is Bytes { is_saved = true }

pub type PageFile {
  folder: Path,
  file: io.File,
  pub readonly first: Address,  // Page 0, which nothing points to. Every change has to write it.
  pending: Journal,             // What has been written, but may not be in the file yet.
  _lock: io.Lock,
}

fn with_checksum(seed: u32, body: [u8]) -> List<u8> {
  claim verified(seed, result) == body

  concat([crc.crc32c(seed, body).le_bytes(), body])
}

fn verified(seed: u32, checked: [u8]) -> [u8]? {
  checksum = try checked.le32(0)
  if checksum == crc.crc32c(seed, checked[4..]) { checked[4..] } else { none }
}

// A page fails its check if it's in the wrong place, or if a torn write gave it a new version and
// left its old body. The multiplier is odd, so no two versions of a page share a seed.
fn Address.seed(self) -> u32 { u32.wrap(@page) ^ (@version *% 0x9e37_79b1) }

fn to_image(address: Address, body: [u8]) -> List<u8> {
  require 0 < body.size <= max_body_size
  claim result.size == page_size and from_image(address, result) == body

  var image = concat([u16(body.size).le_bytes(), with_checksum(address.seed(), body)])
  image.grow_to(version_at, 0)
  image.put_le32(address.version)
  image
}

fn from_image(address: Address, image: [u8]) -> [u8]? {
  if image.le32(version_at) != address.version { return none }
  size = Int(try image.le16(0))

  // An empty body's checksum is just its seed, so a blank page would pass where that's 0.
  if size == 0 { return none }
  verified(address.seed(), try image.slice(2, 6 + size))
}

// What's accepted as one version of a page is refused as any other.
pub proof fn has_one_version(image: [u8], a: Address, b: Address) {
  require a.version != b.version
  claim from_image(a, image) is none or from_image(b, image) is none
}

// The zeros that a failed write may leave never pass for a page, in any place or version.
pub proof fn blank_is_refused(image: [u8], address: Address) {
  require every byte in image { byte == 0 }
  claim from_image(address, image) is none
}

// The start of the change that comes after `latest`.
fn no_changes(count: Size, latest: Version) -> Journal {
  Journal { old_count: count, new_count: count, bodies: Map(), version: latest +% 1 }
}

// The version that the file has of this page, unless it's damaged or missing.
fn read_version(file: io.File, page: Size) -> Version? {
  image = try file.read_exact(page * page_size, page_size)
  address = Address { page, version: try image.le32(version_at) }
  if from_image(address, image) is none { none } else { address.version }
}

// Versions wrap around, so half of the others count as later.
fn is_later(version: Version, than: Version) -> Bool { 0 < (version -% than) < (1 << 31) }

fn Journal.image(self) -> List<u8> {
  claim verified(0, result) == bytes.encode(self)

  with_checksum(0, bytes.encode(self))
}

fn Journal.page_image(self, page: Size) -> List<u8> {
  claim from_image(Address { page, version: @version }, result) == @bodies[page]

  to_image(Address { page, version: @version }, @bodies[page])
}

fn journal_path(folder: Path) -> Path { "{folder}/journal" }

fn read_journal(folder: Path) -> Journal? {
  saved = io.read(journal_path(folder)) catch io.Error { reason: :missing, .. } { return none }
  body = verified(0, saved) else fail Damaged.journal
  bytes.try_decode<Journal>(body) else fail Damaged.journal
}

// A power cut may leave a page that the disk can't read until it's written again.
fn readable_version(file: io.File, page: Size) -> Version? {
  read_version(file, page) catch io.Error { reason: :other, .. } { none }
}

// An old journal would undo later changes, and one that's too new would skip some.
fn Journal.belongs_to(self, file: io.File) -> Bool {
  // A page that the disk can't read never stands in the way of the journal that would mend it.
  claim never fails io.Error { reason: :other, .. }

  // A power cut may have torn page 0 as this journal was being copied.
  if readable_version(file, 0) is some(saved) and @version != saved and @version != saved +% 1 {
    return false
  }

  // Page 0 may also be as old as the journal, so look for later work in all that it would replace.
  for page, _ in @bodies {
    if readable_version(file, page) is some(saved) and is_later(saved, than: @version) {
      return false
    }
  }

  true
}

// Makes a file that has these pages. It fails if the folder has one with other pages.
pub fn create(folder: Path, bodies: [List<u8>]) {
  io.make_folders(folder)
  _lock = io.lock("{folder}/")

  // Another file's journal would be replayed over the new one.
  if io.exists(journal_path(folder)) { fail io.error(journal_path(folder), :exists) }
  var images = List<u8>()
  for page, body in bodies { images.append(to_image(Address { page, version: 0 }, body)) }

  // The same pages are saved again, since the run that made them may have failed to sync.
  path: Path = "{folder}/pages"
  if io.stat(path) is some(found) and (found.size != images.size or io.read(path) != images) {
    fail io.error(path, :exists)
  }

  io.save(path, images)
}

pub fn PageFile.open_to_read(folder: Path) -> PageFile { PageFile.open(folder, to_write: false) }

pub fn PageFile.open_to_write(folder: Path) -> PageFile {
  var pages = PageFile.open(folder, to_write: true)

  // This saves any journal again, since its writer may have been killed before it was durable.
  pages.commit()
  pages
}

fn PageFile.open(folder: Path, to_write: Bool) -> PageFile {
  // So a commit neither leaves the file shorter than it was, nor fills in for pages that are lost.
  claim if succeeds {
    any io.File.size(_) returned size {
      result.pending.old_count <= size / page_size <= result.pending.new_count
    }
  }

  path: Path = "{folder}/pages"
  lock = io.lock("{folder}/", shared: not to_write) catch io.Error { reason: :missing, .. } {
    fail io.error(path, :missing)
  }

  file = if to_write { io.open_to_write(path, create: false) } else { io.open(path) }
  count = file.size() / page_size
  if count == 0 { fail Damaged.length }
  journal = read_journal(folder)
  if journal is some(found) {
    if count > found.new_count or not found.belongs_to(file) { fail Damaged.journal }
    if count < found.old_count { fail Damaged.length }
  }

  latest = (journal?.version else read_version(file, 0)) else fail Damaged.page(0)
  first = Address { page: 0, version: latest }
  pending = journal else no_changes(count, latest)
  PageFile { folder, file, first, pending, _lock: lock }
}

pub fn PageFile.page_count(self) -> Size { @pending.new_count }

// The version of each page that's written before the next commit.
pub fn PageFile.next_version(self) -> Version { @pending.version }

pub fn PageFile.read<T: Bytes<Anywhere> + Owned>(self, address: Address) -> T {
  page = address.page
  if @pending.bodies.get(page) is some(body) {
    if address.version != @pending.version { fail Damaged.page(page) }
    return bytes.try_decode<T>(body) else fail Damaged.page(page)
  }

  if page >= @pending.old_count { fail Damaged.length }
  image = @file.read_exact(page * page_size, page_size) else fail Damaged.length
  body = from_image(address, image) else fail Damaged.page(page)
  bytes.try_decode<T>(body) else fail Damaged.page(page)
}

// Returns the number of a new page, which has to be written before the commit.
pub fn PageFile.allocate(edit self) -> Size {
  @pending.new_count += 1
  @pending.new_count - 1
}

pub spec fn PageFile.will_save<T: Bytes<Anywhere>>(self, page: Size, contents: T) -> Bool {
  @pending.bodies.get(page) is some(body) and body == bytes.written(contents)
}

// Nothing reaches the disk until the commit.
pub fn PageFile.write<T: Bytes<Anywhere>>(edit self, page: Size, contents: T) {
  require page < @page_count()

  // The page joins the change, and no other leaves it.
  claim @will_save(page, contents)
  claim every other: Size {
    other == page or @pending.bodies.get(other) == (old @pending.bodies).get(other)
  }

  body = bytes.encode(contents)
  if body.size > max_body_size { panic("each kind of page has a capacity that fits") }
  @pending.bodies[page] = body
}

pub fn PageFile.commit(edit self) {
  spec change = old @pending

  // It can't succeed without saving the change, which the journal holds whole.
  claim if succeeds and not change.bodies.is_empty() {
    io.save returned _ and io.File.sync returned _ and io.remove returned _
  }

  claim before io.save(path, saved, durable) {
    path == journal_path(old @folder) and saved == change.image() and durable
  }

  // The file isn't touched until the journal is saved, which stays until the file is synced.
  claim before io.File.resize(_, _) { io.save returned _ }
  claim before io.File.write_at(_, _, _) { io.save returned _ and io.File.sync never called }
  claim before io.remove(path, _) {
    io.File.sync returned _ and path == journal_path(old @folder)
  }

  // Nothing in the file is cut off or overwritten, except by a page of the change in its own place.
  claim before io.File.resize(_, size) {
    size == change.old_count * page_size and io.File.write_at never called
  }

  claim before io.File.write_at(_, at, image) {
    any page, _ in change.bodies { at == page * page_size and image == change.page_image(page) }
  }

  // No page is left out.
  claim before io.File.sync(_) {
    every page, _ in change.bodies {
      any io.File.write_at(_, at, _) returned _ { at == page * page_size }
    }
  }

  claim never uses files except [io.save, io.File.resize, io.File.write_at, io.File.sync, io.remove]

  if @pending.bodies.is_empty() { return }
  io.save(journal_path(@folder), @pending.image())

  // A new block whose sync once failed may never be saved again, unless it's cut off first.
  @file.resize(@pending.old_count * page_size)
  for page in @pending.bodies.keys().sorted() {
    @file.write_at(page * page_size, @pending.page_image(page))
  }

  @file.sync()
  io.remove(journal_path(@folder))
  @first.version = @pending.version
  @pending = no_changes(@page_count(), @first.version)
}
