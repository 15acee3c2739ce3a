import system { FakeDisk }

with Fs, Disk, FileInfo, FileControl = FakeDisk.new()

fn create_two() { create("db", [bytes.encode(10), bytes.encode(11)]) }

fn change_two_and_add_one() {
  var pages = PageFile.open_to_write("db")
  for page in [0, 1, pages.allocate()] { pages.write(page, 20 + page) }
  pages.commit()
}

fn contents() -> List<Int> {
  pages = PageFile.open_to_read("db")
  var found = List<Int>()
  for page in 0..pages.page_count() { found.push(pages.read<Int>(Address { ..pages.first, page })) }
  found
}

test "writes show only once they're committed" {
  create_two()
  var abandoned = PageFile.open_to_write("db")
  abandoned.write(0, 99)
  _ = take abandoned
  expect contents() == [10, 11]

  change_two_and_add_one()
  expect contents() == [20, 21, 22] and not Fs.files.has("db/journal")
  expect create_two() fails io.Error { reason: :exists, .. }
}

test "a power cut at any step leaves the old pages or the new" {
  create_two()
  Disk.power_loss_after = each(0..16)
  var is_saved = true
  change_two_and_add_one() catch _ { is_saved = false }
  Disk.restart(each(0..8))

  seen = contents()
  expect seen == [20, 21, 22] or (seen == [10, 11] and not is_saved)
  _ = PageFile.open_to_write("db")
  expect contents() == seen and not Fs.files.has("db/journal")
}

test "a flipped bit is noticed" {
  create_two()
  at = page_size + each(0..7)
  Fs.files["db/pages"][at] ^= 1
  expect contents() fails Damaged.page(1)
}

test "a page in the wrong place is noticed" {
  create_two()
  Fs.files["db/pages"].copy_items(0, page_size, page_size)
  expect contents() fails Damaged.page(1)
}

test "a damaged journal is neither replayed nor ignored" {
  create_two()
  io.save("db/journal", "rubbish")
  expect contents() fails Damaged.journal
  expect change_two_and_add_one() fails Damaged.journal
}

// The journal of a change that sets page 0 to 99.
fn journal_of(version: Version) -> List<u8> {
  bodies = Map<Size, List<u8>>.of_pairs([(0, bytes.encode(99))])
  count = Fs.files["db/pages"].size / page_size
  Journal { old_count: count, new_count: count, bodies, version }.image()
}

test "a journal is replayed only if it's of the file's latest change or the next" {
  create_two()
  for _ in 0..2 { change_two_and_add_one() }
  (version, before) = (u32(each(0..=4)), copy Fs.files["db/pages"])
  io.save("db/journal", journal_of(version))
  if version is 2 | 3 {
    pages = PageFile.open_to_write("db")
    expect pages.read<Int>(pages.first) == 99 and pages.next_version() == version + 1
  } else {
    expect PageFile.open_to_read("db") fails Damaged.journal
    expect PageFile.open_to_write("db") fails Damaged.journal
    expect Fs.files["db/pages"] == before
  }
}

test "versions wrap around" {
  create_two()
  io.save("db/pages", to_image(Address { page: 0, version: u32.max_value() }, bytes.encode(10)))
  expect PageFile.open_to_read("db").next_version() == 0
  io.save("db/journal", journal_of(0))
  pages = PageFile.open_to_write("db")
  expect pages.read<Int>(pages.first) == 99
}

test "the journal mends pages that a power cut left unreadable" {
  create_two()
  io.save("db/journal", journal_of(1))
  journal = read_journal("db") else panic("it has just been saved")
  file = io.open("db/pages")
  for _ in 0..each(1, 2) { Disk.read_at.answer_next(:failed(:other)) }
  expect journal.belongs_to(file)
}
