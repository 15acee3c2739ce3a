import system { FakeDisk }
import ./samples { point }
import ./space { everywhere }

with Fs, Disk, FileInfo, FileControl = FakeDisk.new()

test "each tag and point finds its latest retag, on whichever page" {
  page_file.create("db", [[0]])
  var pages = PageFile.open_to_write("db"), record = Retags(none)
  made = List.filled_by(350, at => Retag {
    point: point(0, 0, at % 2),
    old_tag: at % 125,
    new_tag: 1000 + at,
  })

  for retag in made {
    record.add(retag)
    expect record.find(pages, retag.old_tag, retag.point) == retag
    record = Retags(record.finish(edit pages))
    pages.commit()
  }

  for retag in made[100..] {
    expect record.find(pages, retag.old_tag, retag.point) == retag
  }

  expect record.find(pages, 0, point(0, 0, 2)) is none
  expect pages.page_count() == 1 + 4
}

test "a full page of the largest numbers fits" {
  retag = Retag { point: everywhere.high, old_tag: Int.max_value(), new_tag: Int.max_value() }
  earlier = Address { page: 1 << 56, version: u32.max_value() }
  size = bytes.encode(RetagPage { earlier, entries: List.filled(max_entries, retag) }).size
  expect size <= page_file.max_body_size
}
