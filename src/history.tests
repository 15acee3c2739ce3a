import system { FakeDisk }

with Fs, Disk, FileInfo, FileControl = FakeDisk.new()

fn largest_entry(tag: Tag) -> Entry {
  most = 1 << 56
  cause = Cause.overflow(Decision { considered: most, low: most, high: most, forced: most })
  cut = Cut { axis: :day, at: Int.min_value() }
  Entry { tag, split: Split { page: most, new_page: most, level: most, cut, cause } }
}

test "entries of the largest size read back in order, across pages" {
  page_file.create("db", [[0]])
  var pages = PageFile.open_to_write("db"), latest: Address? = none, added = List<Entry>()
  for count in [0, 1, max_entries - 1, 0, 1, 3 * max_entries] {
    entries = List.filled_by(count, at => largest_entry(Int.max_value() - added.size - at))
    latest = append(edit pages, latest, entries)
    added.append(entries)
    expect read_all(pages, latest) == added
  }
}
