import system { FakeDisk }
import ./campaign
import ./header { Header }
import ./page_file { Damaged, PageFile }
import ./register { Register, Seedling }
import ./samples { point }

with Fs, Disk, FileInfo, FileControl = FakeDisk.new()

fn plant_a_road(seedlings: Int = 80) {
  campaign.create("db", 8)
  campaign.change(
    "db",
    (edit draft) => for tag in 0..seedlings { _ = draft.plant(tag, point(tag, tag, tag)) },
  )
}

fn check_saved() -> Findings { check(Snapshot.open("db")) }

test "every box but each level's first comes from a recorded split" {
  plant_a_road()
  found = check_saved()
  expect found.seedlings == 80 and found.forced > 0
  expect found.boxes == found.splits + Snapshot.open("db").header.tree.level + 1
}

test "damage to any page is found" {
  (seedlings, is_indexed) = each((80, false), (120, true))
  plant_a_road(seedlings)
  expect (Snapshot.open("db").header.index is not none) == is_indexed
  page_count = Snapshot.open("db").header.page_count
  for page in 0..page_count {
    Fs.files["db/pages"][4096 * page + 20] ^= 1
    expect check_saved() fails Damaged.page(found) and found == page
    Fs.files["db/pages"][4096 * page + 20] ^= 1
  }
}

test "a seedling that only the register knows of, or has a mark for, is found" {
  seedling = each(
    Seedling { tag: 5, point: point(5, 5, 5), status: :died },
    Seedling { tag: 99, point: point(5, 5, 5), status: :unchecked },
    Seedling { tag: 99, point: point(1, 2, 3), status: :unchecked },
  )
  plant_a_road()
  header = copy Snapshot.open("db").header
  var pages = PageFile.open_to_write("db"), tags = Register(header.register(), none)
  tags.put(edit pages, seedling)
  root = tags.finish(edit pages)
  pages.write(0, Header { ..header, register_version: root.version })
  pages.commit()
  _ = take pages
  expect check_saved() fails Miscount(found) and found.point == seedling.point
}

test "an index that lacks, misplaces or invents a seedling is found" {
  plant_a_road(120)
  var entries = List.filled_by(120, tag => Entry(point(tag, tag, tag), tag))
  wrong = each(5, 6, 120)
  match wrong {
    5 => _ = entries.remove(5)
    6 => entries[6] = Entry(point(6, 7, 6), 6)
    else => entries.push(Entry(point(1, 1, 1), 120))
  }

  header = copy Snapshot.open("db").header
  var pages = PageFile.open_to_write("db")
  index = place_index.add(edit pages, none, entries, 8)
  pages.write(0, Header { ..header, index, page_count: pages.page_count() })
  pages.commit()
  _ = take pages
  expect check_saved() fails Misindexed(found) and found.tag == wrong
}
