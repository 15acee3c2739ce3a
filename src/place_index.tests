import random
import system { FakeDisk }
import ./samples { point }

with Fs, Disk, FileInfo, FileControl = FakeDisk.new()

test "the index agrees with a plain list" (seed: u64) {
  page_file.create("db", [[0]])
  var pages = PageFile.open_to_write("db"), rng = random.new(seed)
  var root: Address? = none, planted = List<Point>()

  // On the narrowest grids, one place fills many pages.
  width = 1 + rng.below(12)
  for _ in 0..8 {
    var added = List<Entry>()
    for _ in 0..rng.below(6).pow(3) {
      spot = point(rng.below(width) - 3, rng.below(width) - 3, 0)
      added.push(Entry { place: place_of(spot), tag: planted.size })
      planted.push(spot)
    }

    root = add(edit pages, root, added, 8)
    pages.commit()
    top = root else continue
    wanted = List.filled_by(4, _ => point(rng.below(width) - 3, rng.below(width) - 3, 0))
    expect tags_at(pages, top, wanted).sorted()
      == List.filled_by(planted.size, tag => tag).filter(tag => wanted.has(planted[tag]))

    var places = List<Place>()
    for_each(pages, top, entry => places.push(entry.place))
    expect places == planted.map(spot => place_of(spot)).sorted()
  }
}

test "a retag changes just its own entry, even where one place fills many pages" (seed: u64) {
  page_file.create("db", [[0]])
  var pages = PageFile.open_to_write("db"), rng = random.new(seed)
  places = 1 + rng.below(5).pow(3)
  var model = List.filled_by(100, tag => Entry { place: rng.below(places), tag })
  var root = add(edit pages, none, model, 8) else panic("there are entries")
  for new_tag in 100..120 {
    pages.commit()
    at = rng.below(model.size)
    root = retag(edit pages, root, model[at], new_tag) else panic("the entry is there")
    expect retag(edit pages, root, model[at], new_tag) is none
    model[at].tag = new_tag
  }

  var entries = List<Entry>()
  for_each(pages, root, entry => entries.push(entry))
  expect entries == model.sorted_by(entry => entry.place)
}

test "points share a place just if they share a position" (a: Point, b: Point) {
  expect place_of(a) == place_of(Point { ..a, day: b.day })
  expect (place_of(a) == place_of(b)) == (a == Point { ..b, day: a.day })
  expect place_of(everywhere.low) <= place_of(a) <= place_of(everywhere.high)
}

test "a full page of the largest numbers fits" {
  most = Int.max_value()
  section = Section { first: most, last: most, page: 1 << 56, version: u32.max_value() }
  for node in [
    Node.entries(List.filled(max_entries, Entry { place: most, tag: most })),
    Node.directory(List.filled(max_sections, section)),
  ] {
    size = bytes.encode(node).size
    expect size <= page_file.max_body_size
  }
}
