import random
import system { FakeDisk }
import ./samples { point }
import ./space { everywhere }

with Fs, Disk, FileInfo, FileControl = FakeDisk.new()

fn new_pages() -> PageFile {
  page_file.create("db", [bytes.encode(Node.seedlings([]))])
  PageFile.open_to_write("db")
}

type Order = rising | falling | repeating

test "the register agrees with a Map" {
  order = each(Order.all)
  var pages = new_pages()
  var tags = Register(pages.first, 8)
  var model = Map<Int, Seedling>()
  var rng = random.new(1)
  for index in 0..600 {
    tag = match order {
      :rising => index
      :falling => Int.max_value() - index
      :repeating => rng.below(300)
    }

    expect tags.find(pages, tag) == model.get(tag)
    model[tag] = Seedling { tag, point: point(index, 0, 0), status: :unchecked }
    tags.put(edit pages, model[tag])
    if rng.below(20) == 0 { tags = Register(tags.finish(edit pages), 8) }
  }

  for tag, seedling in model { expect tags.find(pages, tag) == seedling }
  root = tags.finish(edit pages)
  var listed = List<Seedling>()
  for_each(pages, root, seedling => listed.push(seedling))
  expect listed == model.values().sorted_by(seedling => seedling.tag)

  // Rising tags fill every page.
  if order == :rising { expect pages.page_count() == 75 + 10 + 2 + 1 }
}

test "a removed tag is gone, and can be put back, even on a page that was emptied" (seed: u64) {
  var pages = new_pages(), rng = random.new(seed)
  var tags = Register(pages.first, 8), model = Map<Int, Seedling>()
  for round in 0..12 {
    first = rng.below(100)
    for tag in first..first + rng.below(80) {
      expect tags.find(pages, tag) == model.get(tag)
      if model.swap_remove(tag) is none {
        model[tag] = Seedling { tag, point: point(round, 0, 0), status: :died }
        tags.put(edit pages, model[tag])
      } else {
        tags.remove(pages, tag)
      }
    }

    root = tags.finish(edit pages)
    pages.commit()
    var listed = List<Seedling>()
    for_each(pages, root, seedling => listed.push(seedling))
    expect listed == model.values().sorted_by(seedling => seedling.tag)
    tags = Register(root, 8)
  }
}

test "a full page of the largest numbers fits" {
  seedling = Seedling { tag: Int.max_value(), point: everywhere.high, status: :unchecked }
  section = Section { first: Int.max_value(), page: 1 << 56, version: u32.max_value() }
  for node in [
    Node.seedlings(List.filled(max_entries, seedling)),
    Node.directory(List.filled(max_entries, section)),
  ] {
    expect bytes.encode(node).size <= page_file.max_body_size
  }
}
