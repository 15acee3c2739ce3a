import io
import random
import system { FakeDisk }
import ./atlas { Area }
import ./audit
import ./listing { Filter }
import ./page_file { Damaged }
import ./plain_areas { plant_at_random, random_areas }
import ./samples { cube, point, square }
import ./space { Bounds, everywhere }
import ./totals { Totals }

with Fs, Disk, FileInfo, FileControl = FakeDisk.new()

type Near = Int where 0 <= it <= 5
type FewTags = Int where 0 <= it < 120
type Step = plant(FewTags, Near, Near, Near) | mark(FewTags, Status) | retag(FewTags, FewTags)

fn take_step(step: Step) {
  match step {
    :plant(tag, latitude, longitude, day) =>
      change("db", (edit draft) => _ = draft.plant(tag, point(latitude, longitude, day)))
    :mark(tag, status) => change("db", (edit draft) => _ = draft.mark(tag, status))
    :retag(old_tag, new_tag) => retag("db", old_tag, new_tag)
  }
}

test "the campaign agrees with a plain list" (steps: List<Step>, low: Near, width: Near) {
  create("db", 8)
  var model = Map<Int, Seedling>(), given_up = List<(Int, Point)>()
  opening = List.filled_by(60, at => Step.plant(2 * at, at % 6, at % 5, at / 10))
  for step in opening + steps + opening {
    match step {
      :plant(tag, latitude, longitude, day) => {
        place = point(latitude, longitude, day)
        if not model.has(tag) {
          if given_up.has((tag, place)) {
            expect take_step(step) fails Refusal.planting_under_former_tag(_)
            continue
          }

          model[tag] = Seedling { tag, point: place, status: :unchecked }
        }

        if model[tag].point == place {
          take_step(step)
        } else {
          expect take_step(step) fails Refusal.tag_taken(_)
        }
      }
      :mark(tag, status) if model.has(tag) => {
        take_step(step)
        model[tag].status = status
      }
      :retag(old_tag, new_tag) if model.has(old_tag) => {
        if new_tag != old_tag and model.has(new_tag) {
          expect take_step(step) fails Refusal.tag_taken(_)
        } else {
          take_step(step)
          seedling = model.swap_remove(old_tag) else panic("the model has it")
          given_up.push((old_tag, seedling.point))
          model[new_tag] = Seedling { ..seedling, tag: new_tag }
        }
      }
      :mark(_, _) | :retag(_, _) => expect take_step(step) fails Refusal.unknown_tag(_)
    }
  }

  saved = Snapshot.open("db")
  var inside = List<Status>()
  for tag, seedling in model {
    expect saved.find(tag) == seedling
    Point { latitude, longitude, day } = seedling.point
    if [latitude, longitude, day].all(at => low <= at <= low + width) {
      inside.push(seedling.status)
    }
  }

  counted = saved.count(cube(low, low + width))
  for status in Status.all {
    expect counted.having(status) == inside.count(its => its == status)
  }
}

test "far more seedlings than a page holds can share a position and a day" {
  create("db", 8)
  change("db", (edit draft) => {
    for tag in 0..100 { _ = draft.plant(tag, point(1, 1, 1)) }
    for tag in 0..30 { _ = draft.mark(tag, :survived) }
  })

  expect Snapshot.open("db").count(cube(1, 1)) == Totals { unchecked: 70, survived: 30 }
}

test "the corners of the space are counted" {
  create("db", 8)
  var corners: List<Point> = [point(0, 0, 0)]  // The ninth point makes the page split.
  for a in [everywhere.low, everywhere.high] {
    for b in [everywhere.low, everywhere.high] {
      for c in [everywhere.low, everywhere.high] {
        corners.push(point(a.latitude, b.longitude, c.day))
      }
    }
  }

  change("db", (edit draft) => for tag, corner in corners { _ = draft.plant(tag, corner) })
  saved = Snapshot.open("db")
  for corner in corners {
    expect saved.count(Bounds { low: corner, high: corner }).planted() == 1
  }
}

test "a change that's refused halfway saves nothing" {
  create("db", 8)
  expect change(
    "db",
    (edit draft) => for at in 0..21 { _ = draft.plant(at % 20, point(at, 0, 0)) },
  ) fails Refusal.tag_taken(_)
  expect Snapshot.open("db").count(everywhere) == Totals {}
}

test "a file that has been cut short is refused" {
  create("db", none)
  Fs.files["db/pages"].truncate(10_000)
  expect Snapshot.open("db") fails Damaged.length
}

test "a page whose last write was lost is refused, though its checksum is right" {
  create("db", none)
  stale = copy Fs.files["db/pages"][4096..8192]
  take_step(:plant(1, 1, 1, 1))
  Fs.files["db/pages"][4096..8192].copy_from(stale)
  expect Snapshot.open("db") fails Damaged.page(1)
}

// Swaps the marks of each two neighbors, so that most totals stay as they were.
fn mark_alternately(edit draft: Change, seedlings: Int, round: Int) {
  for tag in 0..seedlings {
    _ = draft.mark(tag, if (tag + round) % 2 == 0 { :died } else { :survived })
  }
}

fn plant_and_mark_road(seedlings: Int, round: Int) {
  change("db", (edit draft) => {
    for tag in 0..seedlings { _ = draft.plant(tag, point(tag, tag, tag)) }
    mark_alternately(edit draft, seedlings, round)
  })
}

// Returns the file as it was after each of three changes.
fn grow_a_road() -> List<List<u8>> {
  create("db", 8)
  var copies = List<List<u8>>()
  for round, seedlings in [30, 110, 110] {
    plant_and_mark_road(seedlings, round)
    copies.push(Fs.files["db/pages"])
  }

  copies
}

// The last of these needs every page. Each is none if it was refused for damage.
fn answers() -> List<Text?> {
  saved = Snapshot.open("db") catch Damaged(_) { return [none] }
  var found = List<Text?>()
  found.push(some("{saved.count(everywhere)}") catch Damaged(_) { none })
  found.push(some("{saved.splits()}") catch Damaged(_) { none })
  for tag in 0..110 by 3 {
    found.push(some("{saved.find(tag)}") catch Damaged(_) { none })
    found.push(some("{saved.count(cube(tag, tag))}") catch Damaged(_) { none })
  }

  areas = [Area { name: "site", rings: [square(20, 70)] }]
  found.push(some("{saved.count_by_area(areas, everywhere)}") catch Damaged(_) { none })
  for filter in [Filter { period: everywhere }, Filter { period: everywhere, row: 0 }] {
    found.push(some("{saved.list(areas, filter)}") catch Damaged(_) { none })
  }

  found.push(some("{audit.check(saved)}") catch Damaged(_) { none })
  found
}

test "any page that goes back to an older version is noticed, and changes no answer" {
  set_time_limit(120s)
  copies = grow_a_road()
  (earlier, latest, right) = (copies[each(0, 1)], copies[2], answers())
  expect not right.has(none)
  for at in 0..earlier.size by 4096 {
    if earlier[at..at + 4096] == latest[at..at + 4096] { continue }

    // A write may also be lost in part, and leave the new version behind an old body.
    for size in [4096, 2048] {
      Fs.files["db/pages"][at..at + size].copy_from(earlier[at..at + size])
      found = answers()
      expect found.has(none)
      for index, answer in found { expect answer is none or answer == right[index] }
      Fs.files["db/pages"] = latest
    }
  }
}

test "a mark splits any page that it finds over capacity, and records that" {
  create("db", 12)
  change("db", (edit draft) => for tag in 0..70 { _ = draft.plant(tag, point(tag, tag, tag)) })
  before = audit.check(Snapshot.open("db"))
  var pages = PageFile.open_to_write("db")
  pages.write(0, Header { ..read_header(pages), capacity: 8 })
  pages.commit()
  _ = take pages

  change("db", (edit draft) => mark_alternately(edit draft, 70, round: 0))
  saved = Snapshot.open("db")
  after = audit.check(saved)
  expect after.splits > before.splits and after.boxes == after.splits + saved.header.tree.level + 1
  expect saved.count(cube(0, 9)) == Totals { survived: 5, died: 5 }
}

test "whichever pages go back together, the answers are all from one moment" {
  copies = grow_a_road()
  var mixed = copy copies[2], rng = random.new(u64(each(0..24)))
  for at in 0..mixed.size by 4096 {
    if rng.below(2) == 0 { mixed[at..at + 4096].copy_from(copies[1][at..at + 4096]) }
  }

  Fs.files["db/pages"] = if mixed[..4096] == copies[1][..4096] { copies[1] } else { copies[2] }
  right = answers()
  Fs.files["db/pages"] = mixed
  for index, answer in answers() { expect answer is none or answer == right[index] }
}

// Plants and marks a road, but fails after the journal is saved. Returns that journal.
fn interrupt_change(seedlings: Int, round: Int) -> List<u8> {
  Disk.syncs_before_failure = 2
  expect plant_and_mark_road(seedlings, round) fails io.Error { .. }

  Disk.syncs_before_failure = none
  Fs.files["db/journal"]
}

test "the journal mends a header that a power cut left blank" {
  _ = grow_a_road()
  _ = interrupt_change(111, round: 3)
  Fs.files["db/pages"][..4096].fill(0)
  expect Snapshot.open("db").count(everywhere).planted() == 111
}

// What became of a page's write.
type Fate = written | lost | torn | blank | garbled

// `earlier` is the file from before that write.
fn Fate.befall(self, page: Int, earlier: [u8]) {
  at = 4096 * page
  zeros = List.filled(4096, u8(0))
  was = earlier.slice(at, at + 4096) else zeros
  edit image = Fs.files["db/pages"][at..at + 4096]
  match self {
    :written => {}
    :lost => image.copy_from(was)
    :torn => image[..2048].copy_from(was[..2048])
    :blank => image.fill(0)
    :garbled => image[6] ^= 1
  }
}

test "whatever a power cut leaves of a change's pages, its journal mends them" (seed: u64) {
  earlier = grow_a_road()[2]
  _ = interrupt_change(130, round: 3)
  whole = copy Fs.files["db/pages"]
  var rng = random.new(seed)
  each(Fate.all).befall(0, earlier)
  for at in 4096..whole.size by 4096 {
    if earlier.slice(at, at + 4096) == whole[at..at + 4096] { continue }
    Fate.all[rng.below(Fate.all.size)].befall(at / 4096, earlier)
  }

  Fs.files["db/pages"].truncate(earlier.size + rng.below(whole.size - earlier.size + 1))
  expect audit.check(Snapshot.open("db")).seedlings == 130
  _ = PageFile.open_to_write("db")
  expect Fs.files["db/pages"] == whole and not Fs.files.has("db/journal")
}

test "an old journal can't undo later plantings when the header is damaged" {
  create("db", 8)
  journal = interrupt_change(30, round: 0)
  take_step(:plant(30, 1, 2, 3))
  Fs.files["db/journal"] = journal
  Fs.files["db/pages"][6] ^= 1
  expect take_step(:mark(1, :died)) fails Damaged.journal
}

test "a journal doesn't hide that the file has been cut short" {
  _ = grow_a_road()
  _ = interrupt_change(111, round: 2)
  Fs.files["db/pages"].truncate(8192)
  expect take_step(:mark(110, :survived)) fails Damaged.length
}

test "whatever else is damaged, an old journal destroys no page of a later change" (seed: u64) {
  create("db", 8)
  var rng = random.new(seed)
  plant_and_mark_road(1 + rng.below(40), round: 0)
  journal = interrupt_change(40, round: 1)
  _ = PageFile.open_to_write("db")
  earlier = copy Fs.files["db/pages"]

  // Marks leave the file's length as it was, and plantings add to it.
  added = each(0, 20)
  take_step(:mark(rng.below(40), :unchecked))
  for tag in 40..40 + added { take_step(:plant(tag, tag % 6, tag % 5, 0)) }
  latest = copy Fs.files["db/pages"]

  each(Fate.all).befall(0, earlier)
  for _ in 0..rng.below(30) {
    Fate.all[rng.below(Fate.all.size)].befall(rng.below(latest.size / 4096), earlier)
  }

  damaged = copy Fs.files["db/pages"]
  Fs.files["db/journal"] = journal
  _ = PageFile.open_to_write("db") catch Damaged.journal {}
  for at in 0..latest.size by 4096 {
    page = latest[at..at + 4096]
    if earlier.slice(at, at + 4096) != page and damaged[at..at + 4096] == page {
      is_kept = Fs.files["db/pages"].slice(at, at + 4096) == page
      expect is_kept
    }
  }
}

// Leaves the header as it would have been saved before there was an index.
fn forget_index() {
  var pages = PageFile.open_to_write("db")
  pages.write(0, Header { ..read_header(pages), index: none })
  pages.commit()
}

test "any change indexes a campaign that was saved without an index, even a repeated one" {
  _ = grow_a_road()
  forget_index()
  take_step(
    each(
      Step.plant(110, 1, 2, 3),
      Step.plant(1, 1, 1, 1),
      Step.mark(1, :unchecked),
      Step.retag(1, 110),
    )
  )
  saved = Snapshot.open("db")
  expect saved.header.index is not none
  expect audit.check(saved).seedlings == saved.count(everywhere).planted()
}

test "damage that only indexing meets is reported, but doesn't stop the change" {
  _ = grow_a_road()
  forget_index()
  Fs.files["db/pages"][2 * 4096 + 20] ^= 1  // This page has the lowest tags.
  take_step(:plant(110, 1, 2, 3))
  expect Log.line.calls.size == 1
  saved = Snapshot.open("db")
  expect saved.header.index is none and saved.count(everywhere).planted() == 111
  expect saved.list([], Filter { period: everywhere, row: 0 }) fails Damaged.page(2)
}

// Tags are soon reused, and the smaller campaigns have no index.
test "retags change nothing but their seedlings' tags" (seed: u64) {
  var rng = random.new(seed)
  (count, width) = (1 + rng.below(250), 2 + rng.below(20))
  var model = plant_at_random(edit rng, count, width), free: List<Int> = [count, count + 1, 999]
  areas = random_areas(edit rng, width)
  figures = Snapshot.open("db").count_by_area(areas, everywhere)
  for _ in 0..12 {
    (at, spare) = (rng.below(count), rng.below(free.size))
    retag("db", model[at].tag, free[spare])
    free[spare] = replace(edit model[at].tag, free[spare])
  }

  model.sort_by(seedling => seedling.tag)
  saved = Snapshot.open("db")
  expect audit.check(saved).seedlings == count
  expect saved.count_by_area(areas, everywhere) == figures
  for row in 0..=areas.size {
    expect saved.list(areas, Filter { period: everywhere, row }).map(its => its.seedling)
      == model.filter(its => plain_areas.row_of(areas, its.point) == row)
  }
}

test "giving a seedling its own tag doesn't even make the index" {
  _ = grow_a_road()
  forget_index()
  before = copy Fs.files["db/pages"]
  take_step(:retag(1, 1))
  expect Fs.files["db/pages"] == before
}

test "any lost write of a retag is noticed, and changes no answer" {
  earlier = grow_a_road()[2]
  take_step(:retag(31, 119))
  (latest, right) = (copy Fs.files["db/pages"], answers())
  expect not right.has(none)
  for at in 0..latest.size by 4096 {
    if earlier.slice(at, at + 4096) == latest[at..at + 4096] { continue }
    Fate.lost.befall(at / 4096, earlier)
    found = answers()
    expect found[found.size - 1] is none
    for index, answer in found { expect answer is none or answer == right[index] }
    Fs.files["db/pages"] = latest
  }
}
