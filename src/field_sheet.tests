import random
import system { FakeDisk }
import ./snapshot { Snapshot }

with Fs, Disk, FileInfo, FileControl = FakeDisk.new()

fn submit(kind: Kind, sheet: Str) { _ = record("db", kind, sheet.bytes) }

// Each differs from the first in just one cell, and is written in two ways that a load accepts.
const places: List<List<Text>> = [
  ["9.2,38.7,2026-08-01", "+9.20,38.700000000,2026-08-01 00:00:00"],
  ["9.2000001,38.7,2026-08-01", "9.2000001,38.70,2026-08-01"],
  ["9.2,38.7000001,2026-08-01", "\"9.2\",38.7000001,2026-08-01"],
  ["9.2,38.7,2026-08-02", "9.20,38.7,2026-08-02"],
]

const unreadable_places: List<Text> = [
  ",,", "9.2,38.7,", ",38.7,2026-08-01", "9.2,east,2026-08-01", "9.20000001,38.7,2026-08-01",
]

// The model's seedling, which remembers each tag that it has had.
data Life { tag: Int, former_tags: List<Int> = [], place: Int, status: Status = :unchecked }

test "however tags are passed around, a survey marks just the seedlings that it means" (seed: u64) {
  campaign.create("db", none)
  var rng = random.new(seed), model = List<Life>()
  for tag in 0..4 {
    place = rng.below(places.size)
    submit(:plantings, "tag,latitude,longitude,day\n{tag},{places[place][rng.below(2)]}\n")
    model.push(Life { tag, place })
  }

  var free_tag = 4
  for _ in 0..20 {
    edit moved = model[rng.below(model.size)]
    campaign.retag("db", moved.tag, free_tag)
    moved.former_tags.push(moved.tag)
    swap(edit moved.tag, edit free_tag)

    var sheet = "tag,latitude,longitude,day,status\n", marked = model, bad_lines = List<Int>()
    for line in 2..=3 {
      (tag, place, status) = (rng.below(5), rng.below(places.size + 1), Status.all[rng.below(3)])
      spellings = places.get(place) else unreadable_places
      sheet.add("{tag},{spellings[rng.below(spellings.size)]},{status.name}\n")
      is_former = model.any(its => its.place == place and its.former_tags.has(tag))
      match model.find_where(its => its.tag == tag) {
        some(holder) if model[holder].place == place or not is_former =>
          marked[holder].status = status
        else => bad_lines.push(line)
      }
    }

    var refused_line: Int? = none
    submit(:survey, sheet) catch RefusedRow(row) { refused_line = row.line }
    expect refused_line == bad_lines.first()
    if bad_lines.is_empty() { model = marked }
    saved = Snapshot.open("db")
    for its in model { expect saved.find(its.tag).status == its.status }
  }
}
