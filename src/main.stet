// The command that drives the engine.
import cli
import csv
import io
import system
import time
import ./area_sheet
import ./atlas
import ./audit
import ./campaign
import ./field_sheet
import ./listing { Filter }
import ./notation { Latitude, Longitude }
import ./page_file { Capacity, Damaged }
import ./place_index { Misindexed }
import ./printout
import ./refusal { Refusal }
import ./register { Tag }
import ./sheets
import ./snapshot { Snapshot }
import ./space { Bounds, Point, everywhere }
import ./totals { Status }
import ./tree_editor

// No command changes a file except by a commit, or by starting a campaign.
claim never uses files except [
  files.read,
  io.lock,
  io.open_to_write,
  page_file.create,
  page_file.PageFile.commit,
]

// No command carries on after a cascade that failed partway, and saves what's left of it.
claim before tree_editor.TreeEditor.finish(_, _) { tree_editor.TreeEditor.apply never failed }

// Counts planted and surviving seedlings by area and period, for the campaign in the folder DIR.
data Options { folder: cli.File, command: Command }

type Command =
  // start a campaign
  | init(Init)
  // record a seedling
  | plant(tag: Tag, latitude: Latitude, longitude: Longitude, day: time.Date)
  // say whether a seedling survived
  | mark(tag: Tag, status: Status)
  // give a seedling another tag
  | retag(old: Tag, new: Tag)
  // record all of a CSV file's seedlings: tag,latitude,longitude,day
  | load(file: cli.File)
  // mark all of a CSV file's seedlings: tag,status
  | survey(file: cli.File)
  // print a seedling's record
  | show(tag: Tag)
  // count the seedlings in an area and a period, edges included
  | count(Query)
  // count by the outlines in a CSV file: area,latitude,longitude and maybe ring
  | report(file: cli.File, Period)
  // print the seedlings that a report counts, each with its area
  | list(file: cli.File, Selection)
  // print every split so far, and those that it forced
  | cascades
  // print the tree's boxes and their totals
  | boxes
  // check every page, and compare the totals with every seedling
  | check

data Init {
  capacity: Capacity?,  // split any page with more than N entries, even if they fit
}

data Query {
  south: Latitude?,
  north: Latitude?,
  west: Longitude?,
  east: Longitude?,
  from: time.Date?,  // the first planting day
  to: time.Date?,    // the last planting day
}

data Period {
  from: time.Date?,  // the first planting day
  to: time.Date?,    // the last planting day
}

data Selection {
  from: time.Date?,  // the first planting day
  to: time.Date?,    // the last planting day
  area: Text?,       // a name in the file, or (elsewhere)
  status: Status?,
}

Options is cli.Cli { folder as "DIR", command as "COMMAND" }
Init is cli.Cli { capacity as "--capacity N" }
Period is cli.Cli { from as "--from DAY", to as "--to DAY" }

Query is cli.Cli {
  south as "--south DEGREES"
  north as "--north DEGREES"
  west as "--west DEGREES"
  east as "--east DEGREES"
  from as "--from DAY"
  to as "--to DAY"
}

Selection is cli.Cli {
  from as "--from DAY"
  to as "--to DAY"
  area as "--area NAME"
  status as "--status STATUS"
}

data UnknownArea { name: Text }

table Backward | message: Str {
  latitudes    | "--south is north of --north"
  longitudes   | "--west is east of --east"
  days         | "--from is after --to"
}

fn Query.box(self) -> Bounds {
  low = Point {
    latitude: @south?.units else everywhere.low.latitude,
    longitude: @west?.units else everywhere.low.longitude,
    day: @from?.day_number() else everywhere.low.day,
  }

  high = Point {
    latitude: @north?.units else everywhere.high.latitude,
    longitude: @east?.units else everywhere.high.longitude,
    day: @to?.day_number() else everywhere.high.day,
  }

  if low.latitude > high.latitude { fail Backward.latitudes }
  if low.longitude > high.longitude { fail Backward.longitudes }
  if low.day > high.day { fail Backward.days }
  Bounds { low, high }
}

fn whole_globe(from: time.Date?, to: time.Date?) -> Bounds {
  Query { south: none, north: none, west: none, east: none, from, to }.box()
}

fn record_sheet(folder: Path, kind: field_sheet.Kind, file: Path) {
  summary = field_sheet.record(folder, kind, io.read(file))
  Console.print("{summary.recorded} recorded, {summary.repeated} already known")
}

fn print_report(folder: Path, file: Path, asked: Period) {
  claim never uses files except [files.read, io.lock, io.open_to_write]
  claim if fails { Console.print never called }

  period = whole_globe(asked.from, asked.to)
  areas = area_sheet.read(io.read(file))
  counted = Snapshot.open(folder).count_by_area(areas, period)
  Console.print(printout.report_header)
  for row, name in atlas.row_names(areas) {
    Console.print(printout.report_line(name, counted.rows[row]))
  }

  Console.print(printout.report_line(atlas.total, counted.total))
}

fn print_list(folder: Path, file: Path, asked: Selection) {
  claim never uses files except [files.read, io.lock, io.open_to_write]
  claim if fails { Console.print never called }

  var filter = Filter { period: whole_globe(asked.from, asked.to), status: asked.status }
  areas = area_sheet.read(io.read(file))
  names = atlas.row_names(areas)
  if asked.area is some(name) {
    typed = system.raw_name_bytes(name)
    row = names.find_where(its => its.bytes == typed) else fail UnknownArea { name }
    filter.row = row
  }

  found = Snapshot.open(folder).list(areas, filter)
  Console.print(printout.list_header)
  for listed in found {
    Console.print(printout.list_line(listed.seedling, names[listed.row]))
  }
}

fn print_boxes(saved: Snapshot) {
  top = saved.header.tree
  top.for_each_box(saved.pages, box => {
    Console.print("  ".repeat(top.level - box.level) + notation.box_text(box.root))
  })
}

fn print_audit(found: audit.Findings) {
  audit.Findings { seedlings, boxes, splits, forced } = found
  Console.print("ok: seedlings {seedlings}, boxes {boxes}, splits {splits} ({forced} forced)")
}

fn run(folder: Path, command: Command) {
  match command {
    :init(init) => campaign.create(folder, init.capacity)
    :plant(tag, latitude, longitude, day) => {
      point = notation.to_point(latitude, longitude, day)
      campaign.change(folder, (edit draft) => _ = draft.plant(tag, point))
    }
    :mark(tag, status) => campaign.change(folder, (edit draft) => _ = draft.mark(tag, status))
    :retag(old_tag, new_tag) => campaign.retag(folder, old_tag, new_tag)
    :load(file) => record_sheet(folder, :plantings, file.path())
    :survey(file) => record_sheet(folder, :survey, file.path())
    :show(tag) => Console.print(notation.seedling_text(Snapshot.open(folder).find(tag)))
    :count(query) => Console.print(notation.totals_text(Snapshot.open(folder).count(query.box())))
    :report(file, period) => print_report(folder, file.path(), period)
    :list(file, selection) => print_list(folder, file.path(), selection)
    :cascades => {
      splits = Snapshot.open(folder).splits()
      for entry in splits { Console.print(notation.split_text(entry)) }
    }
    :boxes => print_boxes(Snapshot.open(folder))
    :check => print_audit(audit.check(Snapshot.open(folder)))
  }
}

table Exit      | code: u8 {
  refused       | 1
  bad_arguments | 2
  file_failed   | 3
  damaged       | 4
}

fn exit_with(exit: Exit, message: Str) -> u8 {
  io.report(exit.code, "seedlings: {system.unquoted_line(message)}")
}

fn refusal_text(refusal: Refusal) -> Text {
  match refusal {
    :unknown_tag(tag) => "no seedling has the tag {tag}"
    :tag_taken(known) =>
      "tag {known.tag} is taken by the seedling at {notation.point_text(known.point)}"
    :planting_under_former_tag(its) => "seedling {its.old_tag} at {notation.point_text(its.point)}"
      + " is already recorded, and was retagged as {its.new_tag}"
    :survey_under_former_tag(its) => "seedling {its.old_tag} at {notation.point_text(its.point)}"
      + " was retagged as {its.new_tag}, and another has its old tag"
  }
}

fn damage_text(damage: Damaged) -> Text {
  match damage {
    :page(page) => "page {page} is damaged"
    :journal => "the journal is damaged"
    :length => "the file of pages has the wrong length"
  }
}

fn main() -> u8 {
  options = cli.read<Options>("seedlings", reject_repeats: true) catch e { return cli.report(e) }
  run(options.folder.path(), options.command) catch failure {
    return match failure {
      Refusal(refusal) => exit_with(:refused, refusal_text(refusal))
      field_sheet.RefusedRow(row) =>
        exit_with(:refused, "line {row.line}: {refusal_text(row.refusal)}")
      sheets.MissingColumn(column) =>
        exit_with(:refused, "the sheet has no column named {column.name}")
      area_sheet.BadOutline(bad) => exit_with(:refused, "line {bad.line}: {bad.flaw.message}")
      area_sheet.MisspelledRing(_) =>
        exit_with(:refused, "the heading must be ring, with no capitals or spaces")
      csv.ParseError(e) => exit_with(:refused, "{e}")
      csv.RecordError(e) => exit_with(:refused, "{e}")
      Backward(range) => exit_with(:bad_arguments, range.message)
      UnknownArea(area) => exit_with(:bad_arguments, "the sheet has no area named {area.name}")
      io.Error(e) => exit_with(:file_failed, "{e}")
      Damaged(damage) => exit_with(:damaged, damage_text(damage))
      Misindexed(at) => exit_with(:damaged, "the index is wrong at tag {at.tag}")
      audit.Miscount(at) =>
        exit_with(:damaged, "the totals are wrong at {notation.point_text(at.point)}")
    }
  }

  0
}
