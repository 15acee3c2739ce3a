// Reads field sheets, which are CSV files whose first row names their columns.
import csv
import time
import ./campaign { Change, Refusal }
import ./notation { Latitude, Longitude }
import ./register { Tag }
import ./space { Point }
import ./totals { Status }

data Planting is csv.Csv { tag: Tag, latitude: Latitude, longitude: Longitude, day: time.Date }
data Mark is csv.Csv { tag: Tag, status: Status }

fn Planting.point(self) -> Point { notation.to_point(@latitude, @longitude, @day) }

pub type Kind = plantings | survey

// `repeated` counts the rows that said only what the campaign knew.
pub data Summary { recorded: Size = 0, repeated: Size = 0 }

pub data RefusedRow { line: Size, refusal: Refusal }
pub data MissingColumn { name: Text }

// The columns that a command reads. Any other is spare.
pub data Columns { needed: List<Text>, optional: List<Text> = [] }

// Gives `work` a reader whose next row is the first after the header. Its `names` has each of the
// sheet's headings as written, with a blank wherever a spare one comes again.
pub fn with_rows<E>(sheet: Str, columns: Columns, work: fn(edit csv.Reader) fails E) {
  blanked = blank_spare_repeats(sheet, columns)
  var rows = csv.named_reader(blanked else sheet, ',')

  // Otherwise a single row with no header would pass for an empty sheet.
  for name in columns.needed {
    if not rows.names.has(name) { fail MissingColumn { name } }
  }

  work(edit rows)
}

// The CSV reader refuses a repeated heading, unless it's blank. If any is repeated, this returns a
// copy of the sheet in which each spare one comes only once, with every row still on its line.
fn blank_spare_repeats(sheet: Str, columns: Columns) -> Text? {
  var header = csv.reader(sheet, ',')
  if not header.next() or Set.of(header.row).size == header.row.size { return none }

  var headings = List<Text>(), seen = Set<Text>()
  for heading in header.row {
    is_read = columns.needed.has(heading) or columns.optional.has(heading)
    headings.push(if is_read or not seen.has(heading) { heading } else { "" })
    seen.add(heading)
  }

  var start = "\n".repeat(header.line - 1), rest = sheet
  csv.add_exact_row(edit start, headings, ',')

  // Empty lines make up for any line breaks in the headings that were blanked.
  last_line = header.line + header.row.sum(heading => heading.count("\n"))
  for _ in 0..last_line { rest = rest.cut('\n').1 else "" }
  start + "\n".repeat(last_line - start.count("\n")) + rest
}

pub fn record(edit draft: Change, kind: Kind, sheet: Str) -> Summary {
  var summary = Summary {}
  with_rows(sheet, kind.columns(), (edit rows) => {
    while rows.next() {
      is_new = record_row(edit draft, kind, rows) catch Refusal(refusal) {
        fail RefusedRow { line: rows.line, refusal }
      }

      if is_new { summary.recorded += 1 } else { summary.repeated += 1 }
    }
  })

  summary
}

fn Kind.columns(self) -> Columns {
  match self {
    :plantings => Columns { needed: csv.column_names<Planting>() }
    :survey => Columns { needed: csv.column_names<Mark>(), optional: csv.column_names<Planting>() }
  }
}

fn record_row(edit draft: Change, kind: Kind, rows: csv.Reader) -> Bool {
  match kind {
    :plantings => {
      row = rows.decode<Planting>()
      draft.plant(row.tag, row.point())
    }
    :survey => {
      row = rows.decode<Mark>()
      draft.mark(row.tag, row.status, noted_point(rows))
    }
  }
}

// The position and day that a load would read from this row, if it could.
fn noted_point(rows: csv.Reader) -> Point? {
  if rows.get("latitude") is none { return none }  // This is quicker than failing on every row.
  row = rows.decode<Planting>() catch csv.RecordError(_) { return none }
  row.point()
}
