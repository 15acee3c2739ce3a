// Reads field sheets, which are CSV files whose first row names their columns.
import csv
import time
import ./campaign { Change, Refusal }
import ./notation { Latitude, Longitude }
import ./register { Tag }
import ./space { Point }
import ./totals { Status }

data Planting is csv.Csv { tag: Tag, latitude: Latitude, longitude: Longitude, day: time.Date }
data Mark is csv.Csv { tag: Tag, status: Status }

fn Planting.point(self) -> Point { notation.to_point(@latitude, @longitude, @day) }

pub type Kind = plantings | survey

// `repeated` counts the rows that said only what the campaign knew.
pub data Summary { recorded: Size = 0, repeated: Size = 0 }

pub data RefusedRow { line: Size, refusal: Refusal }
pub data MissingColumn { name: Text }

// Otherwise a single row with no header would pass for an empty sheet.
pub fn check_columns(rows: csv.Reader, names: [Text]) {
  for name in names {
    if not rows.names.has(name) { fail MissingColumn { name } }
  }
}

pub fn record(edit draft: Change, kind: Kind, sheet: Str) -> Summary {
  var rows = csv.named_reader(sheet, ','), summary = Summary {}
  check_columns(rows, kind.columns())
  while rows.next() {
    is_new = record_row(edit draft, kind, rows) catch Refusal(refusal) {
      fail RefusedRow { line: rows.line, refusal }
    }

    if is_new { summary.recorded += 1 } else { summary.repeated += 1 }
  }

  summary
}

fn Kind.columns(self) -> List<Text> {
  match self {
    :plantings => csv.column_names<Planting>()
    :survey => csv.column_names<Mark>()
  }
}

fn record_row(edit draft: Change, kind: Kind, rows: csv.Reader) -> Bool {
  match kind {
    :plantings => {
      row = rows.decode<Planting>()
      draft.plant(row.tag, row.point())
    }
    :survey => {
      row = rows.decode<Mark>()
      draft.mark(row.tag, row.status, noted_point(rows))
    }
  }
}

// The position and day that a load would read from this row, if it could.
fn noted_point(rows: csv.Reader) -> Point? {
  if rows.get("latitude") is none { return none }  // This is quicker than failing on every row.
  row = rows.decode<Planting>() catch csv.RecordError(_) { return none }
  row.point()
}
