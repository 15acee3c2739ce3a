// Records a sheet from the field: the plantings that `load` reads, or the marks that `survey` does.
import csv
import time
import ./campaign { Change }
import ./notation { Latitude, Longitude }
import ./refusal { Refusal }
import ./register { Tag }
import ./sheets { Columns, Sheet }
import ./space { Point }
import ./totals { Status }

data Planting is csv.Csv { tag: Tag, latitude: Latitude, longitude: Longitude, day: time.Date }
data Mark is csv.Csv { tag: Tag, status: Status }

fn Planting.point(self) -> Point { notation.to_point(@latitude, @longitude, @day) }

pub type Kind = plantings | survey

// `repeated` counts the rows that said only what the campaign knew.
pub data Summary { recorded: Size = 0, repeated: Size = 0 }

pub data RefusedRow { line: Size, refusal: Refusal }

// Saves all of the sheet's rows in the campaign, or none.
pub fn record(folder: Path, kind: Kind, take bytes: List<u8>) -> Summary {
  // The columns that are read are ASCII, so the others' encoding doesn't matter.
  sheet = Sheet.lossy(bytes)
  var summary = Summary {}
  campaign.change(folder, (edit draft) => summary = record_rows(edit draft, kind, sheet))
  summary
}

fn record_rows(edit draft: Change, kind: Kind, sheet: Sheet) -> Summary {
  var summary = Summary {}
  sheet.with_rows(kind.columns(), (edit rows) => {
    while rows.next() {
      is_new = record_row(edit draft, kind, rows) catch Refusal(refusal) {
        fail RefusedRow { line: rows.line, refusal }
      }

      if is_new { summary.recorded += 1 } else { summary.repeated += 1 }
    }
  })

  summary
}

fn Kind.columns(self) -> Columns {
  match self {
    :plantings => Columns { needed: csv.column_names<Planting>() }
    :survey => Columns { needed: csv.column_names<Mark>(), optional: csv.column_names<Planting>() }
  }
}

fn record_row(edit draft: Change, kind: Kind, rows: csv.Reader) -> Bool {
  match kind {
    :plantings => {
      row = rows.decode<Planting>()
      draft.plant(row.tag, row.point())
    }
    :survey => {
      row = rows.decode<Mark>()
      draft.mark(row.tag, row.status, noted_point(rows))
    }
  }
}

// The position and day that a load would read from this row, if it could.
fn noted_point(rows: csv.Reader) -> Point? {
  if rows.get("latitude") is none { return none }  // This is quicker than failing on every row.
  row = rows.decode<Planting>() catch csv.RecordError(_) { return none }
  row.point()
}
