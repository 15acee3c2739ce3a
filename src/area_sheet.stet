// Reads a sheet of outlines, which has a row for each corner.
import csv
import unicode
import ./atlas { Area }
import ./edge { Corner }
import ./notation { Latitude, Longitude }
import ./outline { Ring }
import ./sheets { Columns, Sheet, original_text }

data Position is csv.Csv { latitude: Latitude, longitude: Longitude }

pub table Flaw  | message: Str {
  empty_name    | "the area has no name"
  garbled_name  | "the area's name isn't UTF-8"
  reserved_name | "an area can't be named (elsewhere) or (total)"
  short_ring    | "the ring has fewer than three different corners"
}

pub data BadOutline { line: Size, flaw: Flaw }
pub data MisspelledRing {}

data Draft { area: Text, first_line: Size, corners: Ring = [] }

// The areas are in the order of their first rows.
pub fn read(bytes: [u8]) -> List<Area> {
  // A lossy sheet would hide a garbled name, and could give two rings one label.
  sheet = Sheet.char_per_byte(bytes)
  columns = Columns { needed: ["area", "latitude", "longitude"], optional: ["ring"] }
  var areas = List<Area>()
  sheet.with_rows(columns, (edit rows) => areas = read_rows(edit rows))
  areas
}

fn read_rows(edit rows: csv.Reader) -> List<Area> {
  check_ring_heading(rows.names)
  var drafts = Map<(Text, Text), Draft>()
  while rows.next() {
    area = read_name(rows.get("area") else panic("the columns were checked")) catch flaw {
      fail BadOutline { line: rows.line, flaw }
    }

    position = rows.decode<Position>()
    key: (Text, Text) = (area, rows.get("ring") else "")
    edit draft = drafts.get_or_insert(key, Draft { area, first_line: rows.line })
    draft.corners.push(Corner {
      latitude: position.latitude.units,
      longitude: position.longitude.units,
    })
  }

  gather(drafts.values())
}

// Taking a column such as Ring for a spare one would join each area's rings into one.
fn check_ring_heading(headings: [Text]) {
  if headings.has("ring") { return }
  for heading in headings.filter_map(cell => original_text(cell)) {
    if unicode.trim(heading).equals_no_case_ascii("ring") { fail MisspelledRing {} }
  }
}

fn read_name(cell: Str) -> Text {
  name = original_text(cell) else fail Flaw.garbled_name
  if name.is_empty() { fail Flaw.empty_name }
  if name == atlas.elsewhere or name == atlas.total { fail Flaw.reserved_name }
  name
}

fn gather(take drafts: List<Draft>) -> List<Area> {
  var areas = Map<Text, Area>()
  for draft in take drafts {
    if Set.of(draft.corners).size < 3 {
      fail BadOutline { line: draft.first_line, flaw: :short_ring }
    }

    areas.get_or_insert(draft.area, Area { name: draft.area, rings: [] }).rings.push(draft.corners)
  }

  areas.values()
}
