// The reader that all sheets share. A sheet is a CSV file whose first row names its columns.
import csv

pub data MissingColumn { name: Text }

// The columns that a command reads. Any other is spare.
pub data Columns { needed: List<Text>, optional: List<Text> = [] }

// Gives `work` a reader whose next row is the first after the header. Its `names` has each of the
// sheet's headings as written, with a blank wherever a spare one comes again.
pub fn with_rows<E>(sheet: Str, columns: Columns, work: fn(edit csv.Reader) fails E) {
  blanked = blank_spare_repeats(sheet, columns)
  var rows = csv.named_reader(blanked else sheet, ',')

  // Otherwise a single row with no header would pass for an empty sheet.
  for name in columns.needed {
    if not rows.names.has(name) { fail MissingColumn { name } }
  }

  work(edit rows)
}

// The CSV reader refuses a repeated heading, unless it's blank. If any is repeated, this returns a
// copy of the sheet in which each spare one comes only once, with every row still on its line.
fn blank_spare_repeats(sheet: Str, columns: Columns) -> Text? {
  var header = csv.reader(sheet, ',')
  if not header.next() or Set.of(header.row).size == header.row.size { return none }

  var headings = List<Text>(), seen = Set<Text>()
  for heading in header.row {
    is_read = columns.needed.has(heading) or columns.optional.has(heading)
    headings.push(if is_read or not seen.has(heading) { heading } else { "" })
    seen.add(heading)
  }

  var start = "\n".repeat(header.line - 1), rest = sheet
  csv.add_exact_row(edit start, headings, ',')

  // Empty lines make up for any line breaks in the headings that were blanked.
  last_line = header.line + header.row.sum(heading => heading.count("\n"))
  for _ in 0..last_line { rest = rest.cut('\n').1 else "" }
  start + "\n".repeat(last_line - start.count("\n")) + rest
}
