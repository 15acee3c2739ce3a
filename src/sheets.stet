// The reader that all sheets share, from a file's bytes to its rows. A sheet is a CSV file whose
// first row names its columns. field_sheet.stet and area_sheet.stet say what the rows mean.
import csv

// A file needn't be UTF-8, but the CSV reader takes only text. There are two ways to get that.
pub type Sheet { text: Text }

// Replaces any bytes that aren't UTF-8. This is the quicker way, and does no harm if the columns
// that are read are ASCII.
pub fn Sheet.lossy(take bytes: List<u8>) -> Sheet { Sheet { text: bytes.utf8_lossy() } }

// Makes each byte a character of its own, so that cells which differ in the file still differ.
// `original_text` gives back what a cell or a heading said.
pub fn Sheet.char_per_byte(bytes: [u8]) -> Sheet {
  var text = ""
  for byte in bytes.strip_prefix(byte_order_mark) else bytes { text.push_char(Char(byte)) }
  Sheet { text }
}

const byte_order_mark = "\u{feff}"

// Undoes `char_per_byte` for one cell, unless its bytes aren't UTF-8.
pub fn original_text(cell: Str) -> Text? {
  var bytes = List<u8>()
  for char in cell.chars { bytes.push(u8(Int(char))) }
  bytes.into_text()
}

// The columns that a command reads. Any other is spare.
pub data Columns { needed: List<Text>, optional: List<Text> = [] }

pub data MissingColumn { name: Text }

// Gives `work` a reader whose next row is the first after the header. Its `names` has each of the
// sheet's headings as written, with a blank wherever a spare one comes again.
pub fn Sheet.with_rows<E>(self, columns: Columns, work: fn(edit csv.Reader) fails E) {
  blanked = blank_spare_repeats(@text, columns)
  var rows = csv.named_reader(blanked else @text, ',')

  // Otherwise a single row with no header would pass for an empty sheet.
  for name in columns.needed {
    if not rows.names.has(name) { fail MissingColumn { name } }
  }

  work(edit rows)
}

// The CSV reader refuses a repeated heading, unless it's blank. If any is repeated, this returns a
// copy of the text in which each spare one comes only once.
fn blank_spare_repeats(text: Str, columns: Columns) -> Text? {
  var header = csv.reader(text, ',')
  if not header.next() or Set.of(header.row).size == header.row.size { return none }

  var headings = List<Text>(), seen = Set<Text>()
  for heading in header.row {
    is_read = columns.needed.has(heading) or columns.optional.has(heading)
    headings.push(if is_read or not seen.has(heading) { heading } else { "" })
    seen.add(heading)
  }

  replace_header(text, header, headings)
}

// Messages give line numbers, so the header and each row have to stay on their lines. The reader
// skips empty lines, which stand in for those above the header, and for any that it has lost.
fn replace_header(text: Str, header: csv.Reader, headings: [Text]) -> Text {
  lines_above = header.line - 1
  lines_lost = line_count(header.row) - line_count(headings)
  rows = skip_lines(text, lines_above + line_count(header.row))

  var new_header = ""
  csv.add_exact_row(edit new_header, headings, ',')
  "\n".repeat(lines_above) + new_header + "\n".repeat(lines_lost) + rows
}

// A row takes more than one line if its cells have line breaks.
fn line_count(row: [Text]) -> Int { 1 + row.sum(cell => cell.count("\n")) }

fn skip_lines(text: Str, count: Int) -> Str {
  var rest = text
  for _ in 0..count { rest = rest.cut('\n').1 else "" }
  rest
}
