// The lines of the CSV sheets that are printed.
import ./notation { date, degrees }
import ./register { Seedling }
import ./totals { Totals }

pub const report_header = "area,planted,survived,died,unchecked,survival"

pub fn report_line(name: Str, sum: Totals) -> Text {
  percent = sum.survival_per_mille().map(rate => "{rate / 10}.{rate % 10}") else ""
  "{cell(name)},{sum.planted()},{sum.survived},{sum.died},{sum.unchecked},{percent}"
}

pub const list_header = "tag,latitude,longitude,day,status,area"

pub fn list_line(seedling: Seedling, area: Str) -> Text {
  Seedling { tag, point, status } = seedling
  "{tag},{degrees(point.latitude)},{degrees(point.longitude)},{date(point.day)},"
    + "{status.name},{cell(area)}"
}

const needs_quotes = ascii_set(",\"\r\n")

// The csv package would also quote a name that starts with a byte-order mark.
fn cell(name: Str) -> Text {
  if name.find_in(needs_quotes) is none { return name }
  doubled = name.replace("\"", "\"\"")
  "\"{doubled}\""
}

test "survival has one decimal place, with halves rounded up" {
  expect report_line("A", Totals { survived: 1, died: 15 }) == "A,16,1,15,0,6.3"
  expect report_line("A", Totals { survived: 1, died: 1999 }) == "A,2000,1,1999,0,0.1"
  expect report_line("A", Totals { survived: 1, died: 2000 }) == "A,2001,1,2000,0,0.0"
  expect report_line("A", Totals { survived: 2, unchecked: 1 }) == "A,3,2,0,1,100.0"
  expect report_line("A", Totals { unchecked: 1 }) == "A,1,0,0,1,"
}

test "a name is quoted only for a comma, a quote or a line break" {
  plain: Text = each("እንጦጦ", " a ", "=1", "a;b\tc", "\u{feff}a")
  quoted: Text = each("a,b", "a\nb", "a\rb")
  expect cell(plain) == plain and cell(quoted) == "\"{quoted}\""
  expect cell(`a "b"`) == `"a ""b"""`
}
