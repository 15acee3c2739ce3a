import random
import ./samples { ring }
import ./sheets

const degree = 10_000_000

fn triangle_named(name: [u8]) -> List<u8> {
  concat(["area,latitude,longitude\n", name, ",0,0\n", name, ",0,1\n", name, ",1,0\n"])
}

test "a ring's rows needn't be adjacent, and areas may share a label" {
  sheet = "ring,area,latitude,longitude\n"
    + "x,B,0,0\nx,A,1,1\n,B,0,0\n"
    + "x,A,0,1\n,B,0,-1\nx,B,0,1\n"
    + ",B,-1,0\nx,B,1,0\nx,A,1,0\n"
  expect read(sheet) == [
    Area {
      name: "B",
      rings: [ring([(0, 0), (0, degree), (degree, 0)]), ring([(0, 0), (0, -degree), (-degree, 0)])],
    },
    Area { name: "A", rings: [ring([(degree, degree), (0, degree), (degree, 0)])] },
  ]
}

test "a name is kept exactly, whether or not the sheet has a byte-order mark" {
  name: Text = each("እንጦጦ", " ", " (total)", "(Total)", "\u{fffd}", "\u{feff}a", "a\r\nb", "'=1")
  sheet = concat([each("", "\u{feff}"), triangle_named("\"{name}\"")])
  expect read(sheet).map(area => area.name) == [name]
}

test "any UTF-8 passes through the reader unchanged" (name: Text) {
  quoted = name.replace("\"", "\"\"")
  expect read(triangle_named("\"a{quoted}\"")).map(area => area.name) == ["a{name}"]
}

test "a bad name is refused with its line" {
  expect read(triangle_named(each("", "\"\""))) fails BadOutline { line: 2, flaw: :empty_name }
  expect read(triangle_named([0xe1, 0x8a])) fails BadOutline { line: 2, flaw: :garbled_name }
  expect read(triangle_named(each("(total)", "(elsewhere)"))) fails BadOutline {
    line: 2,
    flaw: :reserved_name,
  }
}

test "labels and spare columns needn't be UTF-8, and different labels stay different" {
  var sheet = copy "area,ring,note,latitude,longitude\n".bytes
  for byte in [0xe8, 0xe9] {
    odd = [u8(byte)]
    for corner in ["0,0", "0,1", "1,0"] {
      sheet.append(concat(["A,", odd, ",", odd, ",{corner}\n"]))
    }
  }

  expect read(sheet)[0].rings.size == 2
}

test "a ring with too few different corners is refused with its first line" {
  sheet = "area,ring,latitude,longitude\nA,1,0,0\n\nA,2,5,5\nA,1,0,1\nA,2,5,6\nA,2,5.0,5\nA,1,1,0\n"
  expect read(sheet) fails BadOutline { line: 4, flaw: :short_ring }
  expect read(sheet + "A,2,5,7\n")[0].rings.size == 2
}

test "a bad coordinate or a missing column is refused" {
  corner = each("91,0", "0,180.0000001", "0.00000001,0", ",0", "0,east")
  expect read(concat([triangle_named("A"), "A,{corner}\n"])) fails csv.RecordError { line: 5, .. }
  expect read(each("", "latitude,longitude\n")) fails sheets.MissingColumn { name: "area" }
  expect read("area,latitude,longitude\n").is_empty()
}

fn two_triangles(heading: Str) -> Text {
  "area,{heading},latitude,longitude\nA,1,0,0\nA,1,0,1\nA,1,1,0\nA,2,5,5\nA,2,5,6\nA,2,6,5\n"
}

test "no capitals or spaces in the heading make two rings pass for one" {
  spaces = ["", " ", "  ", "\t", "\u{a0}"]
  word = "{each("r", "R")}{each("i", "I")}{each("n", "N")}{each("g", "G")}"
  for before in spaces {
    for after in spaces {
      heading = "{before}{word}{after}"
      rings = some(read(two_triangles(heading))[0].rings.size) catch MisspelledRing(_) { none }
      expect rings == if heading == "ring" { some(2) } else { none }
    }
  }
}

test "any other heading is spare, and so is Ring beside ring" {
  expect read(two_triangles(each("rings", "r ing", "Ring 1", "string", "")))[0].rings.size == 1
  both = "Ring,area,ring,latitude,longitude\n1,A,1,0,0\n2,A,1,0,1\n3,A,1,1,0\n"
  expect read(both)[0].rings.size == 1
}

test "whatever its other columns, a sheet with a misspelled ring needs a ring too" (seed: u64) {
  misspellings: List<Text> = ["Ring", "RING", " ring", "ring\t", "\u{a0}rinG "]
  others: List<Text> = ["", "note", "rings", "1 Ring", "Area", "\"a,b\"", "ስም"]
  spare = misspellings + others
  var rng = random.new(seed)
  for label in spare + ["ring"] {
    var rows = two_triangles(label).lines().map(line => copy line)
    var is_misspelled = misspellings.has(label)
    for _ in 0..rng.below(6) {
      (heading, goes_first) = (spare[rng.below(spare.size)], rng.below(2) == 0)
      if misspellings.has(heading) { is_misspelled = true }
      for at, edit row in rows {
        cell = if at == 0 { heading } else { "{at}" }
        row = if goes_first { "{cell},{row}" } else { "{row},{cell}" }
      }
    }

    rings = some(read(rows.join("\n"))[0].rings.size) catch MisspelledRing(_) { none }
    expect rings == if label == "ring" { some(2) } else if is_misspelled { none } else { some(1) }
  }
}
