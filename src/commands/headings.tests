// Which headings are spare and which are refused, for every command that reads a sheet.
import random
import server/scenarios { CommandResult, run_command }
import ../main { failure, output_of, with_no_campaign, with_three_seedlings }

const two_squares =
  "A,1,9,38\nA,1,9,39\nA,1,10,39\nA,1,10,38\n" + "A,2,9,40\nA,2,9,41\nA,2,10,41\nA,2,10,40\n"

// One that died stands between the two squares, and one that survived in each.
fn with_seedlings_in_a_row(scene: fn()) {
  with_no_campaign(() => {
    scenarios.write_file(
      "planted",
      "tag,latitude,longitude,day,,\n"
        + "1,9.5,38.5,2026-08-01,,\n2,9.5,39.5,2026-08-01,,\n3,9.5,40.5,2026-08-01,,\n",
    )
    scenarios.write_file(
      "visit",
      "tag,Latitude,Longitude,Day,status\n1,9.5,38.5,2026-11-02,survived\n"
        + "2,9.5,39.5,2026-11-02,died\n3,9.5,40.5,2026-11-02,survived\n",
    )
    expect output_of("init") == ""
    expect output_of("load planted") == "3 recorded, 0 already known\n"
    expect output_of("survey visit") == "3 recorded, 0 already known\n"
    scene()
  })
}

test "a column headed Ring is refused, even beside two like headings" with scenarios {
  (header, spare_cells) = each(
    ("area,Ring,latitude,longitude", ""),
    ("area,Ring,latitude,longitude,,", ",,"),
    ("area, ring,latitude,longitude,note,note", ",slope,dry"),
    ("area,Ring,latitude,longitude,Ring", ",7"),
  )
  with_seedlings_in_a_row(() => {
    scenarios.write_file("areas", "{header}\n" + two_squares.replace("\n", "{spare_cells}\n"))
    for command in ["report", "list"] {
      expect run_command("db {command} areas")
        == failure(1, "the heading must be ring, with no capitals or spaces")
    }
  })
}

test "Ring beside ring is spare, as are rings and 1 Ring, and they may be repeated" with scenarios {
  header = "area,planted,survived,died,unchecked,survival\n"
  with_seedlings_in_a_row(() => {
    scenarios.write_file(
      "beside",
      "area,ring,latitude,longitude,Ring,Ring\n" + two_squares.replace("\n", ",7,7\n"),
    )
    expect output_of("report beside")
      == header + "A,2,2,0,0,100.0\n(elsewhere),1,0,1,0,0.0\n(total),3,2,1,0,66.7\n"

    scenarios.write_file(
      "spare",
      "area,1 Ring,latitude,longitude,rings,rings\nA,1,9,38,1,1\nA,2,9,39,2,2\nA,3,10,39,3,3\n",
    )
    expect output_of("report spare")
      == header + "A,1,1,0,0,100.0\n(elsewhere),2,1,1,0,50.0\n(total),3,2,1,0,66.7\n"
  })
}

// The first two are "name" and "kind" in Arabic, in Windows-1256.
test "spare columns don't get a good sheet refused" with scenarios {
  arabic: List<u8> = [0xc7, 0xd3, 0xe3, ',', 0xe4, 0xe6, 0xda]
  headings = each(arabic, copy "note,note".bytes)
  with_three_seedlings(() => {
    scenarios.write_file("sheet", concat([
      "tag,latitude,longitude,day,",
      headings,
      "\n4,9,38,2026-07-01,juniper,\n",
    ]))
    expect output_of("load sheet") == "1 recorded, 0 already known\n"
  })
}

test "a sheet with repeated spare headings is refused at its first bad line" with scenarios {
  header = "\n\"a\r\nb\",tag,\"a\r\nb\",status"
  with_three_seedlings(() => {
    scenarios.write_file("empty", header)
    scenarios.write_file("unknown", header + "\n,2,,died\n\n,9,,died\n\"")
    scenarios.write_file("short", header + "\n,2,died\n")
    expect output_of("survey empty") == "0 recorded, 0 already known\n"
    expect run_command("db survey unknown") == failure(1, "line 7: no seedling has the tag 9")
    short = run_command("db survey short")
    expect short.exit_code == 1 and short.stderr.ends_with("on line 5\n")
  })
}

// Each is a command, a sheet with every column that it reads, and a column that only others read.
const sheet_readers: List<(Text, Text, Text)> = [
  ("load", "tag,latitude,longitude,day\n3,11.6,37.39,2026-07-17\n", "status"),
  ("survey", "tag,latitude,longitude,day,status\n3,11.6,37.39,2026-07-17,died\n", "ring"),
  ("report", "area,ring,latitude,longitude\n" + two_squares, "day"),
  ("list", "area,ring,latitude,longitude\n" + two_squares, "tag"),
]

fn add_column(edit rows: List<List<List<u8>>>, at: Int, heading: [u8]) {
  rows[0].insert(at, heading)
  for edit row in rows[1..] { row.insert(at, ['7']) }
}

fn cells_of(sheet: Str) -> List<List<List<u8>>> {
  sheet.lines().map(line => line.split(',').map(cell => copy cell.bytes))
}

fn run_on_cells(command: Str, rows: [List<List<u8>>], start: Str = "") -> CommandResult {
  scenarios.write_file("sheet", concat([start, rows.map(row => row.join(",")).join("\r\n")]))
  run_command("db {command} sheet")
}

test "a column that the command reads can't be repeated" with scenarios {
  with_three_seedlings(() => {
    for (command, sheet, _) in sheet_readers {
      for heading in cells_of(sheet)[0] {
        var rows = cells_of(sheet)
        add_column(edit rows, 0, heading)
        expect run_on_cells(command, rows)
          == failure(1, "two columns have the same name, on line 1")
      }
    }
  })
}

test "spare columns change no answer, wherever they are and however they're headed" (seed: u64)
    with scenarios {
  var rng = random.new(seed)
  with_three_seedlings(() => {
    for (command, sheet, foreign) in sheet_readers {
      texts: List<Text> = [foreign, "note", "1 note", "", "Tag", "\"a,\"\"b\"", "\"a\nb\"", "ስም"]
      var headings: List<List<u8>> = [[0xc7], [0xe4]], rows = cells_of(sheet)
      for text in texts { headings.push(text.bytes) }
      plain = run_on_cells(command, rows)
      for _ in 0..2 + rng.below(12) {
        at = rng.below(rows[0].size + 1)
        add_column(edit rows, at, headings[rng.below(headings.size)])
      }

      start = ["", "\u{feff}", "\n\r\n"][rng.below(3)]
      expect run_on_cells(command, rows, start) == CommandResult { stdout: plain.stdout }
    }
  })
}

// Makes one of the mistakes that can get a sheet refused, in its header or in a row.
fn spoil(edit rows: List<List<List<u8>>>, edit rng: random.Rng) {
  (line, at) = (1 + rng.below(rows.size - 1), rng.below(rows[0].size))
  heading = copy rows[0][at]
  match rng.below(6) {
    0 => rows[0][at] = heading.upper_ascii()
    1 => rows[0][at] = concat([" ", heading])
    2 => add_column(edit rows, 0, heading)
    3 => rows[line][at] = []
    4 => rows[line][at] = ['"']
    else => rows[line].push(['7'])
  }
}

test "whether spare columns share a heading changes no answer, refusal or line" (seed: u64)
    with scenarios {
  var rng = random.new(seed)
  with_three_seedlings(() => {
    for (command, sheet, foreign) in sheet_readers {
      for _ in 0..6 {
        var alike = cells_of(sheet)
        spoil(edit alike, edit rng)
        var unlike = copy alike
        headings: List<Text> = [foreign, "", "note", "Ring", "Day", "a\r\nb", "\u{feff}tag"]
        heading = headings[rng.below(headings.size)]
        for suffix in ["", " again", " once more"].first_items(2 + rng.below(2)) {
          at = rng.below(alike[0].size + 1)
          add_column(edit alike, at, "\"{heading}\"")
          add_column(edit unlike, at, "\"{heading}{suffix}\"")
        }

        start = ["", "\u{feff}", "\n\r\n"][rng.below(3)]
        expect run_on_cells(command, alike, start) == run_on_cells(command, unlike, start)
      }
    }
  })
}
