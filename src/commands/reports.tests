// `report` and `list`, which go by a sheet of outlines.
import system
import server/scenarios { CommandResult, run_command }
import ../main { failure, output_of, with_no_campaign, with_three_seedlings }

const july_sheet = """
  tag,latitude,longitude,day,status
  100,9.5,38.2,2026-07-01,survived
  2,9.5,38.5,2026-07-01,died
  3,9.4999999,38.5,2026-07-02,survived
  4,9.8,38.2,2026-07-02,unchecked
  5,9.70,38.20,2026-07-03,survived
  6,11.1,38.1,2026-07-03,unchecked
  7,38.2,9.5,2026-07-03,died
  8,10,37.5,2026-07-04,survived
  9,9,39,2026-07-04,died

  """

const woredas = """
  area,ring,latitude,longitude
  Sululta,main,9,38
  Sululta,main,10,38
  Sululta,main,10,39
  Sululta,main,9,38
  Sululta,hole,9.7,38.1
  Sululta,hole,9.9,38.1
  Sululta,hole,9.9,38.3
  Sululta,hole,9.7,38.3
  "Bereh, east",1,9,38
  "Bereh, east",1,9,39
  "Bereh, east",1,10,39
  እንጦጦ,1,9.7,38.1
  እንጦጦ,1,9.9,38.1
  እንጦጦ,1,9.9,38.3
  እንጦጦ,1,9.7,38.3
  Yaya,1,12,40
  Yaya,1,12,41
  Yaya,1,13,40
  Sululta,north,11,38
  Sululta,north,11,38.5
  Sululta,north,11.5,38

  """

pub fn with_woredas(scene: fn()) {
  with_no_campaign(() => {
    var sheet: Text = july_sheet
    for tag in 10..=23 { sheet.add("{tag},9.2,38.7,2026-08-01,died\n") }
    scenarios.write_file("sheet", sheet)
    scenarios.write_file("areas", woredas)
    expect output_of("init --capacity 8") == ""
    expect output_of("load sheet") == "23 recorded, 0 already known\n"
    expect output_of("survey sheet") == "21 recorded, 2 already known\n"
    scene()
  })
}

test "a report has a row for each area, with its holes and its parts" with scenarios {
  with_woredas(() => {
    expect output_of("report areas") == """
      area,planted,survived,died,unchecked,survival
      Sululta,4,2,1,1,66.7
      "Bereh, east",16,1,15,0,6.3
      እንጦጦ,1,0,0,1,
      Yaya,0,0,0,0,
      (elsewhere),2,1,1,0,50.0
      (total),23,4,17,2,19.0

      """
  })
}

const hourglass_and_globe = """
  longitude,latitude,area,note
  38,9,Hourglass,crosses itself
  39,10,Hourglass,
  -180,-90,Globe,
  180,-90,Globe,
  180,90,Globe,
  -180,90,Globe,
  38,10,Hourglass,
  39,9,Hourglass,

  """

test "a report for a period gives an overlap to the first area" with scenarios {
  with_woredas(() => {
    scenarios.write_file("overlap", hourglass_and_globe)
    expect output_of("report overlap --from 2026-07-02 --to 2026-07-04") == """
      area,planted,survived,died,unchecked,survival
      Hourglass,3,1,1,1,50.0
      Globe,4,2,1,1,66.7
      (elsewhere),0,0,0,0,
      (total),7,3,2,2,60.0

      """
  })
}

test "with no areas, everything is elsewhere" with scenarios {
  with_three_seedlings(() => {
    scenarios.write_file("areas", "area,latitude,longitude\n")
    expect output_of("report areas").lines()[1..]
      == ["(elsewhere),3,1,1,1,50.0", "(total),3,1,1,1,50.0"]
  })
}

test "a list has each seedling of the period with its area, by rising tag" with scenarios {
  with_woredas(() => {
    expect output_of("list areas --to 2026-07-31") == """
      tag,latitude,longitude,day,status,area
      2,9.5,38.5,2026-07-01,died,Sululta
      3,9.4999999,38.5,2026-07-02,survived,"Bereh, east"
      4,9.8,38.2,2026-07-02,unchecked,እንጦጦ
      5,9.7,38.2,2026-07-03,survived,Sululta
      6,11.1,38.1,2026-07-03,unchecked,Sululta
      7,38.2,9.5,2026-07-03,died,(elsewhere)
      8,10,37.5,2026-07-04,survived,(elsewhere)
      9,9,39,2026-07-04,died,"Bereh, east"
      100,9.5,38.2,2026-07-01,survived,Sululta

      """
  })
}

test "a list can keep just one area and one status" with scenarios {
  with_woredas(() => {
    expect output_of("list areas --area 'Bereh, east' --status died --to 2026-07-31")
      == "tag,latitude,longitude,day,status,area\n9,9,39,2026-07-04,died,\"Bereh, east\"\n"
    expect output_of("list areas --area '(elsewhere)' --status died").lines()[1..]
      == ["7,38.2,9.5,2026-07-03,died,(elsewhere)"]
    expect output_of("list areas --area እንጦጦ").lines()[1..]
      == ["4,9.8,38.2,2026-07-02,unchecked,እንጦጦ"]
    expect output_of("list areas --area Yaya") == "tag,latitude,longitude,day,status,area\n"
    for name in ["yaya", "(total)"] {
      expect run_command("db list areas --area '{name}'")
        == failure(2, "the sheet has no area named {name}")
    }

    expect run_command("db list areas --status alive").exit_code == 2
  })
}

// Arguments use U+10FEFF to stand for a byte that isn't UTF-8.
test "--area finds a name whatever its characters" with scenarios {
  name: Text = each("-a", " ", "\u{feff}a", "\u{10feff}")
  with_three_seedlings(() => {
    scenarios.write_file(
      "areas",
      "area,latitude,longitude\n{name},11,37\n{name},13,37\n{name},11,39\n",
    )
    expect output_of("list areas '--area={system.decode_file_name(name)}'").lines()[1..]
      == ["3,11.6,37.39,2026-07-17,died,{name}"]
  })
}

test "a list can be loaded and surveyed as another campaign" with scenarios {
  with_woredas(() => {
    listed = output_of("list areas")
    scenarios.write_file("listed", listed)
    for command in ["init", "load listed", "survey listed"] {
      expect run_command("other {command}").exit_code == 0
    }

    expect run_command("other list areas") == CommandResult { stdout: listed }
  })
}

test "bad outlines or a bad period print only a message" with scenarios {
  command = each("db report", "db list")
  with_woredas(() => {
    start = "area,latitude,longitude\nSululta,9,38\nSululta,10,38\nSululta,10,39\n"
    scenarios.write_file("short", start + "Road,9,38\nRoad,9,39\nRoad,9,38\n")
    scenarios.write_file("far", start + "Sululta,91,38\n")
    expect run_command("{command} short")
      == failure(1, "line 5: the ring has fewer than three different corners")
    expect run_command("{command} far") == failure(
      1,
      "latitude: must be degrees from -90 to 90, with at most 7 decimal places, on line 5",
    )
    expect run_command("{command} sheet") == failure(1, "the sheet has no column named area")
    expect run_command("{command} areas --from 2026-07-02 --to 2026-07-01")
      == failure(2, "--from is after --to")
    expect run_command("{command} missing").exit_code == 3
  })
}
