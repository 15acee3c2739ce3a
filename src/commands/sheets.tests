// `load` and `survey` record a whole sheet, or none of it.
import server/scenarios { run_command }
import ../main { failure, output_of, with_three_seedlings }

test "one sheet can serve for both loading and surveying" with scenarios {
  with_three_seedlings(() => {
    scenarios.write_file(
      "sheet",
      """
        status,tag,day,latitude,longitude,team
        survived,1,2026-07-17,9.03,38.74,Entoto
        died,4,2026-07-20,7.05,38.48,"Hawassa, east"
        """,
    )
    expect output_of("load sheet") == "1 recorded, 1 already known\n"
    expect output_of("survey sheet") == "1 recorded, 1 already known\n"
    expect output_of("load sheet") == "0 recorded, 2 already known\n"
    expect output_of("show 4") == "seedling 4: planted at 7.05 38.48 on 2026-07-20, died\n"
  })
}

test "a sheet with a mistake is refused whole" with scenarios {
  (sheet, message) = each(
    ("tag,status\n2,died\n9,died\n", "line 3: no seedling has the tag 9"),
    ("tag,status\n2,died\n1,alive\n", "line 3"),
    ("tag,status\n2,died\n-1,died\n", "line 3"),
    ("tag,status\n2,died\n1\n", "line 3"),
    ("2,died\n", "the sheet has no column named tag"),
  )
  with_three_seedlings(() => {
    scenarios.write_file("sheet", sheet)
    outcome = run_command("db survey sheet")
    expect outcome.exit_code == 1 and outcome.stderr.contains(message)
    expect output_of("count") == "3 planted, 1 survived, 1 died, 1 unchecked\n"
  })
}

// A spreadsheet may save its CSV in Windows-1252, where 0xe9 is an e with an accent.
test "a byte that isn't UTF-8 matters only in a column that's used" with scenarios {
  odd: [u8; 1] = [each(0xe9, 0xc3, 0xf0, 0x92)]
  with_three_seedlings(() => {
    scenarios.write_file("used", concat(["tag,status\n2", odd, ",died\n"]))
    expect run_command("db survey used") == failure(1, "tag: must be a whole number, on line 2")

    scenarios.write_file("spare", concat(["team,tag,status\nRen", odd, ",2,died\n"]))
    expect output_of("survey spare") == "1 recorded, 0 already known\n"
  })
}
