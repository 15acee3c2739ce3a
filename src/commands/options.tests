// No option may be given twice.
import server/scenarios { run_command }
import ./reports { with_woredas }

test "a repeated option doesn't drop seedlings from a list" with scenarios {
  with_woredas(() => {
    outcome = run_command("db list areas --status died --status unchecked")
    expect outcome.exit_code == 2 and outcome.stdout == ""
    expect outcome.stderr.contains("--status was given twice")
  })
}

test "any option that's given twice is refused, even with the same value" with scenarios {
  var cases: List<(Text, Text, Text)> = [
    ("new init", "--capacity", "8"),
    ("db list areas", "--area", "Yaya"),
    ("db list areas", "--status", "died"),
  ]
  for side in ["--south", "--north", "--west", "--east"] { cases.push(("db count", side, "9")) }

  for command in ["db count", "db report areas", "db list areas"] {
    for end in ["--from", "--to"] { cases.push((command, end, "2026-07-02")) }
  }

  with_woredas(() => {
    for (command, option, value) in cases {
      outcome = run_command("{command} {option} {value} {option}={value}")
      expect outcome.exit_code == 2 and outcome.stdout == ""
      expect outcome.stderr.contains("{option} was given twice")
    }

    expect scenarios.read_file_bytes("new/pages") is none
  })
}
