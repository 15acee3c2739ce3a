// Runs the real main on a simulated machine. The simplest commands are tested here, and each other
// subject has a file in commands/, which shares this set-up.
import server/scenarios { CommandResult, run_command }

// Runs a command that has to succeed on the campaign in db, and returns what it prints.
pub fn output_of(command: Str) -> Text {
  outcome = run_command("db {command}")
  expect outcome == CommandResult { stdout: outcome.stdout }
  outcome.stdout
}

pub fn failure(exit_code: Int, message: Str) -> CommandResult {
  CommandResult { exit_code, stderr: "seedlings: {message}\n" }
}

pub fn with_no_campaign(scene: fn()) { scenarios.run(main, autostart: false, scene) }

pub fn with_three_seedlings(scene: fn()) {
  with_no_campaign(() => {
    for command in [
      "init",
      "plant 1 9.03 38.74 2026-07-17",
      "plant 2 9.03 38.74 2026-07-18",
      "plant 3 11.6 37.39 2026-07-17",
      "mark 1 survived",
      "mark 3 died",
    ] {
      expect output_of(command) == ""
    }

    scene()
  })
}

test "each limit of a count includes its edge" with scenarios {
  with_three_seedlings(() => {
    expect output_of("count") == "3 planted, 1 survived, 1 died, 1 unchecked\n"
    expect output_of("count --south 11.6") == "1 planted, 0 survived, 1 died, 0 unchecked\n"
    expect output_of("count --north 9.03") == "2 planted, 1 survived, 0 died, 1 unchecked\n"
    expect output_of("count --west 38.74") == "2 planted, 1 survived, 0 died, 1 unchecked\n"
    expect output_of("count --east 37.39") == "1 planted, 0 survived, 1 died, 0 unchecked\n"
    expect output_of("count --from 2026-07-18") == "1 planted, 0 survived, 0 died, 1 unchecked\n"
    expect output_of("count --to 2026-07-17") == "2 planted, 1 survived, 1 died, 0 unchecked\n"
    expect output_of("count --north 9.0299999") == "0 planted, 0 survived, 0 died, 0 unchecked\n"
  })
}

test "a repeated planting keeps its mark, and a later mark replaces it" with scenarios {
  with_three_seedlings(() => {
    _ = output_of("plant 1 9.030 38.74 2026-07-17")
    expect output_of("show 1") == "seedling 1: planted at 9.03 38.74 on 2026-07-17, survived\n"
    _ = output_of("mark 1 died")
    expect output_of("count") == "3 planted, 0 survived, 2 died, 1 unchecked\n"
  })
}

test "each failure has its message and its exit code" with scenarios {
  with_three_seedlings(() => {
    expect run_command("db mark 4 died") == failure(1, "no seedling has the tag 4")
    expect run_command("db show 4") == failure(1, "no seedling has the tag 4")
    expect run_command("db plant 3 -1 -2 2026-07-17")
      == failure(1, "tag 3 is taken by the seedling at 11.6 37.39 on 2026-07-17")
    expect run_command("db plant 4 91 38 2026-07-17").exit_code == 2
    expect run_command("db plant 4 9 38 2026-02-30").exit_code == 2
    expect run_command("db count --south 2 --north 1") == failure(2, "--south is north of --north")
    expect run_command("db count --west 2 --east 1") == failure(2, "--west is east of --east")
    expect run_command("db count --from 2026-07-18 --to 2026-07-17")
      == failure(2, "--from is after --to")
    expect run_command("db init").exit_code == 3
    expect run_command("elsewhere count").exit_code == 3

    scenarios.write_file("db/pages", "x".repeat(4096))
    expect run_command("db count") == failure(4, "page 0 is damaged")
  })
}
