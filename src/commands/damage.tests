// A damaged page is reported, and never counted.
import server/scenarios { CommandResult, run_command }
import ../main { failure, output_of, with_three_seedlings }
import ./retags { with_corrected_tag }
import ./road { indexed, with_road }

// Runs the command, and then puts back one page from before it.
fn lose_write(command: Str, page: Int) {
  earlier = scenarios.read_file_bytes("db/pages") else panic("the campaign exists")
  _ = output_of(command)
  var pages = scenarios.read_file_bytes("db/pages") else panic("the campaign exists")
  pages[4096 * page..4096 * (page + 1)].copy_from(earlier[4096 * page..4096 * (page + 1)])
  scenarios.write_file("db/pages", pages)
}

test "a register that has forgotten a tag can't let it be planted twice" with scenarios {
  with_three_seedlings(() => {
    lose_write("plant 4 9 38 2026-07-17", page: 2)
    expect run_command("db plant 4 9 38 2026-07-17") == failure(4, "page 2 is damaged")
    expect output_of("count") == "4 planted, 1 survived, 1 died, 2 unchecked\n"
  })
}

test "a leaf with old marks is refused, though its totals are right" with scenarios {
  with_three_seedlings(() => {
    scenarios.write_file("swap", "tag,status\n1,died\n3,survived\n")
    lose_write("survey swap", page: 1)
    expect run_command("db count --south 11") == failure(4, "page 1 is damaged")
  })
}

test "a header from before a retag is refused, though the file didn't grow" with scenarios {
  with_corrected_tag(() => {
    lose_write("retag 1016 1015", page: 0)
    expect run_command("db count") == failure(4, "page 1 is damaged")
  })
}

test "a report or a list that meets a damaged page prints nothing" with scenarios {
  set_time_limit(120s)
  command = each("report areas", "list areas", "list areas --area A")
  with_road(indexed, () => {
    right = CommandResult { stdout: output_of(command) }
    var pages = scenarios.read_file_bytes("db/pages") else panic("the campaign exists")
    var refusals = 0
    for page in 0..pages.size / 4096 {
      pages[4096 * page + 8] ^= 1
      scenarios.write_file("db/pages", pages)
      pages[4096 * page + 8] ^= 1
      outcome = run_command("db {command}")
      if outcome == right { continue }
      expect outcome == failure(4, "page {page} is damaged")
      refusals += 1
    }

    expect refusals > 4
  })
}
