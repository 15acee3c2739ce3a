// Campaigns that earlier builds saved still open.
import server/scenarios { run_command }
import ../main { output_of, with_no_campaign }
import ./road { road_sheet, roadside }

// The road's first 36 seedlings, with the fifth dead, as saved before pages had versions.
const unversioned_pages: [u8] = embed "../golden/unversioned.pages"

test "a campaign from before pages had versions can be read and changed" with scenarios {
  with_no_campaign(() => {
    scenarios.write_file("db/pages", unversioned_pages)
    scenarios.write_file("more", road_sheet(36, 38))
    expect output_of("count --north 9.02") == "20 planted, 0 survived, 1 died, 19 unchecked\n"
    expect output_of("load more") == "2 recorded, 1 already known\n"
    expect output_of("check") == "ok: seedlings 38, boxes 14, splits 11 (2 forced)\n"
  })
}

test "a campaign from before pages had versions can be reported and listed" with scenarios {
  with_no_campaign(() => {
    scenarios.write_file("db/pages", unversioned_pages)
    scenarios.write_file("areas", roadside)
    expect output_of("report areas").lines()[1] == "A,20,0,1,19,0.0"
    expect output_of("list areas --area A --status died").lines()[1..]
      == ["5,9.005,38.005,2026-06-01,died,A"]
    expect scenarios.read_file_bytes("db/pages") == unversioned_pages
  })
}

test "an old campaign can be retagged, and keeps its figures and its history" with scenarios {
  with_no_campaign(() => {
    scenarios.write_file("db/pages", unversioned_pages)
    scenarios.write_file("areas", roadside)
    reads = ["count", "report areas", "boxes", "cascades", "check"]
    before = reads.map(command => output_of(command))
    for tag in 1..=36 {
      expect output_of("retag {tag} {Int.max_value() - tag + 1}") == ""
    }

    expect reads.map(command => output_of(command)) == before
  })
}

// What init saved before there was an index.
const empty_pages: [u8] = embed "../golden/empty.pages"

test "init can be repeated on an empty campaign from before the index" with scenarios {
  with_no_campaign(() => {
    scenarios.write_file("db/pages", empty_pages)
    expect output_of("init") == ""
    expect run_command("db init --capacity 8").exit_code == 3
  })
}
