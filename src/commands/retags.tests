// `retag`, and the plantings and surveys that still use a seedling's former tag.
import server/scenarios { run_command }
import ../main { failure, output_of, with_no_campaign, with_three_seedlings }

const mistyped_sheet = """
  tag,latitude,longitude,day
  1016,9.0872,38.7636,2026-07-17
  1071,9.0875,38.7641,2026-07-17
  1018,9.0878,38.7646,2026-07-17
  2000,11.5936,37.3908,2026-07-29

  """

const entoto = "area,latitude,longitude\nEntoto,9,38.7\nEntoto,9.2,38.75\nEntoto,9,38.9\n"

// Seedling 1017 went in as 1071, and has been put right.
pub fn with_corrected_tag(scene: fn()) {
  with_no_campaign(() => {
    scenarios.write_file("sheet", mistyped_sheet)
    scenarios.write_file("areas", entoto)
    expect output_of("init --capacity 8") == ""
    expect output_of("load sheet") == "4 recorded, 0 already known\n"
    for command in ["mark 1071 died", "retag 1071 1017"] { expect output_of(command) == "" }
    scene()
  })
}

test "a retagged seedling is listed in its new place, and its old tag is free" with scenarios {
  with_corrected_tag(() => {
    expect run_command("db show 1071") == failure(1, "no seedling has the tag 1071")
    expect output_of("plant 1071 9.091 38.77 2026-07-20") == ""
    expect run_command("db retag 1016 1017")
      == failure(1, "tag 1017 is taken by the seedling at 9.0875 38.7641 on 2026-07-17")
    expect output_of("list areas --area Entoto") == """
      tag,latitude,longitude,day,status,area
      1016,9.0872,38.7636,2026-07-17,unchecked,Entoto
      1017,9.0875,38.7641,2026-07-17,died,Entoto
      1018,9.0878,38.7646,2026-07-17,unchecked,Entoto
      1071,9.091,38.77,2026-07-20,unchecked,Entoto

      """
  })
}

test "marks and surveys know a seedling only by its latest tag" with scenarios {
  with_corrected_tag(() => {
    scenarios.write_file("stale", "tag,status\n1071,survived\n")
    scenarios.write_file("fresh", "tag,status\n1017,survived\n")
    expect run_command("db mark 1071 survived") == failure(1, "no seedling has the tag 1071")
    expect run_command("db survey stale") == failure(1, "line 2: no seedling has the tag 1071")
    expect output_of("mark 1017 unchecked") == ""
    expect output_of("survey fresh") == "1 recorded, 0 already known\n"
    expect output_of("retag 1017 1071") == ""
    expect output_of("show 1071")
      == "seedling 1071: planted at 9.0875 38.7641 on 2026-07-17, survived\n"
  })
}

test "a retag that's refused, or that keeps the tag, leaves the file as it was" with scenarios {
  with_three_seedlings(() => {
    _ = output_of("plant 4 9.03 38.74 2026-07-18")  // Only its tag differs from seedling 2's.
    before = scenarios.read_file_bytes("db/pages")
    expect output_of("retag 1 1") == ""
    for tags in ["9 8", "9 1", "9 9"] {
      expect run_command("db retag {tags}") == failure(1, "no seedling has the tag 9")
    }

    expect run_command("db retag 2 4")
      == failure(1, "tag 4 is taken by the seedling at 9.03 38.74 on 2026-07-18")
    for tags in ["1", "1 x", "x 5", "1 -5", "-1 5", "9 1.5", "1 9223372036854775808", "1 5 6"] {
      expect run_command("db retag {tags}").exit_code == 2
    }

    expect scenarios.read_file_bytes("db/pages") == before
  })
}

test "repeating a planting after its retag doesn't count the seedling twice" with scenarios {
  with_corrected_tag(() => {
    message = "seedling 1071 at 9.0875 38.7641 on 2026-07-17"
      + " is already recorded, and was retagged as 1017"
    expect run_command("db load sheet") == failure(1, "line 3: {message}")
    scenarios.write_file("corrected", mistyped_sheet.replace("1071", "1017"))
    expect output_of("load corrected") == "0 recorded, 4 already known\n"

    // It's still known after another seedling has had the tag, and given it up.
    for command in ["retag 2000 1071", "retag 1071 2000"] { _ = output_of(command) }
    expect run_command("db plant 1071 9.0875 38.7641 2026-07-17") == failure(1, message)
    expect output_of("count") == "4 planted, 0 survived, 1 died, 3 unchecked\n"
  })
}

test "a freed tag can go to any other seedling, however near" with scenarios {
  commands: Text = each(
    "load replanted",
    "plant 1071 9.0875001 38.7641 2026-07-17",
    "plant 5 9.0875 38.7641 2026-07-17;retag 5 1071",
  )
  with_corrected_tag(() => {
    scenarios.write_file("replanted", "tag,latitude,longitude,day\n1071,9.0875,38.7641,2026-07-18")
    for command in commands.split(';') { _ = output_of(command) }
    expect output_of("show 1071").ends_with("unchecked\n")
    expect output_of("count") == "5 planted, 0 survived, 1 died, 4 unchecked\n"
  })
}

// Seedling 1017 went in as 1071 and died, and another seedling now has that tag.
fn with_reused_tag(scene: fn()) {
  with_no_campaign(() => {
    for command in [
      "init",
      "plant 1071 9.2 38.7 2026-08-01",
      "plant 2 9.5 39.5 2026-08-01",
      "mark 1071 died",
      "retag 1071 1017",
      "plant 1071 9.5 40.5 2026-08-09",
    ] {
      expect output_of(command) == ""
    }

    scene()
  })
}

const survey_header = "tag,latitude,longitude,day,status\n"

test "an old survey doesn't mark the seedling that has its tag now" with scenarios {
  with_reused_tag(() => {
    scenarios.write_file(
      "old",
      survey_header + "2,9.5,39.5,2026-08-01,died\n1071,9.20,38.7,2026-08-01,died\n",
    )
    expect run_command("db survey old") == failure(
      1,
      "line 3: seedling 1071 at 9.2 38.7 on 2026-08-01 was retagged as 1017,"
        + " and another has its old tag",
    )
    expect output_of("count") == "3 planted, 0 survived, 1 died, 2 unchecked\n"
  })
}

test "a survey may give the position and day of the visit, or none" with scenarios {
  with_reused_tag(() => {
    scenarios.write_file(
      "visit",
      survey_header
        + "1071,9.50010004,40.5,2026-11-02,survived\n1017,,,,survived\n"
        + "2,9.5,39.5,2026-08-01,unchecked\n",
    )
    expect output_of("survey visit") == "2 recorded, 1 already known\n"
    expect output_of("count") == "3 planted, 2 survived, 0 died, 1 unchecked\n"
  })
}

test "only the exact headings guard against an old survey" with scenarios {
  place = "{each("latitude", "Latitude")},{each("longitude", "Longitude")},{each("day", "Day")}"
  spare = each("note,team", "note,note")
  with_reused_tag(() => {
    scenarios.write_file("old", "tag,{place},status,{spare}\n1071,9.2,38.7,2026-08-01,died,,\n")
    is_guarded = place == "latitude,longitude,day"
    expect run_command("db survey old").exit_code == if is_guarded { 1 } else { 0 }
    expect output_of("show 1071").ends_with(if is_guarded { "unchecked\n" } else { "died\n" })
  })
}
