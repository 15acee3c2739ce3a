// What `boxes`, `cascades` and `check` say once pages have split.
import server/scenarios
import ../main { output_of, with_no_campaign }
import ./road { full_root, with_road }

const nine_seedlings = """
  tag,latitude,longitude,day,status
  1,9.01,38.71,2026-07-01,survived
  2,9.02,38.72,2026-07-02,died
  3,9.03,38.73,2026-07-03,survived
  4,9.04,38.74,2026-07-04,unchecked
  5,9.05,38.75,2026-07-05,died
  6,9.06,38.76,2026-07-06,survived
  7,9.07,38.77,2026-07-07,survived
  8,9.08,38.78,2026-07-08,unchecked
  9,9.09,38.79,2026-07-09,died

  """

test "count, show, boxes, cascades and check describe a campaign's first split" with scenarios {
  with_no_campaign(() => {
    scenarios.write_file("sheet", nine_seedlings)
    expect output_of("init --capacity 8") == ""
    expect output_of("load sheet") == "9 recorded, 0 already known\n"
    expect output_of("survey sheet") == "7 recorded, 2 already known\n"
    expect output_of("count --south 9.02 --east 38.78 --to 2026-07-07")
      == "6 planted, 3 survived, 2 died, 1 unchecked\n"
    expect output_of("show 5") == "seedling 5: planted at 9.05 38.75 on 2026-07-05, died\n"

    rest = "-180 to 180, 0000-01-01 to 9999-12-31"
    expect output_of("boxes") == """
      page 4 [-90 to 90, {rest}]: 9 planted, 4 survived, 3 died, 2 unchecked
        page 1 [-90 to 9.0499999, {rest}]: 4 planted, 2 survived, 1 died, 1 unchecked
        page 3 [9.05 to 90, {rest}]: 5 planted, 2 survived, 2 died, 1 unchecked

      """
    expect output_of("cascades")
      == "seedling 9: page 1 (level 0) split off page 3 at latitude 9.05,"
        + " 4 | 5 entries, 3 cuts weighed, 0 forced\n"
    expect output_of("check") == "ok: seedlings 9, boxes 3, splits 1 (0 forced)\n"
  })
}

test "boxes and check describe the tree" with scenarios {
  with_road(9, () => {
    _ = output_of("mark 5 died")
    rest = "-180 to 180, 0000-01-01 to 9999-12-31"
    expect output_of("boxes").lines() == [
      "page 4 [-90 to 90, {rest}]: 9 planted, 0 survived, 1 died, 8 unchecked",
      "  page 1 [-90 to 9.0049999, {rest}]: 4 planted, 0 survived, 0 died, 4 unchecked",
      "  page 3 [9.005 to 90, {rest}]: 5 planted, 0 survived, 1 died, 4 unchecked",
    ]
    expect output_of("check") == "ok: seedlings 9, boxes 3, splits 1 (0 forced)\n"
  })
}

test "a cascade is recorded, upward and then downward" with scenarios {
  with_road(full_root, () => {
    before = output_of("cascades")
    _ = output_of("load more")

    // No cut of these nine boxes leaves fewer than seven in a half. The others that leave seven
    // force three or four splits.
    expect output_of("cascades").trim_prefix(before).lines() == [
      "seedling 37: page 14 (level 0) split off page 17 at longitude 38.033,"
        + " 4 | 5 entries, 3 cuts weighed, 0 forced",
      "seedling 37: page 4 (level 1) split off page 18 at latitude 9.017,"
        + " 4 | 7 entries, 8 cuts weighed, 2 forced",
      "  forced: page 3 (level 0) split off page 19",
      "  forced: page 7 (level 0) split off page 20",
    ]
  })
}
