// A campaign along one road, for the tests that need many pages.
import time
import server/scenarios
import ../main { output_of, with_no_campaign }

// Seedlings along a road that runs northeast, one for each day. No even cut misses every box.
pub fn road_sheet(first: Int, last: Int) -> Text {
  var sheet = "tag,latitude,longitude,day,status\n"
  for tag in first..=last {
    day = time.Date.from_day_number(20_600 + tag)
    sheet.add("{tag},9.{tag.zero_pad(3)},38.{tag.zero_pad(3)},{day},survived\n")
  }

  sheet
}

// An area that holds the road's first 20 seedlings.
pub const roadside = "area,latitude,longitude\nA,9,38\nA,9.02,38.02\nA,9.02,38\n"

// Lengths of road that leave the campaign in a state worth testing.
pub const full_root = 36        // The next seedling sets off a cascade.
pub const almost_indexed = 100  // The next load makes the index.
pub const indexed = 120

// Loads this many seedlings from the sheet "road". The sheet "more" has the next two, and "areas"
// has the roadside.
pub fn with_road(length: Int, scene: fn()) {
  with_no_campaign(() => {
    scenarios.write_file("road", road_sheet(1, length))
    scenarios.write_file("more", road_sheet(length + 1, length + 2))
    scenarios.write_file("areas", roadside)
    for command in ["init --capacity 8", "load road"] { _ = output_of(command) }
    scene()
  })
}
