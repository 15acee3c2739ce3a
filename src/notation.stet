// How people write the engine's values: degrees with a decimal point, and days as 2026-07-17.
import time
import ./branch { Link }
import ./history
import ./register { Seedling }
import ./space { Bounds, Cut, Point }
import ./totals { Totals }

type Degrees = Decimal(7)

pub data Latitude { units: space.Latitude }
pub data Longitude { units: space.Longitude }

pub Latitude is Shown, FromText {
  misfit = "must be degrees from -90 to 90, with at most 7 decimal places"

  fn text(self) -> Text { degrees(@units) }

  fn read(text: Str) -> Latitude? {
    angle = try Degrees.read(text)
    Latitude { units: try space.Latitude.of(angle.units) }
  }
}

pub Longitude is Shown, FromText {
  misfit = "must be degrees from -180 to 180, with at most 7 decimal places"

  fn text(self) -> Text { degrees(@units) }

  fn read(text: Str) -> Longitude? {
    angle = try Degrees.read(text)
    Longitude { units: try space.Longitude.of(angle.units) }
  }
}

pub fn to_point(latitude: Latitude, longitude: Longitude, day: time.Date) -> Point {
  Point { latitude: latitude.units, longitude: longitude.units, day: day.day_number() }
}

pub fn degrees(units: Int) -> Text { Degrees.units(units).text().without_trailing_zeros() }

pub fn date(day: time.DayNumber) -> Text { "{time.Date.from_day_number(day)}" }

pub fn point_text(point: Point) -> Text {
  "{degrees(point.latitude)} {degrees(point.longitude)} on {date(point.day)}"
}

pub fn seedling_text(seedling: Seedling) -> Text {
  "seedling {seedling.tag}: planted at {point_text(seedling.point)}, {seedling.status.name}"
}

pub fn totals_text(sum: Totals) -> Text {
  "{sum.planted()} planted, {sum.survived} survived, {sum.died} died, {sum.unchecked} unchecked"
}

pub fn box_text(link: Link) -> Text {
  Bounds { low, high } = link.bounds
  "page {link.page} [{degrees(low.latitude)} to {degrees(high.latitude)},"
    + " {degrees(low.longitude)} to {degrees(high.longitude)},"
    + " {date(low.day)} to {date(high.day)}]: {totals_text(link.totals)}"
}

fn cut_text(cut: Cut) -> Text {
  "{cut.axis.name} {if cut.axis is :day { date(cut.at) } else { degrees(cut.at) }}"
}

pub fn split_text(entry: history.Entry) -> Text {
  split = entry.split
  page = "page {split.page} (level {split.level})"
  match split.cause {
    :overflow(decision) => "seedling {entry.tag}: {page} split off page {split.new_page}"
      + " at {cut_text(split.cut)}, {decision.low} | {decision.high} entries,"
      + " {decision.considered.with_noun("cut", "cuts")} weighed, {decision.forced} forced"
    :forced => "  forced: {page} split off page {split.new_page}"
  }
}

test "a latitude reads back as it's printed" (latitude: Latitude) {
  expect Latitude.read("{latitude}") == latitude
}

test "angles are neither rounded nor wrapped" {
  expect Latitude.read("9.03") == Latitude { units: 90_300_000 }
  expect Longitude.read("-180") == Longitude { units: -1_800_000_000 }
  expect Latitude.read(each("90.0000001", "9.00000001", "9,03", "")) is none
  expect Longitude.read("180.0000001") is none
}
