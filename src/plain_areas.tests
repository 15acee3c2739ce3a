// A slow model of what an area holds, which shares no geometry with the program.
import random
import ./atlas { Area }
import ./campaign
import ./edge { Corner }
import ./outline { Ring }
import ./register { Seedling }
import ./space { Point }
import ./totals { Status }

// A corner as it's seen from the point that's being placed.
data Offset { x: i128, y: i128 }

fn offset(corner: Corner, point: Point) -> Offset {
  Offset { x: corner.longitude - point.longitude, y: corner.latitude - point.latitude }
}

fn cross(a: Offset, b: Offset) -> i128 { a.x * b.y - a.y * b.x }

// This ray runs so nearly north that it leaves the globe before it can meet a corner.
const ray = Offset { x: 1, y: 10_000_000_000 }

pub fn holds(rings: [Ring], point: Point) -> Bool {
  var is_inside = false
  for corners in rings {
    for at, corner in corners {
      a = offset(corners[if at == 0 { corners.size - 1 } else { at - 1 }], point)
      b = offset(corner, point)
      if cross(a, b) == 0 and a.x * b.x + a.y * b.y <= 0 { return true }
      turns = [cross(a, ray), cross(ray, b), cross(a, b)]
      if turns.all(turn => turn > 0) or turns.all(turn => turn < 0) { is_inside = not is_inside }
    }
  }

  is_inside
}

// The corners are on a small grid, so rings often touch, overlap, double back and cross.
pub fn random_rings(edit rng: random.Rng, width: Int) -> List<Ring> {
  var rings = List<Ring>()
  for _ in 0..1 + rng.below(3) {
    reach = 2 + rng.below(width - 1)
    (south, west) = (rng.below(width - reach + 1), rng.below(width - reach + 1))
    var corners = Ring()
    while Set.of(corners).size < 3 or rng.below(3) > 0 {
      corners.push(Corner {
        latitude: south + rng.below(reach),
        longitude: west + rng.below(reach),
      })
    }

    rings.push(corners)
  }

  rings
}

pub fn random_areas(edit rng: random.Rng, width: Int) -> List<Area> {
  List.filled_by(rng.below(6), at => Area { name: "{at}", rings: random_rings(edit rng, width) })
}

pub fn row_of(areas: [Area], point: Point) -> Size {
  areas.find_where(area => holds(area.rings, point)) else areas.size
}

// Makes a campaign in db, in three changes, and returns its seedlings by rising tag. They're on the
// same grid as the corners, over four days, and their tags say nothing of where.
pub fn plant_at_random(edit rng: random.Rng, count: Int, width: Int) -> List<Seedling> {
  var seedlings = List.filled_by(count, tag => Seedling {
    tag,
    point: Point { latitude: rng.below(width), longitude: rng.below(width), day: rng.below(4) },
    status: Status.all[rng.below(3)],
  })

  rng.shuffle(edit seedlings)
  campaign.create("db", 8)
  for batch in seedlings.chunks(count / 3 + 1) {
    campaign.change(
      "db",
      (edit draft) => for seedling in batch {
        _ = draft.plant(seedling.tag, seedling.point)
        _ = draft.mark(seedling.tag, seedling.status)
      },
    )
  }

  seedlings.sorted_by(seedling => seedling.tag)
}
