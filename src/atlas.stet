// Which row of a report each position belongs to. The areas are numbered in their order, and the
// row after the last is for what's elsewhere.
import ./holding
import ./outline { Outline, Ring }
import ./space { Bounds, Point }

pub const elsewhere = "(elsewhere)"
pub const total = "(total)"

pub data Area { name: Text, rings: List<Ring> }

pub fn row_names(areas: [Area]) -> List<Text> { areas.map(area => area.name) + [elsewhere] }

data Contender { row: Size, outline: Outline }

// A point belongs to the first contender that holds it, or else to `fallback`.
pub type Atlas {
  contenders: List<Contender>,
  fallback: Size,
  pub readonly areas: ProofOnly<List<Area>>,
}

// It gives each point of the box the row that checking every area would.
pub spec fn Atlas.is_true_in(self, box: Bounds) -> Bool {
  every point: Point {
    if box.has(point) { @row_of(point) == holding.row_of(@areas, point) }
  }
}

pub fn Atlas.new(areas: [Area]) -> Atlas {
  claim result.areas == areas and every box: Bounds { result.is_true_in(box) }

  Atlas {
    contenders: List.filled_by(areas.size, row => Contender {
      row,
      outline: Outline(areas[row].rings),
    }),
    fallback: areas.size,
    areas: proof_only(areas),
  }
}

pub fn Atlas.row_of(self, point: Point) -> Size { winner(@contenders, point) else @fallback }

fn winner(contenders: [Contender], point: Point) -> Size? {
  contenders.first_where(contender => contender.outline.holds(point))?.row
}

// The row that every point belongs to, unless that depends on the point.
pub fn Atlas.only_row(self) -> Size? {
  claim if result is some(row) {
    every point: Point { @row_of(point) == row }
  }

  if @contenders.is_empty() { @fallback } else { none }
}

pub fn Atlas.may_give(self, row: Size) -> Bool {
  claim result or every point: Point { @row_of(point) != row }

  @fallback == row or @contenders.any(contender => contender.row == row)
}

// A smaller atlas that gives each point of the box the same row.
pub fn Atlas.within(self, box: Bounds) -> Atlas {
  claim identical(result.areas, @areas)
  claim every point: Point {
    if box.has(point) { result.row_of(point) == @row_of(point) }
  }

  var contenders = List<Contender>()
  for at, contender in @contenders {
    invariant every point: Point {
      if box.has(point) {
        winner(contenders, point) == winner(@contenders[..at], point)
      }
    }

    narrow = contender.outline.within(box)
    match narrow.uniform_answer() {
      some(true) => return Atlas { contenders, fallback: contender.row, areas: @areas }
      some(false) => {}
      none => contenders.push(Contender { row: contender.row, outline: narrow })
    }
  }

  Atlas { contenders, fallback: @fallback, areas: @areas }
}
