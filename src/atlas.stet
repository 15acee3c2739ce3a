// Which row of a report each position belongs to. The areas are numbered in their order, and the
// row after the last is for what's elsewhere.
import ./outline { Outline, Ring }
import ./space { Bounds, Point }

pub const elsewhere = "(elsewhere)"
pub const total = "(total)"

pub data Area { name: Text, rings: List<Ring> }

pub fn row_names(areas: [Area]) -> List<Text> { areas.map(area => area.name) + [elsewhere] }

data Contender { row: Size, outline: Outline }

// A point belongs to the first contender that holds it, or else to `fallback`.
pub type Atlas { contenders: List<Contender>, fallback: Size }

pub fn Atlas.new(areas: [Area]) -> Atlas {
  Atlas {
    contenders: List.filled_by(areas.size, row => Contender {
      row,
      outline: Outline(areas[row].rings),
    }),
    fallback: areas.size,
  }
}

pub fn Atlas.row_of(self, point: Point) -> Size {
  @contenders.first_where(contender => contender.outline.holds(point))?.row else @fallback
}

// The row that every point belongs to, unless that depends on the point.
pub fn Atlas.only_row(self) -> Size? {
  if @contenders.is_empty() { @fallback } else { none }
}

// It's false only if no point belongs to the row.
pub fn Atlas.may_give(self, row: Size) -> Bool {
  @fallback == row or @contenders.any(contender => contender.row == row)
}

// A smaller atlas that gives each point of the box the same row.
pub fn Atlas.within(self, box: Bounds) -> Atlas {
  var contenders = List<Contender>()
  for contender in @contenders {
    narrow = contender.outline.within(box)
    match narrow.uniform_answer() {
      some(true) => return Atlas { contenders, fallback: contender.row }
      some(false) => {}
      none => contenders.push(Contender { row: contender.row, outline: narrow })
    }
  }

  Atlas { contenders, fallback: @fallback }
}
