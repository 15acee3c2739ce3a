// Which row of a report each position belongs to. The areas are numbered in their order, and the
// row after the last is for what's elsewhere.
import ./holding
import ./outline { Outline, Ring }
import ./space { Bounds, Point }

pub const elsewhere = "(elsewhere)"
pub const total = "(total)"

pub data Area { name: Text, rings: List<Ring> }

pub fn row_names(areas: [Area]) -> List<Text> { areas.map(area => area.name) + [elsewhere] }

data Contender { row: Size, extent: Bounds, outline: Outline }

fn Contender.holds(self, point: Point) -> Bool { @extent.has(point) and @outline.holds(point) }

fn Contender.may_hold(self, box: Bounds, max_edges: Int) -> Bool {
  claim every point: Point {
    if box.has(point) and @holds(point) { result }
  }

  @extent.overlaps(box)
    and (@outline.edge_count() > max_edges or @outline.within(box).uniform_answer() != false)
}

// A point belongs to the first contender that holds it, or else to `fallback`.
pub type Atlas {
  contenders: List<Contender>,
  fallback: Size,
  pub readonly areas: ProofOnly<List<Area>>,
}

// It gives each point of the box the row that checking every area would.
pub spec fn Atlas.is_true_in(self, box: Bounds) -> Bool {
  every point: Point {
    if box.has(point) { @row_of(point) == holding.row_of(@areas, point) }
  }
}

pub fn Atlas.new(areas: [Area]) -> Atlas {
  claim result.areas == areas and every box: Bounds { result.is_true_in(box) }

  Atlas {
    contenders: List.filled_by(areas.size, row => Contender {
      row,
      extent: outline.extent_of(areas[row].rings),
      outline: Outline(areas[row].rings),
    }),
    fallback: areas.size,
    areas: proof_only(areas),
  }
}

pub fn Atlas.row_of(self, point: Point) -> Size { winner(@contenders, point) else @fallback }

fn winner(contenders: [Contender], point: Point) -> Size? {
  contenders.first_where(contender => contender.holds(point))?.row
}

// The row that every point belongs to, unless that depends on the point.
pub fn Atlas.only_row(self) -> Size? {
  claim if result is some(row) {
    every point: Point { @row_of(point) == row }
  }

  if @contenders.is_empty() { @fallback } else { none }
}

// It looks at no more than `max_edges` edges, and says yes if that leaves a doubt.
pub fn Atlas.may_give(self, row: Size, box: Bounds, max_edges: Int) -> Bool {
  claim every point: Point {
    if box.has(point) and @row_of(point) == row { result }
  }

  @fallback == row or @contenders.any(its => its.row == row and its.may_hold(box, max_edges))
}

// Narrows the atlas, unless that would mean looking at more than `max_edges` edges.
pub fn Atlas.within_if_quick(self, box: Bounds, max_edges: Int) -> Atlas? {
  claim if result is some(narrow) {
    identical(narrow.areas, @areas) and every point: Point {
      if box.has(point) { narrow.row_of(point) == @row_of(point) }
    }
  }

  var edges = 0
  for contender in @contenders {
    if contender.extent.overlaps(box) { edges += contender.outline.edge_count() }
    if edges > max_edges { return none }
  }

  @within(box)
}

// A smaller atlas that gives each point of the box the same row.
pub fn Atlas.within(self, box: Bounds) -> Atlas {
  claim identical(result.areas, @areas)
  claim every point: Point {
    if box.has(point) { result.row_of(point) == @row_of(point) }
  }

  var contenders = List<Contender>()
  for at, contender in @contenders {
    invariant every point: Point {
      if box.has(point) {
        winner(contenders, point) == winner(@contenders[..at], point)
      }
    }

    if not contender.extent.overlaps(box) { continue }
    narrow = contender.outline.within(box)
    match narrow.uniform_answer() {
      some(true) if contender.extent.encloses(box) => return Atlas {
        contenders,
        fallback: contender.row,
        areas: @areas,
      }
      some(false) => {}
      else =>
        contenders.push(Contender { row: contender.row, extent: contender.extent, outline: narrow })
    }
  }

  Atlas { contenders, fallback: @fallback, areas: @areas }
}
