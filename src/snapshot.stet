// Reads a campaign. To change one, see campaign.stet.
import ./atlas { Area, Atlas }
import ./breakdown { Breakdown }
import ./header { Header, read_header }
import ./history
import ./listing { Filter, Listed }
import ./page_file { PageFile }
import ./place_index
import ./refusal { Refusal }
import ./register { Register, Seedling, Tag }
import ./space { Bounds }
import ./totals { Totals }

// The campaign as it was last committed. No change can begin until this is dropped.
pub type Snapshot { pub readonly pages: PageFile, pub readonly header: Header }

pub fn Snapshot.open(folder: Path) -> Snapshot {
  pages = PageFile.open_to_read(folder)
  Snapshot { header: read_header(pages), pages }
}

pub fn Snapshot.count(self, box: Bounds) -> Totals { @header.tree.count(@pages, box) }

pub fn Snapshot.count_by_area(self, areas: [Area], period: Bounds) -> Breakdown {
  breakdown.count(@header.tree, @pages, areas, period)
}

pub fn Snapshot.list(self, areas: [Area], filter: Filter) -> List<Listed> {
  map = Atlas(areas)
  var seedlings = List<Seedling>()
  if filter.row is some(row) and @header.index is some(index) {
    points = breakdown.points_of(@header.tree, @pages, map, filter.period, row)
    var tags = Register(@header.register(), @header.capacity)
    for tag in place_index.tags_at(@pages, index, points).sorted() {
      seedlings.push(tags.find(@pages, tag) else fail place_index.Misindexed { tag })
    }
  } else {
    register.for_each(@pages, @header.register(), seedling => seedlings.push(seedling))
  }

  listing.select(seedlings, map, filter)
}

pub fn Snapshot.find(self, tag: Tag) -> Seedling {
  var tags = Register(@header.register(), @header.capacity)
  tags.find(@pages, tag) else fail Refusal.unknown_tag(tag)
}

pub fn Snapshot.splits(self) -> List<history.Entry> { history.read_all(@pages, @header.history()) }
