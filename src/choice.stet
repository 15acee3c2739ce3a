// Chooses where to cut a full page, by weighing balance against the splits that a cut forces.
import ./space { Cut }

pub data Candidate {
  cut: Cut,
  low: Size,  // The entries that each half would have. A box that's cut counts in both.
  high: Size,
  forced: Size,  // The pages below, at any depth, that would have to split too.
}

pub fn Candidate.fuller_half(self) -> Size { max(@low, @high) }

// Both halves have fewer entries than the page had.
pub spec fn Candidate.relieves(self, entries: Int) -> Bool { @low < entries and @high < entries }

// Neither half keeps over two thirds of the entries, or else no other cut comes closer to that.
pub spec fn is_balanced(candidate: Candidate, candidates: [Candidate], entries: Int) -> Bool {
  (3 * candidate.low <= 2 * entries and 3 * candidate.high <= 2 * entries)
    or every other in candidates {
      max(candidate.low, candidate.high) <= max(other.low, other.high)
    }
}

// Chooses a cut for a page with this many entries. The earlier candidate wins a tie.
pub fn choose(candidates: [Candidate], entries: Size) -> Candidate {
  require not candidates.is_empty()
  claim never panics
  claim candidates.has(result) and is_balanced(result, candidates, entries)

  // No balanced candidate forces fewer splits.
  claim every other in candidates {
    if is_balanced(other, candidates, entries) { result.forced <= other.forced }
  }

  // Avoiding damage never leaves a half as full as the page was, if any cut would relieve it.
  claim every other in candidates {
    if other.low < entries and other.high < entries {
      result.low < entries and result.high < entries
    }
  }

  evenest =
    candidates.min_by(candidate => candidate.fuller_half()) else panic("there's a candidate")
  limit = max(2 * entries / 3, evenest.fuller_half())
  balanced = candidates.filter(candidate => candidate.fuller_half() <= limit)
  balanced.min_by(candidate => candidate.forced) else panic("the evenest cut is within the limit")
}
