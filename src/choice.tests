// Each row is a candidate's low, high and forced. Returns the position of the one that's chosen.
fn chosen(entries: Size, rows: [(Size, Size, Size)]) -> Int {
  var candidates = List<Candidate>()
  for at, (low, high, forced) in rows {
    candidates.push(Candidate { cut: Cut { axis: :day, at }, low, high, forced })
  }

  choose(candidates, entries).cut.at
}

test "less damage beats better balance" { expect chosen(12, [(7, 6, 1), (8, 4, 0)]) == 1 }

test "a lopsided cut loses, though it forces nothing" {
  expect chosen(12, [(9, 3, 0), (7, 7, 9), (8, 6, 5)]) == 2
}

test "if every cut is lopsided, only the evenest compete" {
  expect chosen(12, [(11, 1, 0), (9, 6, 4), (5, 9, 2), (10, 3, 1)]) == 2
}

test "the earlier candidate wins a tie" { expect chosen(12, [(8, 4, 0), (6, 6, 0)]) == 0 }
