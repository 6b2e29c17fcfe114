import ./samples { Sample, SmallHold, cook, discard, records_of, sale }
import ./stock { Record }

fn overlaps(records: [Record]) -> List<Overlap> {
  rebuilt = stock.rebuild(records, 60)
  find(rebuilt, assignment.assign(rebuilt, :fewest_overdue))
}

test "a batch that's cooked too soon loses sales to the one before" {
  expect overlaps([cook(0, 6), sale(10, 4), cook(20, 6), sale(30, 5), discard(80, 3)])
    == [Overlap { batch: 1, at: 20, older_pieces: 2, wasted: 2 }]
}

test "waste with another cause isn't put down to an overlap" {
  // The case was empty, everything sold, or the older batch had expired.
  expect overlaps([cook(0, 2), sale(10, 2), cook(20, 6), discard(80, 6)]) == []
  expect overlaps([cook(0, 2), cook(10, 2), sale(20, 4)]) == []
  expect overlaps([cook(0, 2), cook(70, 4), sale(75, 2), discard(80, 2), discard(130, 2)]) == []
}

test "one sale is blamed for only one discard" {
  found = overlaps([cook(0, 1), cook(10, 1), cook(20, 1), sale(30, 1), discard(70, 2)])
  expect found.sum(overlap => overlap.wasted) == 1
}

test "an inferred batch isn't blamed" {
  expect overlaps([cook(0, 1), sale(10, 2), discard(20, 1)]) == []
}

test "it agrees with matching the pieces one at a time" (samples: List<Sample>, hold: SmallHold) {
  rebuilt = stock.rebuild(records_of(samples), hold)
  assigned = assignment.assign(rebuilt, :fewest_overdue)
  pieces = assigned.removals.flat_map(removal => List.filled(removal.pieces, removal))
  var sales = pieces.filter(piece => piece.fate == :sold and assigned.wait(piece) <= hold)
  var expected = Map<Int, Int>()
  for piece in pieces {
    batch = assigned.batches[piece.batch]
    if piece.fate == :sold or batch.origin == :inferred { continue }
    lost =
      sales.find_where(sold => sold.batch < piece.batch and batch.cooked_at <= sold.at <= piece.at)
    sales.remove(lost else continue)
    expected.increment(piece.batch)
  }

  found = find(rebuilt, assigned)
  expect Map.of(found, overlap => (Int(overlap.batch), overlap.wasted)) == expected
  expect found.all(overlap => overlap.wasted <= overlap.older_pieces)
}
