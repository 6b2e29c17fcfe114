import ./samples { Sample, SmallHold, cook, discard, recorded, records_of, sale }

fn inferred_batches(records: [Record], hold: Seconds) -> List<(Int, Int)> {
  steps = rebuild(records, hold).steps.filter(step => step.change.inferred > 0)
  steps.map(step => (Int(step.at), Int(step.change.inferred)))
}

test "a complete log needs no inferred batch" {
  stock = rebuild([cook(0, 6), sale(10, 3), discard(60, 2)], 60)
  expect stock.total() == Counts { cooked: 6, sold: 3, discarded: 2 }
  expect stock.total().remaining() == 1
}

test "no records make an empty stock" { expect rebuild([], 60).total() == Counts {} }

test "a batch can be sold in the second that it's cooked" {
  expect inferred_batches([sale(5, 2), cook(5, 2)], 60) == []
}

test "a later batch doesn't cover an earlier sale" {
  expect inferred_batches([sale(4, 2), cook(5, 2)], 60) == [(4, 2)]
}

test "shortages within one holding time are one batch" {
  records = [cook(0, 1), sale(10, 2), sale(30, 1), discard(70, 2), sale(71, 1)]
  expect inferred_batches(records, 60) == [(10, 4), (71, 1)]
}

test "a logged batch ends an inferred one" {
  expect inferred_batches([sale(0, 1), cook(10, 1), sale(20, 2)], 60) == [(0, 1), (20, 1)]
}

test "the stock agrees with the records, and the fewest pieces are inferred" (
  samples: List<Sample>,
  hold: SmallHold,
) {
  records = records_of(samples)
  stock = rebuild(records, hold)
  var worst_shortage = 0
  for time in -1..=16 {
    counts = stock.before(time + 1)
    expect counts.cooked == recorded(records, :cook, time)
    expect counts.sold == recorded(records, :sale, time)
    expect counts.discarded == recorded(records, :discard, time)
    expect counts.remaining() >= 0
    worst_shortage = max(worst_shortage, counts.sold + counts.discarded - counts.cooked)
  }

  expect stock.total().inferred == worst_shortage
}

test "the order of the records doesn't matter" (samples: List<Sample>, hold: SmallHold) {
  records = records_of(samples)
  expect rebuild(records.reversed(), hold) == rebuild(records, hold)
}
