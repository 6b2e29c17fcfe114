import ./model
import ./samples {
  Sample, SmallHold, cook, count, counted, discard, needed, recorded, records_of, sale,
}

fn inferred_batches(records: [Record], hold: Seconds) -> List<(Int, Int)> {
  steps = rebuild(records, hold).steps.filter(step => step.change.inferred > 0)
  steps.map(step => (Int(step.at), Int(step.change.inferred)))
}

test "a complete log needs no inferred batch" {
  stock = rebuild([cook(0, 6), sale(10, 3), discard(60, 2)], 60)
  expect stock.total() == Flows { cooked: 6, sold: 3, discarded: 2 }
  expect stock.total().remaining() == 1
}

test "no records make an empty stock" { expect rebuild([], 60).total() == Flows {} }

test "a batch can be sold in the second that it's cooked" {
  expect inferred_batches([sale(5, 2), cook(5, 2)], 60) == []
}

test "a later batch doesn't cover an earlier sale" {
  expect inferred_batches([sale(4, 2), cook(5, 2)], 60) == [(4, 2)]
}

test "shortages within one holding time are one batch" {
  records = [cook(0, 1), sale(10, 2), sale(30, 1), discard(70, 2), sale(71, 1)]
  expect inferred_batches(records, 60) == [(10, 4), (71, 1)]
}

test "a logged batch ends an inferred one" {
  expect inferred_batches([sale(0, 1), cook(10, 1), sale(20, 2)], 60) == [(0, 1), (20, 1)]
}

test "a count's extra pieces are a batch of their own, which no later shortage joins" {
  expect inferred_batches([sale(0, 1), count(30, 2), sale(60, 3)], 120)
    == [(0, 1), (30, 2), (60, 1)]
  expect inferred_batches([sale(0, 1), count(0, 0), sale(1, 1)], 120) == [(0, 1), (1, 1)]
}

test "a shortage in a count's second comes before the count" {
  expect inferred_batches([sale(0, 1), count(30, 2), sale(30, 3)], 120) == [(0, 4), (30, 2)]
  expect inferred_batches([count(30, 2), sale(30, 3)], 120) == [(30, 5)]
}

test "what a count doesn't find is missing, and counts as discarded" {
  expect rebuild([cook(0, 6), count(10, 3), discard(10, 1), count(10, 3)], 60).total()
    == Flows { cooked: 6, discarded: 3, missing: 2 }
}

test "emptyings are left out while the case stays empty, but not after the product's own count" {
  day = daily.day
  records = [cook(50, 2), count(day + 50, 1), cook(9 * day, 3)]
  steps = rebuild(records, 60, Emptying { at: 50, end: 9 * day + each(50, day) }).steps
  expect steps.map(step => (Int(step.at), Int(step.change.missing)))
    == [(50, 2), (day + 50, 0), (2 * day + 50, 1), (9 * day, 0), (9 * day + 50, 3)]
  expect rebuild(records, 60, Emptying { at: 50, end: 9 * day + 49 }).total().remaining() == 3
}

test "the stock agrees with the records, and the fewest pieces are inferred or missing" (
  samples: List<Sample>,
  hold: SmallHold,
) {
  records = records_of(samples)
  stock = rebuild(records, hold)
  for time in -1..=16 {
    flows = stock.before(time + 1)
    expect flows.cooked == recorded(records, :cook, time)
    expect flows.sold == recorded(records, :sale, time)
    expect flows.discarded - flows.missing == recorded(records, :discard, time)
    expect flows.missing == needed(records, time).missing
    expect flows.remaining() >= 0
    if counted(records, time) is some(pieces) { expect flows.remaining() == pieces }
  }

  expect stock.total().inferred == needed(records, 16).cooked
}

test "no story gets by with fewer unlogged or missing pieces" (seed: u64, hold: SmallHold) {
  records = model.counted_log(seed)
  total = rebuild(records, hold).total()
  for story in model.stories_with_any_timing(records) {
    expect story.size == total.added()
    expect story.count(piece => piece.outcome == :missing) == total.missing
  }
}

test "the order of the records doesn't matter" (samples: List<Sample>, hold: SmallHold) {
  records = records_of(samples)
  expect rebuild(records.reversed(), hold) == rebuild(records, hold)
}
