import ./model
import ./samples { Sample, SmallHold, cook, discard, records_of, sale }
import ./stock { Record }

// Each window's start, end, overdue sales and suspect sales, under a holding time of 60.
fn windows(
  records: [Record],
  lookback: Seconds = unlimited_lookback,
) -> List<(Int, Int, Int, Int)> {
  find(stock.rebuild(records, 60), lookback)
    .map(window => (Int(window.from), Int(window.to), window.overdue(), window.suspect()))
}

test "a sale at the holding time is in time, and one just after it is overdue" {
  expect windows([cook(0, 2), sale(60, 1), sale(61, 1)]) == [(61, 61, 1, 0)]
}

test "nothing is overdue if the stale pieces can be the ones thrown out" {
  expect windows([cook(0, 2), cook(100, 2), sale(110, 2), discard(120, 2)]) == []
}

test "neither sale is blamed when either could have had the fresh piece" {
  expect windows([cook(0, 1), cook(100, 1), sale(110, 1), sale(120, 1)]) == [(110, 120, 1, 0)]
}

test "a window leaves out the batches that sold out in time before it" {
  records = [cook(0, 1), cook(100, 1), sale(110, 1), cook(200, 1), sale(210, 1), sale(220, 1)]
  expect windows(records) == [(210, 220, 1, 0)]
}

test "sales with nothing fresh to sell are one window, until a new batch" {
  records = [cook(0, 4), sale(70, 1), sale(80, 1), sale(90, 1), cook(100, 1), sale(110, 2)]
  expect windows(records) == [(70, 90, 3, 0), (110, 110, 1, 0)]
}

test "a batch that went stale between two overdue sales excuses neither" {
  records = [cook(0, 1), sale(100, 1), cook(200, 1), sale(300, 1)]
  expect windows(records) == [(100, 100, 1, 0), (300, 300, 1, 0)]
}

test "fresh pieces that were inferred are counted apart" {
  expect find(stock.rebuild([cook(0, 1), sale(100, 3)], 60), 0)
    == [Window { from: 100, to: 100, sold: 3, cooked: 0, inferred: 2, inferred_later: 0 }]
}

test "a batch that's inferred later makes a sale only suspect, within the lookback" {
  records = [cook(0, 2), sale(100, 2), discard(500, 1)]
  expect windows(records) == [(100, 100, 1, 1)]
  expect windows(records, 400) == [(100, 100, 1, 1)]
  expect windows(records, 399) == [(100, 100, 2, 0)]
}

test "separate windows account for every overdue sale in the best assignment" (
  samples: List<Sample>,
  hold: SmallHold,
) {
  rebuilt = stock.rebuild(records_of(samples), hold)
  best = assignment.assign(rebuilt, :fewest_overdue)
  late = best.removals.filter(removal => removal.fate == :sold and best.wait(removal) > hold)
  found = find(rebuilt, 0)
  expect found.sum(window => window.overdue()) == late.sum(removal => removal.pieces)
  for index, window in found {
    expect window.overdue() > 0 and (index == 0 or found[index - 1].to < window.from)
  }
}

test "a window asserts just what every story has, whenever its unlogged pieces were cooked" (
  seed: u64,
  hold: SmallHold,
) {
  records = model.tiny_log(seed)
  found = find(stock.rebuild(records, hold), unlimited_lookback)
  if found.is_empty() { return }
  stories = model.stories_with_any_timing(records)
  for window in found {
    expect window.overdue() == model.least(stories, story => {
      story.count(piece => piece.is_overdue(hold) and window.from <= piece.left_at <= window.to)
    })
  }
}
