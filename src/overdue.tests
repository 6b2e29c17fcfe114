import random
import ./daily { Routine }
import ./history { History }
import ./log { Log }
import ./model
import ./samples { Sample, SmallHold, SmallTime, cook, count, discard, records_of, sale }
import ./stock { Record }
import ./assignment

// Each window's start, end, overdue sales and suspect sales, under a holding time of 60.
fn windows(
  records: [Record],
  lookback: Seconds = unlimited_lookback,
) -> List<(Int, Int, Int, Int)> {
  find_windows(stock.rebuild(records, 60), lookback)
    .map(window => (Int(window.from), Int(window.to), window.overdue(), window.suspect()))
}

// The first of the logs that `generate` makes whose stock `is_doubtful`. Few are by chance.
fn search(
  seed: u64,
  hold: SmallHold,
  generate: fn(u64) -> List<Record>,
  is_doubtful: fn(Stock) -> Bool,
) -> List<Record> {
  var rng = random.new(seed)
  loop {
    records = generate(u64(rng.below(1 << 40)))
    if is_doubtful(stock.rebuild(records, hold)) { return records }
  }
}

// Two logs in which an inferred batch might excuse a sale, one without counts and one with them.
fn doubtful_logs(seed: u64, hold: SmallHold) -> List<List<Record>> {
  [
    search(seed, hold, model.tiny_log, rebuilt => {
      find_windows(rebuilt, unlimited_lookback).any(window => window.inferred_later > 0)
    }),
    search(seed, hold, model.counted_log, rebuilt => {
      rebuilt.total().inferred > 0 and find_windows(rebuilt, 0).sum(window => window.sold) > 1
    }),
  ]
}

fn logs(seed: u64, hold: SmallHold) -> List<List<Record>> {
  model.logs(seed) + doubtful_logs(seed, hold)
}

test "a sale at the holding time is in time, and one just after it is overdue" {
  expect windows([cook(0, 2), sale(60, 1), sale(61, 1)]) == [(61, 61, 1, 0)]
}

test "nothing is overdue if the stale pieces can be the ones thrown out" {
  expect windows([cook(0, 2), cook(100, 2), sale(110, 2), discard(120, 2)]) == []
}

test "neither sale is blamed when either could have had the fresh piece" {
  expect windows([cook(0, 1), cook(100, 1), sale(110, 1), sale(120, 1)]) == [(110, 120, 1, 0)]
}

test "a window leaves out the batches that sold out in time before it" {
  records = [cook(0, 1), cook(100, 1), sale(110, 1), cook(200, 1), sale(210, 1), sale(220, 1)]
  expect windows(records) == [(210, 220, 1, 0)]
}

test "sales with nothing fresh to sell are one window, until a new batch" {
  records = [cook(0, 4), sale(70, 1), sale(80, 1), sale(90, 1), cook(100, 1), sale(110, 2)]
  expect windows(records) == [(70, 90, 3, 0), (110, 110, 1, 0)]
}

test "a batch that went stale between two overdue sales excuses neither" {
  records = [cook(0, 1), sale(100, 1), cook(200, 1), sale(300, 1)]
  expect windows(records) == [(100, 100, 1, 0), (300, 300, 1, 0)]
}

test "windows are found among as many pieces as a log can have" {
  quarter = Int.max_value() / 4
  expect windows([cook(0, quarter), sale(100, quarter), count(200, quarter), sale(300, quarter)])
    == [(100, 100, 0, quarter), (300, 300, quarter, 0)]
  expect windows([sale(0, Int.max_value() - 2), cook(100, 1), sale(200, 1)]) == [(200, 200, 1, 0)]
}

test "fresh pieces that were inferred are counted apart" {
  expect find_windows(stock.rebuild([cook(0, 1), sale(100, 3)], 60), 0) == [
    Window {
      from: 100,
      to: 100,
      sold: 3,
      cooked: 0,
      inferred: 2,
      inferred_later: 0,
      overdue_by_last_count: 0,
    },
  ]
}

test "a batch that's inferred later makes a sale only suspect, within the lookback" {
  records = [cook(0, 2), sale(100, 2), discard(500, 1)]
  expect windows(records) == [(100, 100, 1, 1)]
  expect windows(records, 400) == [(100, 100, 1, 1)]
  expect windows(records, 399) == [(100, 100, 2, 0)]
}

test "a batch that's inferred after a count excuses no sale up to it" {
  records = [cook(0, 3), sale(100, 2), discard(500, 5)]
  expect windows(records + [count(99, 3)]) == [(100, 100, 0, 2)]
  expect windows(records + [count(each(100, 499), 1)]) == [(100, 100, 2, 0)]

  // That goes for a count inside the window too.
  expect windows(records + [count(each(100, 109), 1), sale(110, 1)]) == [(100, 110, 2, 1)]
}

test "a count's extra pieces may have been there for the sales before it" {
  expect windows([cook(0, 2), sale(100, 2), count(500, 1)]) == [(100, 100, 1, 1)]
}

test "shortages that join an earlier batch don't make a sale overdue" {
  // All six are shown at 0, but five may have been cooked at 50. Either way, they were gone by
  // then.
  joined = [sale(0, 1), sale(50, 5), cook(51, 1)]
  expect windows(joined + [sale(111, 1)]) == []
  expect windows(joined + [sale(112, 1)]) == [(112, 112, 1, 0)]
}

test "separate windows account for every overdue sale in the best assignment" (
  samples: List<Sample>,
  hold: SmallHold,
) {
  rebuilt = stock.rebuild(records_of(samples), hold)
  best = assignment.assign(rebuilt, :fewest_overdue)
  late = best.removals.filter(removal => removal.fate == :sold and best.wait(removal) > hold)
  found = find_windows(rebuilt, 0)
  expect found.sum(window => window.overdue()) == late.sum(removal => removal.pieces)
  for index, window in found {
    expect window.overdue() > 0 and (index == 0 or found[index - 1].to < window.from)
  }
}

test "a window asserts just what every story has, whenever its unlogged pieces were cooked" (
  seed: u64,
  hold: SmallHold,
) {
  records = each(logs(seed, hold))
  found = find_windows(stock.rebuild(records, hold), unlimited_lookback)
  if found.is_empty() { return }
  stories = model.stories_with_any_timing(records)
  for window in found {
    expect window.overdue() == model.least(stories, story => {
      story.count(piece => piece.is_overdue(hold) and window.from <= piece.left_at <= window.to)
    })
  }
}

test "a batch whose lookback reaches the end of a window counts in favor of all its sales" {
  // The sale at 100 was overdue in every story, since the batch wasn't cooked before 110.
  records = [cook(0, 2), sale(100, 1), sale(110, 1), sale(120, 2)]
  expect windows(records, 10) == [(100, 110, 0, 2)]
}

test "every story within the lookback has the sales that are asserted, by window and in all" (
  seed: u64,
  hold: SmallHold,
) {
  records = each(logs(seed, hold))
  rebuilt = stock.rebuild(records, hold)
  for lookback in 0..=model.last_time {
    found = find_windows(rebuilt, lookback)
    if found.is_empty() { continue }
    earliest = model.inferred_times(rebuilt).map(shown => shown - lookback)
    stories = model.stories_within(records, rebuilt, lookback)
    for window in found {
      least = model.least(stories, story => {
        story.count(piece => piece.is_overdue(hold) and window.from <= piece.left_at <= window.to)
      })

      // It's exact unless a batch's lookback ends inside the window, as in the test above.
      is_split = earliest.any(time => window.from < time <= window.to) and lookback > 0
      expect if is_split { window.overdue() <= least } else { window.overdue() == least }
    }

    expect found.sum(window => window.overdue())
      <= model.least(stories, story => story.count(piece => piece.is_overdue(hold)))
  }
}

test "a longer lookback only turns overdue sales into suspect ones" (
  samples: List<Sample>,
  hold: SmallHold,
  lookback: SmallTime,
) {
  rebuilt = stock.rebuild(records_of(samples), hold)
  shorter = find_windows(rebuilt, lookback)
  longer = find_windows(rebuilt, lookback + 1)
  expect shorter.size == longer.size
  for index, window in longer {
    other = shorter[index]
    expect window.overdue() <= other.overdue()
    expect window.overdue() + window.suspect() == other.overdue() + other.suspect()
  }
}

fn fewest_overdue(stories: [List<model.Piece>], hold: Int) -> Int {
  model.least(stories, story => story.count(piece => piece.is_overdue(hold)))
}

// The history of a log that ends when the model's stories do.
fn history_of(records: [Record], hold: Seconds, lookback: Seconds) -> History {
  var log = Log()
  for record in records + [cook(model.last_time, 0)] { log.add("wings", record, :wall_clock) }
  History(log, "wings", hold, lookback, Routine {})
}

fn total(records: [Record]) -> Int { fewest(stock.rebuild(records, 60), unlimited_lookback) }

test "the pieces that a count finds were cooked by then, and go stale" {
  expect total([count(0, 2), sale(60, 1), sale(61, 1)]) == 1

  // The unlogged piece can be sold at 100, but then it's the stale one that's counted.
  expect total([cook(0, 1), sale(100, 1), count(110, 1)]) == 0
  expect total([cook(0, 1), sale(100, 1), count(110, 1), sale(120, 1)]) == 1
}

test "a batch that's inferred after a count takes nothing off the total up to it" {
  expect total([cook(0, 2), sale(100, 2), count(each(100, 110), 0), discard(111, 2)]) == 2
  expect total([cook(0, 2), count(99, 2), sale(100, 2), discard(111, 2)]) == 0
}

test "the overdue total is the least of any story, and the rest as shown are suspect" (
  seed: u64,
  hold: SmallHold,
) {
  for records in logs(seed, hold) {
    history = history_of(records, hold, unlimited_lookback)
    as_shown = model.stories_as_shown(records, history.stock)
    expect history.overdue == fewest_overdue(model.stories_with_any_timing(records), hold)
    expect history.overdue + history.suspect == fewest_overdue(as_shown, hold)
  }
}

test "with a lookback, it's the least of any story within it" (seed: u64, hold: SmallHold) {
  records = each(doubtful_logs(seed, hold))
  for lookback in 0..=model.last_time {
    history = history_of(records, hold, lookback)
    stories = model.stories_within(records, history.stock, lookback)
    expect history.overdue == fewest_overdue(stories, hold)
  }
}

// Each second that's certain to have had overdue sales, and how many.
fn certain(
  records: [Record],
  hold: Seconds = 60,
  lookback: Seconds = unlimited_lookback,
) -> List<(Int, Int)> {
  certain_seconds(stock.rebuild(records, hold), lookback)
    .map(second => (Int(second.at), second.overdue))
}

test "a second is certain to have the sales that all its fresh pieces can't cover" {
  expect certain([cook(0, 4), sale(60, 1), sale(61, 1), sale(70, 2)]) == [(61, 1), (70, 2)]
  expect certain([cook(0, 2), cook(100, 2), sale(110, 3)]) == [(110, 1)]
}

test "a fresh piece counts for each second that could have had it" {
  either = [cook(0, 1), cook(100, 1), sale(110, 1), sale(120, 1)]
  expect (certain(either), total(either)) == ([], 1)

  both = [cook(0, 4), cook(100, 1), sale(110, 2), sale(120, 3)]
  expect (certain(both), total(both)) == ([(110, 1), (120, 2)], 4)
}

test "so does a piece that's inferred later, unless a count comes between" {
  records = [cook(0, 2), sale(100, 1), sale(200, 1), discard(500, 1)]
  expect (certain(records), total(records)) == ([], 1)
  expect certain(records + [count(150, 1)]) == [(100, 1)]
}

test "a second can be certain in a window that's only suspect" {
  records = [cook(0, 2), sale(100, 1), sale(110, 1), sale(120, 2)]
  expect certain(records, lookback: 10) == [(100, 1)]
}

fn certain_in(stories: [List<model.Piece>], hold: Int) -> List<(Int, Int)> {
  var found = List<(Int, Int)>()
  for at in 0..=model.last_time {
    pieces = model.least(stories, story => {
      story.count(piece => piece.is_overdue(hold) and piece.left_at == at)
    })

    if pieces > 0 { found.push((at, pieces)) }
  }

  found
}

test "a second has just the overdue sales that every story has in it" (seed: u64, hold: SmallHold) {
  for records in logs(seed, hold) {
    expect certain(records, hold) == certain_in(model.stories_with_any_timing(records), hold)
  }
}

test "with a lookback, it has those of every story within it" (seed: u64, hold: SmallHold) {
  records = each(doubtful_logs(seed, hold))
  for lookback in 0..=model.last_time {
    stories = model.stories_within(records, stock.rebuild(records, hold), lookback)
    expect certain(records, hold, lookback) == certain_in(stories, hold)
  }
}
