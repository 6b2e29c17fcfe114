// Finds the sales that can't all have been within the holding time.
//
// It's often impossible to say which sale was overdue, so this reports windows of time. If more
// was sold in a window than was cooked recently enough for it, the excess was overdue.
part proofs/overdue

import ./stock {
  Flow, Seconds, Step, Stock, Time, change_at, flow_before, is_counted_at, total_near,
}
import ./story {
  Lot, cooked_before, count_fixes_unlogged, has_records, is_possible, is_within, left_before,
  old_batches_are_spent, spent_by, unlogged,
}

// A lookback is how much earlier an inferred batch may really have been cooked. This one is longer
// than any log.
pub const unlimited_lookback: Seconds = 1 << 44

// A batch that's inferred later than this wasn't cooked by `at`, as it's beyond the lookback, or
// came after a count.
fn reach(stock: Stock, at: Time, lookback: Seconds) -> Int {
  claim result == horizon(stock.steps, at, lookback)

  if stock.next_count(at) is some(count) { min(count, at + lookback) } else { at + lookback }
}

pub data Window {
  from: Time,
  to: Time,
  sold: Int,            // The pieces sold from `from` through `to`.
  cooked: Int,          // The pieces logged in time to be fresh for any of those sales.
  inferred: Int,        // The pieces inferred in time for them.
  inferred_later: Int,  // The pieces inferred after `to` that may really have been cooked by then.
  by_count: Int = 0,    // The sales that were overdue by its last count, whatever came after that.
}

// The overdue sales if each inferred batch was cooked at the time that the stock gives it.
pub fn Window.shortfall(self) -> Int { @sold - @cooked - @inferred }

// The overdue sales that no assignment avoids, whenever the inferred batches were cooked.
pub fn Window.overdue(self) -> Int {
  claim result == @asserted()

  max(@shortfall() - @inferred_later, max(@by_count, 0))
}

// The rest of the shortfall, which an inferred batch might explain.
pub fn Window.suspect(self) -> Int { @shortfall() - @overdue() }

pub fn find(stock: Stock, lookback: Seconds) -> List<Window> {
  claim every window in result { is_counted(window, stock, lookback) }
  claim are_separate(result)
  claim every story: List<Lot>, end: Time {
    if is_possible(story, stock, end) and is_within(story, stock, lookback) {
      bears_out(story, stock.hold, result)
    }
  }

  windows = short_spans(stock).times.map(((from, to)) => count_window(stock, from, to, lookback))
  proof no_story_avoids(stock, lookback, windows)
  windows
}

// The seconds that had overdue sales under every assignment, each as a window of its own. These can
// add up to less than `fewest`, since a fresh piece counts in favor of every second that it could
// have been sold in.
pub fn certain_seconds(stock: Stock, lookback: Seconds) -> List<Window> {
  claim every second in result { is_certain(second, stock, lookback) }
  claim every i in 0..result.size {
    every j in 0..i { result[j].from < result[i].from }
  }

  claim every story: List<Lot>, end: Time {
    if is_possible(story, stock, end) and is_within(story, stock, lookback) {
      bears_out(story, stock.hold, result)
    }
  }

  var seconds = List<Window>()
  for index, step in stock.steps {
    invariant every second in seconds { index > 0 and second.from <= stock.steps[index - 1].at }

    if step.change.sold == 0 { continue }
    second = count_span(stock, step.at, step.at, lookback)
    if second.overdue() > 0 { seconds.push(second) }
  }

  proof no_story_avoids(stock, lookback, seconds)
  seconds
}

fn count_window(stock: Stock, from: Time, to: Time, lookback: Seconds) -> Window {
  require from <= to
  claim result.from == from and result.to == to
  claim is_counted(result, stock, lookback)

  var window = count_span(stock, from, to, lookback)

  // What's inferred after a count excuses no sale up to it, so those sales are also counted alone.
  if stock.next_count(from) is none { return window }
  for step in stock.steps[stock.steps.partition_point(step => step.at < from)..] {
    if not (stock.next_count(step.at) is some(count) and count < to) { break }
    window.by_count = max(window.by_count, count_span(stock, from, step.at, lookback).overdue())
  }

  window
}

fn count_span(stock: Stock, from: Time, to: Time, lookback: Seconds) -> Window {
  require from <= to
  claim result.from == from and result.to == to
  claim is_counted(result, stock, lookback)
  claim result.asserted() == max(unexcused(stock, from, to, lookback), 0)

  through = stock.before(to + 1)
  too_old = stock.before(from - stock.hold)
  Window {
    from,
    to,
    sold: through.sold - stock.before(from).sold,
    cooked: through.cooked - too_old.cooked,
    inferred: through.inferred - too_old.inferred,
    inferred_later: stock.before(reach(stock, to, lookback) + 1).inferred - through.inferred,
  }
}

// Chooses the separate spans whose shortfalls add up to the most. By Hall's theorem, that sum is
// also the fewest overdue sales in any assignment. One pass is enough, since a span's shortfall is
// a term for its start plus a term for its end.
fn short_spans(stock: Stock) -> Spans {
  claim every i in 1..result.times.size { result.times[i - 1].1 < result.times[i].0 }

  var spans = List<(Time, Time)>()
  var found = 0  // The shortfalls of `spans`.
  var start: Start? = none
  var previous_was_short = false
  var first_fresh = 0  // The first step within the holding time of this one.
  for index, step in stock.steps {
    invariant if spans.last() is some((from, to)) {
      index > 0
        and to <= stock.steps[index - 1].at
        and start is some(best)
        and (from == best.at or to < best.at)
    }

    if step.change.sold == 0 { continue }
    through = stock.totals[index + 1]
    while stock.steps[first_fresh].at < step.at - stock.hold { first_fresh += 1 }
    too_old = stock.totals[first_fresh].added()
    here = Start { at: step.at, score: i128(found) + too_old - stock.totals[index].sold }

    // A tie goes to the later start, for the narrowest span, except that a string of sales with
    // nothing fresh to sell stays together.
    continues = previous_was_short and too_old == through.added()
    best = match start {
      some(earlier) if earlier.score > here.score => earlier
      some(earlier) if earlier.score == here.score and continues => earlier
      else => here
    }

    start = best

    total = best.score + through.sold - through.added()
    previous_was_short = total > found
    if previous_was_short {
      if spans.last() is some((from, _)) and from == best.at { spans.pop() }
      spans.push((best.at, step.at))
      found = Int(total)
    }
  }

  Spans { times: spans, shortfall: found }
}

data Spans { times: List<(Time, Time)>, shortfall: Int }

// A sale that a span could start at. `score` is the start's term, plus the shortfalls before it.
data Start { at: Time, score: i128 }

pub data Totals {
  overdue: Int,  // The fewest overdue sales of any story within the lookback.
  suspect: Int,  // The further ones if each inferred batch was cooked when it's shown.
}

pub fn totals(stock: Stock, lookback: Seconds) -> Totals {
  claim every story: List<Lot>, end: Time {
    if is_possible(story, stock, end) and is_within(story, stock, lookback) {
      overdue_in(story, stock.hold) >= result.overdue
    }
  }

  overdue = fewest(stock, lookback)
  Totals { overdue, suspect: short_spans(stock).shortfall - overdue }
}

// The fewest overdue sales of any story within the lookback. That can be more than the windows
// assert, since they each count the same later inferred pieces, and a piece excuses only one sale.
//
// Each sale gets the best piece that there is. That's the oldest fresh one that's dated, or else an
// unlogged one, which may have been cooked just then. A piece is dated if it was logged, or if a
// count found it, since at best it was cooked just before that count.
fn fewest(stock: Stock, lookback: Seconds) -> Int {
  claim every story: List<Lot>, end: Time {
    if is_possible(story, stock, end) and is_within(story, stock, lookback) {
      overdue_in(story, stock.hold) >= result
    }
  }

  var tally = Tally {}
  for index in 0..stock.steps.size {
    invariant is_unbeaten(tally, stock, lookback, stock.time_of(index))

    tally.add(stock, index, lookback)
  }

  tally.overdue
}

data Tally {
  overdue: Int = 0,
  undated: Int = 0,        // The unlogged pieces that left the case before any count found them.
  spent: Int = 0,          // The dated pieces that have left it, or are too old to sell.
  finds: List<Find> = [],  // In time order.
}

// The unlogged pieces that all the counts through `at` have found.
data Find { at: Time, pieces: Int }

fn Tally.found_before(self, time: Int) -> Int {
  claim result == 0 or @finds.any(find => find.at < time and find.pieces == result)

  @finds.get(@finds.partition_point(find => find.at < time) - 1)?.pieces else 0
}

fn Tally.add(edit self, stock: Stock, index: Size, lookback: Seconds) {
  proved require index < stock.steps.size
    and is_unbeaten(self, stock, lookback, stock.steps[index].at)
  claim is_unbeaten(self, stock, lookback, stock.time_of(index + 1))

  spec before = self
  step = stock.steps[index]
  at = step.at
  sold = step.change.sold
  through = stock.totals[index + 1]
  found = @finds.last()?.pieces else 0
  dated = through.cooked + found
  spent = max(@spent, stock.before(at - stock.hold).cooked + @found_before(at - stock.hold))
  fresh = min(sold, dated - spent)
  unlogged = stock.before(reach(stock, at, lookback) + 1).inferred
  excused = min(sold - fresh, unlogged - found - @undated)
  @overdue += sold - fresh - excused

  // A discard gets the worst piece: a stale one, or else a fresh dated one, or else an undated one.
  @undated = max(@undated + excused, through.removed() - dated)
  @spent = max(spent + fresh, through.removed() - @undated)
  if step.count is not none {
    @finds.push(Find { at, pieces: through.inferred - @undated })
  }

  proof total_near(stock, index + 1, at + 1)
  proof change_at(stock.steps, index, :sold)
  proof stays_unbeaten(before, self, stock, lookback, index, spent)
}

// What's promised

pub spec fn overdue_in(story: [Lot], hold: Int) -> Int {
  story.sum(lot => if is_overdue(lot, hold) { lot.pieces } else { 0 })
}

pub spec fn overdue_between(story: [Lot], hold: Int, from: Int, to: Int) -> Int {
  story.sum(lot => if is_overdue(lot, hold) and from <= lot.left_at <= to { lot.pieces } else { 0 })
}

pub spec fn is_overdue(lot: Lot, hold: Int) -> Bool { lot.ending == :sold and lot.wait() > hold }

// The story has at least the overdue sales that are asserted, in each window and in all.
pub spec fn bears_out(story: [Lot], hold: Int, windows: [Window]) -> Bool {
  windows.all(window => overdue_between(story, hold, window.from, window.to) >= window.asserted())
    and overdue_in(story, hold) >= windows.sum(window => window.asserted())
}

pub spec fn Window.asserted(self) -> Int {
  max(@sold - @cooked - @inferred - @inferred_later, max(@by_count, 0))
}

pub spec fn is_certain(second: Window, stock: Stock, lookback: Int) -> Bool {
  second.from == second.to
    and is_counted(second, stock, lookback)
    and 0 < second.asserted() <= second.sold
}

pub spec fn are_separate(windows: [Window]) -> Bool {
  every i in 1..windows.size { windows[i - 1].to < windows[i].from }
}

pub spec fn flow_between(steps: [Step], flow: Flow, from: Int, to: Int) -> Int {
  flow_before(steps, flow, to + 1) - flow_before(steps, flow, from)
}

pub spec fn is_counted(window: Window, stock: Stock, lookback: Int) -> Bool {
  earliest = window.from - stock.hold
  window.from <= window.to
    and window.sold == flow_between(stock.steps, :sold, window.from, window.to)
    and window.cooked == flow_between(stock.steps, :cooked, earliest, window.to)
    and window.inferred == flow_between(stock.steps, :inferred, earliest, window.to)
    and window.inferred_later == flow_between(
      stock.steps,
      :inferred,
      window.to + 1,
      horizon(stock.steps, window.to, lookback),
    )
    and (window.by_count == 0 or any last in window.from..=window.to {
      window.by_count == unexcused(stock, window.from, last, lookback)
    })
}

// The end of the lookback from `at`, or the next count if that's sooner.
pub spec fn horizon(steps: [Step], at: Int, lookback: Int) -> Int {
  claim result == at + lookback or at <= result <= at + lookback and is_counted_at(steps, result)
  claim every step in steps { step.count is none or not at <= step.at < result }

  last = steps.last() else return at + lookback
  earlier = horizon(steps[..steps.size - 1], at, lookback)
  if last.count is not none and at <= last.at { min(earlier, last.at) } else { earlier }
}

// The sales from `from` through `to`, less all the pieces that could have been fresh for them.
pub spec fn unexcused(stock: Stock, from: Int, to: Int, lookback: Int) -> Int {
  flow_between(stock.steps, :sold, from, to)
    - flow_between(stock.steps, :cooked, from - stock.hold, to)
    - flow_between(stock.steps, :inferred, from - stock.hold, horizon(stock.steps, to, lookback))
}

// The default lookback allows every story that has no more unlogged pieces than it needs.
pub proof fn default_allows_any_timing(story: [Lot], stock: Stock) {
  require unlogged(story) <= stock.steps.sum(step => step.change.inferred)
  claim is_within(story, stock, unlimited_lookback)
}
