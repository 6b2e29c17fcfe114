// Finds the sales that can't all have been within the holding time. It's often impossible to say
// which sale was overdue, so this answers three questions, each in a part of its own:
//
// - overdue/windows.stet: in which spans of time was more sold than there were fresh pieces for?
// - overdue/seconds.stet: which single seconds are certain to have had an overdue sale?
// - overdue/totals.stet: how few overdue sales can there have been in all?
//
// The figures can differ, because each window and each second is given the benefit of every piece
// that could have been fresh for it, while the total lets a piece be sold only once.
//
// - If two sales in different seconds had one fresh piece between them, the window around both has
//   an overdue sale, but neither second is certain to.
// - If two windows could each be excused by the same piece, which is inferred later, then neither
//   asserts an overdue sale, but the total has one.
//
// So neither the windows nor the seconds add up to more than the total, and both may add up to
// less.
part overdue/windows, overdue/seconds, overdue/totals, proofs/spans, proofs/tally

import ./stock {
  Flow, Seconds, Step, Stock, Time, change_at, earliest_time, flow_before, is_counted_at,
  total_near,
}
import ./story {
  Lot, cooked_before, count_fixes_unlogged, has_records, is_possible, is_within, left_before,
  old_batches_are_spent, spent_by, unlogged,
}

// A lookback is how much earlier an inferred batch may really have been cooked. This one is longer
// than any log.
pub const unlimited_lookback: Seconds = 1 << 44

// A batch that's inferred later than this wasn't cooked by `at`, as it's beyond the lookback, or
// came after a count.
fn reach(stock: Stock, at: Time, lookback: Seconds) -> Int {
  claim result == horizon(stock.steps, at, lookback)

  if stock.next_count(at) is some(count) { min(count, at + lookback) } else { at + lookback }
}

// The sales from `from` through `to`, less all the pieces that could have been fresh for them. If
// that's above 0, every story has that many overdue sales in the span.
fn unexcused_sales(stock: Stock, from: Time, to: Time, lookback: Seconds) -> Int {
  require from <= to
  claim result == unexcused(stock, from, to, lookback)

  through = stock.before(to + 1)
  too_old = stock.before(from - stock.hold)
  sold = through.sold - stock.before(from).sold
  cooked = through.cooked - too_old.cooked
  inferred = stock.before(reach(stock, to, lookback) + 1).inferred - too_old.inferred
  sold - cooked - inferred
}

// What's promised

pub spec fn overdue_in(story: [Lot], hold: Int) -> Int {
  story.sum(lot => if is_overdue(lot, hold) { lot.pieces } else { 0 })
}

pub spec fn overdue_between(story: [Lot], hold: Int, from: Int, to: Int) -> Int {
  story.sum(lot => if is_overdue(lot, hold) and from <= lot.left_at <= to { lot.pieces } else { 0 })
}

pub spec fn is_overdue(lot: Lot, hold: Int) -> Bool { lot.outcome == :sold and lot.wait() > hold }

pub spec fn flow_between(steps: [Step], flow: Flow, from: Int, to: Int) -> Int {
  flow_before(steps, flow, to + 1) - flow_before(steps, flow, from)
}

// The end of the lookback from `at`, or the next count if that's sooner.
pub spec fn horizon(steps: [Step], at: Int, lookback: Int) -> Int {
  claim result == at + lookback or at <= result <= at + lookback and is_counted_at(steps, result)
  claim every step in steps { step.count is none or not at <= step.at < result }

  last = steps.last() else return at + lookback
  earlier = horizon(steps[..steps.size - 1], at, lookback)
  if last.count is not none and at <= last.at { min(earlier, last.at) } else { earlier }
}

pub spec fn unexcused(stock: Stock, from: Int, to: Int, lookback: Int) -> Int {
  flow_between(stock.steps, :sold, from, to)
    - flow_between(stock.steps, :cooked, from - stock.hold, to)
    - flow_between(stock.steps, :inferred, from - stock.hold, horizon(stock.steps, to, lookback))
}

// The default lookback allows every story that has no more unlogged pieces than it needs.
pub proof fn default_allows_any_timing(story: [Lot], stock: Stock) {
  require unlogged(story) <= stock.steps.sum(step => step.change.inferred)
  claim is_within(story, stock, unlimited_lookback)
}
