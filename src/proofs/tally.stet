// Why no story has fewer overdue sales than the tally in overdue/totals.stet.
part of overdue

// No story has done better than the tally by `time`.
spec fn is_unbeaten(tally: Tally, stock: Stock, lookback: Int, time: Int) -> Bool {
  tally.finds.all(find => 0 <= find.pieces <= tally.found()) and every story: List<Lot>, end: Time {
    if is_possible(story, stock, end) and is_within(story, stock, lookback) {
      is_no_better(story, stock.hold, time, tally)
    }
  }
}

spec fn Tally.found(self) -> Int { @finds.last()?.pieces else 0 }

// A story can only save an unlogged piece by an overdue sale, and a fresh one by either.
spec fn is_no_better(story: [Lot], hold: Int, time: Int, tally: Tally) -> Bool {
  opaque

  overdue = overdue_before(story, hold, time)
  used = tally.overdue + tally.undated
  overdue >= tally.overdue
    and overdue + spent_by(story, hold, time) >= used + tally.spent
    and always_loses(story, hold, time, time - hold, used)
    and tally.finds.all(find => find.at < time)
    and tally.finds.all(find => always_loses(story, hold, time, find.at + 1, used + find.pieces))
}

// The overdue sales before `time`, and the pieces that are gone by then or were cooked before
// `cutoff`, apart from the logged ones that were.
spec fn lost(story: [Lot], hold: Int, time: Int, cutoff: Int) -> Int {
  overdue_before(story, hold, time) + story.sum(lot => {
    is_lost = if lot.cooked_at < cutoff { lot.origin == :inferred } else { lot.left_at < time }
    if is_lost { lot.pieces } else { 0 }
  })
}

// That's at least `pieces`, for any cutoff from `first` on that hasn't passed.
spec fn always_loses(story: [Lot], hold: Int, time: Int, first: Int, pieces: Int) -> Bool {
  every cutoff: Int {
    if cutoff >= first and cutoff >= time - hold { lost(story, hold, time, cutoff) >= pieces }
  }
}

spec fn overdue_before(story: [Lot], hold: Int, time: Int) -> Int {
  story.sum(lot => if is_overdue(lot, hold) and lot.left_at < time { lot.pieces } else { 0 })
}

// What the tally does at a step, given the dated pieces that are `spent` before its sales.
spec fn is_next(
  tally: Tally,
  next: Tally,
  stock: Stock,
  lookback: Int,
  at: Time,
  spent: Int,
) -> Bool {
  steps = stock.steps
  stale = flow_before(steps, :cooked, at - stock.hold)
  dated = flow_before(steps, :cooked, at + 1) + tally.found()
  sold = flow_between(steps, :sold, at, at)
  removed = flow_before(steps, :sold, at + 1) + flow_before(steps, :discarded, at + 1)
  unlogged = flow_before(steps, :inferred, horizon(steps, at, lookback) + 1)
  fresh = min(sold, dated - spent)
  excused = min(sold - fresh, unlogged - tally.found() - tally.undated)
  (spent == tally.spent
      or spent == stale
      or tally.finds.any(find => find.at < at - stock.hold and spent == stale + find.pieces))
    and next.overdue == tally.overdue + sold - fresh - excused
    and next.undated == max(tally.undated + excused, removed - dated)
    and next.spent == max(spent + fresh, removed - next.undated)
    and (next.finds == tally.finds
      or next.finds.size == tally.finds.size + 1
        and next.finds[..tally.finds.size] == tally.finds
        and next.finds[tally.finds.size].at == at
        and is_counted_at(steps, at)
        and next.found() == flow_before(steps, :inferred, at + 1) - next.undated
        and next.found() >= tally.found())
}

proof fn stays_unbeaten(
  tally: Tally,
  next: Tally,
  stock: Stock,
  lookback: Seconds,
  index: Int,
  spent: Int,
) {
  require 0 <= index < stock.steps.size

  spec at = stock.steps[index].at

  require is_unbeaten(tally, stock, lookback, at), is_next(tally, next, stock, lookback, at, spent)

  claim is_unbeaten(next, stock, lookback, stock.time_of(index + 1))

  prove every story: List<Lot>, end: Time {
    if is_possible(story, stock, end) and is_within(story, stock, lookback) {
      is_no_better(story, stock.hold, stock.time_of(index + 1), next)
    }
  } by {
    gets_no_better(story, stock, end, lookback, at, tally, next, spent)
    waiting_is_no_better(story, stock.hold, at + 1, stock.time_of(index + 1), next)
  }
}

proof fn waiting_is_no_better(story: [Lot], hold: Seconds, time: Int, later: Int, tally: Tally) {
  require time <= later, is_no_better(story, hold, time, tally)
  claim is_no_better(story, hold, later, tally)

  prove every cutoff: Int {
    lost(story, hold, time, cutoff) <= lost(story, hold, later, cutoff)
  }
}

proof fn gets_no_better(
  story: [Lot],
  stock: Stock,
  end: Time,
  lookback: Seconds,
  at: Time,
  tally: Tally,
  next: Tally,
  spent: Int,
) {
  require is_possible(story, stock, end), is_within(story, stock, lookback)
  require is_no_better(story, stock.hold, at, tally),
    is_next(tally, next, stock, lookback, at, spent)
  require tally.finds.all(find => 0 <= find.pieces <= tally.found())
  claim is_no_better(story, stock.hold, at + 1, next)

  spec hold = stock.hold
  spec used = tally.overdue + tally.undated
  spec now_used = next.overdue + next.undated
  one_second(story, stock, end, at)
  unlogged_is_in_reach(story, stock, end, lookback, at)
  prove lost(story, hold, at, at + 1)
    == overdue_before(story, hold, at) + cooked_before(story, :inferred, at + 1)

  // The tally only takes an undated piece once every dated one is spent.
  prove now_used <= used or now_used + tally.found() <= least_lost(story, hold, at)
  prove every cutoff: Int {
    if cutoff >= at - hold {
      lost(story, hold, at + 1, cutoff)
        >= max(lost(story, hold, at, cutoff), least_lost(story, hold, at))
    }
  } by {
    loses_more(story, hold, at, cutoff)
  }

  if next.finds != tally.finds {
    count_fixes_unlogged(story, stock, end, at)
    prove every cutoff: Int {
      if cutoff > at {
        lost(story, hold, at + 1, cutoff)
          >= overdue_before(story, hold, at + 1) + cooked_before(story, :inferred, at + 1)
      }
    }
  }
}

// The pieces that were too old for the second `at`, or are gone after it.
spec fn spent_in(story: [Lot], hold: Int, at: Int) -> Int {
  story.sum(lot => if lot.cooked_at < at - hold or lot.left_at <= at { lot.pieces } else { 0 })
}

spec fn least_lost(story: [Lot], hold: Int, at: Int) -> Int {
  overdue_before(story, hold, at + 1)
    + spent_in(story, hold, at)
    - cooked_before(story, :logged, at + 1)
}

proof fn loses_more(story: [Lot], hold: Seconds, at: Time, cutoff: Int) {
  require cutoff >= at - hold, every lot in story { lot.cooked_at <= lot.left_at }
  claim lost(story, hold, at + 1, cutoff) >= lost(story, hold, at, cutoff)
  claim lost(story, hold, at + 1, cutoff) >= least_lost(story, hold, at)
}

// What any story does in the second `at`, in the terms that the tally counts.
proof fn one_second(story: [Lot], stock: Stock, end: Time, at: Time) {
  require is_possible(story, stock, end)

  spec hold = stock.hold
  spec next = at + 1
  spec spent = spent_in(story, hold, at)
  claim lost(story, hold, at, at - hold) + flow_before(stock.steps, :cooked, at - hold)
    == overdue_before(story, hold, at) + spent_by(story, hold, at)
  claim cooked_before(story, :logged, next) == flow_before(stock.steps, :cooked, next)
  claim spent <= cooked_before(story, :logged, next) + cooked_before(story, :inferred, next)
  claim spent <= spent_by(story, hold, next)
  claim flow_before(stock.steps, :sold, next) + flow_before(stock.steps, :discarded, next) <= spent
  claim overdue_before(story, hold, at) <= overdue_before(story, hold, next)

  // Each sale is overdue, or spends a fresh piece.
  claim flow_between(stock.steps, :sold, at, at)
    <= overdue_before(story, hold, next)
      - overdue_before(story, hold, at)
      + spent
      - spent_by(story, hold, at)

  prove has_records(story, stock, at - hold)
    and has_records(story, stock, at)
    and has_records(story, stock, next)
}
