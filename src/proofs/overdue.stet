part of overdue

proof fn no_story_avoids(stock: Stock, lookback: Seconds, windows: [Window]) {
  require every window in windows { is_counted(window, stock, lookback) }
  require are_separate(windows)
  claim every story: List<Lot>, end: Time {
    if is_possible(story, stock, end) and is_within(story, stock, lookback) {
      bears_out(story, stock.hold, windows)
    }
  } by {
    prove every window in windows {
      overdue_between(story, stock.hold, window.from, window.to) >= window.asserted()
    } by {
      window_is_unavoidable(story, stock, end, lookback, window)
    }

    windows_add_up(story, stock.hold, windows)
  }
}

proof fn window_is_unavoidable(
  story: [Lot],
  stock: Stock,
  end: Int,
  lookback: Seconds,
  window: Window,
) {
  require is_possible(story, stock, end), is_within(story, stock, lookback)
  require is_counted(window, stock, lookback)
  claim overdue_between(story, stock.hold, window.from, window.to) >= window.asserted()

  spec after = window.to + 1
  old_batches_are_spent(story, stock, end, window.from)

  // A piece that's sold in time was cooked by the window's end, and wasn't spent by its start.
  prove left_before(story, :sold, after)
      - left_before(story, :sold, window.from)
      - overdue_between(story, stock.hold, window.from, window.to)
    <= cooked_before(story, :logged, after)
      + cooked_before(story, :inferred, after)
      - spent_by(story, stock.hold, window.from)
}

proof fn windows_add_up(story: [Lot], hold: Int, windows: [Window]) {
  require are_separate(windows)
  require every window in windows {
    window.from <= window.to
      and overdue_between(story, hold, window.from, window.to) >= window.asserted()
  }

  claim if windows.last() is some(last) {
    windows.sum(window => window.asserted()) <= overdue_between(story, hold, -(1 << 40), last.to)
  }

  if windows.last() is some(last) { windows_add_up(story, hold, windows[..windows.size - 1]) }
}

// No story has done better than the tally by `time`.
spec fn is_unbeaten(tally: Tally, stock: Stock, lookback: Int, time: Int) -> Bool {
  every story: List<Lot>, end: Time {
    if is_possible(story, stock, end) and is_within(story, stock, lookback) {
      is_no_better(story, stock.hold, time, tally)
    }
  }
}

// A story can only save an unlogged piece by an overdue sale, and a fresh one by either.
spec fn is_no_better(story: [Lot], hold: Int, time: Int, tally: Tally) -> Bool {
  overdue = overdue_before(story, hold, time)
  unlogged = unlogged_gone(story, time)
  spent = logged_spent(story, hold, time)
  overdue >= tally.overdue
    and overdue + unlogged >= tally.overdue + tally.undated
    and overdue + unlogged + spent >= tally.overdue + tally.undated + tally.spent
}

spec fn overdue_before(story: [Lot], hold: Int, time: Int) -> Int {
  story.sum(lot => if is_overdue(lot, hold) and lot.left_at < time { lot.pieces } else { 0 })
}

spec fn unlogged_gone(story: [Lot], time: Int) -> Int {
  story.sum(lot => if lot.origin == :inferred and lot.left_at < time { lot.pieces } else { 0 })
}

spec fn logged_spent(story: [Lot], hold: Int, time: Int) -> Int {
  story.sum(lot => {
    is_spent = lot.cooked_at < time - hold or lot.left_at < time
    if lot.origin == :logged and is_spent { lot.pieces } else { 0 }
  })
}

// What any story does in the second `at`, in the terms that the tally counts.
proof fn one_second(story: [Lot], stock: Stock, end: Time, at: Time) {
  require is_possible(story, stock, end)

  spec hold = stock.hold
  spec next = at + 1
  claim flow_before(stock.steps, :cooked, at - hold) <= logged_spent(story, hold, at)
  claim logged_spent(story, hold, next) <= flow_before(stock.steps, :cooked, next)
  claim unlogged_gone(story, next) <= cooked_before(story, :inferred, next)
  claim flow_before(stock.steps, :sold, next) + flow_before(stock.steps, :discarded, next)
    <= unlogged_gone(story, next) + logged_spent(story, hold, next)
  claim overdue_before(story, hold, at) <= overdue_before(story, hold, next)
  claim unlogged_gone(story, at) <= unlogged_gone(story, next)

  // Each sale is overdue, or takes an unlogged piece, or spends a fresh logged one.
  claim flow_between(stock.steps, :sold, at, at)
    <= overdue_before(story, hold, next)
      - overdue_before(story, hold, at)
      + unlogged_gone(story, next)
      - unlogged_gone(story, at)
      + logged_spent(story, hold, next)
      - logged_spent(story, hold, at)
}
