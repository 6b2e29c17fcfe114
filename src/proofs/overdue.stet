part of overdue

proof fn no_story_avoids(stock: Stock, lookback: Seconds, windows: [Window]) {
  require every window in windows { is_counted(window, stock, lookback) }
  require are_separate(windows)
  claim every story: List<Lot>, end: Time {
    if is_possible(story, stock, end) and is_within(story, stock, lookback) {
      bears_out(story, stock.hold, windows)
    }
  } by {
    prove every window in windows {
      overdue_between(story, stock.hold, window.from, window.to) >= window.asserted()
    } by {
      window_is_unavoidable(story, stock, end, lookback, window)
    }

    windows_add_up(story, stock.hold, windows)
  }
}

proof fn window_is_unavoidable(
  story: [Lot],
  stock: Stock,
  end: Int,
  lookback: Seconds,
  window: Window,
) {
  require is_possible(story, stock, end), is_within(story, stock, lookback)
  require is_counted(window, stock, lookback)
  claim overdue_between(story, stock.hold, window.from, window.to) >= window.asserted()

  spec after = window.to + 1
  old_batches_are_spent(story, stock, end, window.from)

  // A piece that's sold in time was cooked by the window's end, and wasn't spent by its start.
  prove left_before(story, :sold, after)
      - left_before(story, :sold, window.from)
      - overdue_between(story, stock.hold, window.from, window.to)
    <= cooked_before(story, :logged, after)
      + cooked_before(story, :inferred, after)
      - spent_by(story, stock.hold, window.from)
}

proof fn windows_add_up(story: [Lot], hold: Int, windows: [Window]) {
  require are_separate(windows)
  require every window in windows {
    window.from <= window.to
      and overdue_between(story, hold, window.from, window.to) >= window.asserted()
  }

  claim if windows.last() is some(last) {
    windows.sum(window => window.asserted()) <= overdue_between(story, hold, -(1 << 40), last.to)
  }

  if windows.last() is some(last) { windows_add_up(story, hold, windows[..windows.size - 1]) }
}
