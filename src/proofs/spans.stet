// Why every story has the overdue sales that a window or a second asserts.
part of overdue

proof fn no_story_avoids(stock: Stock, lookback: Seconds, windows: [Window]) {
  require every window in windows { matches_stock(window, stock, lookback) }
  require are_separate(windows)
  claim every story: List<Lot>, end: Time {
    if is_possible(story, stock, end) and is_within(story, stock, lookback) {
      bears_out(story, stock.hold, windows)
    }
  } by {
    prove every window in windows {
      overdue_between(story, stock.hold, window.from, window.to) >= window.asserted()
    } by {
      window_is_unavoidable(story, stock, end, lookback, window)
    }

    windows_add_up(story, stock.hold, windows)
  }
}

proof fn window_is_unavoidable(
  story: [Lot],
  stock: Stock,
  end: Int,
  lookback: Seconds,
  window: Window,
) {
  require is_possible(story, stock, end), is_within(story, stock, lookback)
  require matches_stock(window, stock, lookback)
  claim overdue_between(story, stock.hold, window.from, window.to) >= window.asserted()

  prove every last in window.from..=window.to {
    overdue_between(story, stock.hold, window.from, window.to)
      >= unexcused(stock, window.from, last, lookback)
  } by {
    span_is_unavoidable(story, stock, end, lookback, window.from, last)
  }
}

proof fn span_is_unavoidable(
  story: [Lot],
  stock: Stock,
  end: Int,
  lookback: Seconds,
  from: Time,
  to: Time,
) {
  require is_possible(story, stock, end), is_within(story, stock, lookback), from <= to
  claim overdue_between(story, stock.hold, from, to) >= unexcused(stock, from, to, lookback)

  spec after = to + 1
  old_batches_are_spent(story, stock, end, from)
  unlogged_is_in_reach(story, stock, end, lookback, to)

  // A piece that's sold in time was cooked by the span's end, and wasn't spent by its start.
  prove left_before(story, :sold, after)
      - left_before(story, :sold, from)
      - overdue_between(story, stock.hold, from, to)
    <= cooked_before(story, :logged, after)
      + cooked_before(story, :inferred, after)
      - spent_by(story, stock.hold, from)
}

proof fn unlogged_is_in_reach(story: [Lot], stock: Stock, end: Int, lookback: Seconds, at: Time) {
  require is_possible(story, stock, end), is_within(story, stock, lookback)

  spec last = horizon(stock.steps, at, lookback)
  claim cooked_before(story, :inferred, at + 1) <= flow_before(stock.steps, :inferred, last + 1)

  if last != at + lookback { count_fixes_unlogged(story, stock, end, last) }
}

proof fn windows_add_up(story: [Lot], hold: Int, windows: [Window]) {
  require are_separate(windows)
  require every window in windows {
    window.from <= window.to
      and overdue_between(story, hold, window.from, window.to) >= window.asserted()
  }

  claim if windows.last() is some(last) {
    windows.sum(window => window.asserted()) <= overdue_between(story, hold, earliest_time, last.to)
  }

  if windows.last() is some(last) { windows_add_up(story, hold, windows[..windows.size - 1]) }
}

proof fn no_story_avoids_seconds(stock: Stock, lookback: Seconds, seconds: [Second]) {
  require every second in seconds { has_unexcused_sales(second, stock, lookback) }
  require are_in_time_order(seconds)
  claim every story: List<Lot>, end: Time {
    if is_possible(story, stock, end) and is_within(story, stock, lookback) {
      bears_out_seconds(story, stock.hold, seconds)
    }
  } by {
    prove every second in seconds {
      overdue_between(story, stock.hold, second.at, second.at) >= second.overdue
    } by {
      span_is_unavoidable(story, stock, end, lookback, second.at, second.at)
    }

    seconds_add_up(story, stock.hold, seconds)
  }
}

proof fn seconds_add_up(story: [Lot], hold: Int, seconds: [Second]) {
  require are_in_time_order(seconds)
  require every second in seconds {
    overdue_between(story, hold, second.at, second.at) >= second.overdue
  }

  claim if seconds.last() is some(last) {
    seconds.sum(second => second.overdue) <= overdue_between(story, hold, earliest_time, last.at)
  }

  if seconds.last() is some(last) { seconds_add_up(story, hold, seconds[..seconds.size - 1]) }
}
