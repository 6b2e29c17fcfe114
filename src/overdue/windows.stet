// Finds the windows that the report shows. If more was sold in a window than was cooked recently
// enough for it, the excess was overdue, unless a batch that's inferred later explains it.
part of overdue

pub data Window {
  from: Time,
  to: Time,
  sold: Int,            // The pieces sold from `from` through `to`.
  cooked: Int,          // The pieces logged in time to be fresh for any of those sales.
  inferred: Int,        // The pieces inferred in time for them.
  inferred_later: Int,  // The pieces inferred after `to` that may really have been cooked by then.

  // The sales that were overdue by its last count of the case, whatever was inferred after that.
  overdue_by_last_count: Int,
}

// The overdue sales if each inferred batch was cooked at the time that the stock gives it.
pub fn Window.shortfall(self) -> Int { @sold - @cooked - @inferred }

// The overdue sales that no assignment avoids, whenever the inferred batches were cooked.
pub fn Window.overdue(self) -> Int {
  claim result == @asserted()

  max(@shortfall() - @inferred_later, max(@overdue_by_last_count, 0))
}

// The rest of the shortfall, which an inferred batch might explain.
pub fn Window.suspect(self) -> Int { @shortfall() - @overdue() }

pub fn find_windows(stock: Stock, lookback: Seconds) -> List<Window> {
  claim every window in result { matches_stock(window, stock, lookback) }
  claim are_separate(result)
  claim every story: List<Lot>, end: Time {
    if is_possible(story, stock, end) and is_within(story, stock, lookback) {
      bears_out(story, stock.hold, result)
    }
  }

  windows = short_spans(stock).times.map(((from, to)) => measure_window(stock, from, to, lookback))
  proof no_story_avoids(stock, lookback, windows)
  windows
}

fn measure_window(stock: Stock, from: Time, to: Time, lookback: Seconds) -> Window {
  require from <= to
  claim result.from == from and result.to == to
  claim matches_stock(result, stock, lookback)

  through = stock.before(to + 1)
  too_old = stock.before(from - stock.hold)
  Window {
    from,
    to,
    sold: through.sold - stock.before(from).sold,
    cooked: through.cooked - too_old.cooked,
    inferred: through.inferred - too_old.inferred,
    inferred_later: stock.before(reach(stock, to, lookback) + 1).inferred - through.inferred,
    overdue_by_last_count: overdue_by_last_count(stock, from, to, lookback),
  }
}

// What's inferred after a count excuses no sale up to it, so those sales are also judged alone.
// Returns 0 if the case isn't counted from `from` until before `to`.
fn overdue_by_last_count(stock: Stock, from: Time, to: Time, lookback: Seconds) -> Int {
  claim result == 0 or any last in from..=to { result == unexcused(stock, from, last, lookback) }

  if stock.next_count(from) is none { return 0 }
  var most = 0
  for step in stock.steps[stock.steps.partition_point(step => step.at < from)..] {
    if not (stock.next_count(step.at) is some(count) and count < to) { break }
    most = max(most, unexcused_sales(stock, from, step.at, lookback))
  }

  most
}

// Chooses the separate spans whose shortfalls add up to the most. By Hall's theorem, that sum is
// also the fewest overdue sales in any assignment. One pass is enough, since a span's shortfall is
// a term for its start plus a term for its end. Each term is the difference of two numbers of
// pieces, so the parentheses keep it within an Int.
fn short_spans(stock: Stock) -> Spans {
  claim every i in 1..result.times.size { result.times[i - 1].1 < result.times[i].0 }

  var spans = List<(Time, Time)>()
  var found = 0  // The shortfalls of `spans`.
  var start: Start? = none
  var previous_was_short = false
  var first_fresh = 0  // The first step within the holding time of this one.
  for index, step in stock.steps {
    invariant if spans.last() is some((from, to)) {
      index > 0
        and to <= stock.steps[index - 1].at
        and start is some(best)
        and (from == best.at or to < best.at)
    }

    if step.change.sold == 0 { continue }
    through = stock.totals[index + 1]
    while stock.steps[first_fresh].at < step.at - stock.hold { first_fresh += 1 }
    too_old = stock.totals[first_fresh].added()
    here = Start { at: step.at, score: too_old - (stock.totals[index].sold - found) }

    // A tie goes to the later start, for the narrowest span, except that a string of sales with
    // nothing fresh to sell stays together.
    continues = previous_was_short and too_old == through.added()
    best = match start {
      some(earlier) if earlier.score > here.score => earlier
      some(earlier) if earlier.score == here.score and continues => earlier
      else => here
    }

    start = best

    total = best.score + (through.sold - through.added())
    previous_was_short = total > found
    if previous_was_short {
      if spans.last() is some((from, _)) and from == best.at { spans.pop() }
      spans.push((best.at, step.at))
      found = total
    }
  }

  Spans { times: spans, shortfall: found }
}

data Spans { times: List<(Time, Time)>, shortfall: Int }

// A sale that a span could start at. `score` is the start's term, plus the shortfalls before it.
data Start { at: Time, score: Int }

// What's promised

// The story has at least the overdue sales that are asserted, in each window and in all.
pub spec fn bears_out(story: [Lot], hold: Int, windows: [Window]) -> Bool {
  windows.all(window => overdue_between(story, hold, window.from, window.to) >= window.asserted())
    and overdue_in(story, hold) >= windows.sum(window => window.asserted())
}

pub spec fn Window.asserted(self) -> Int {
  max(@sold - @cooked - @inferred - @inferred_later, max(@overdue_by_last_count, 0))
}

pub spec fn are_separate(windows: [Window]) -> Bool {
  every i in 1..windows.size { windows[i - 1].to < windows[i].from }
}

pub spec fn matches_stock(window: Window, stock: Stock, lookback: Int) -> Bool {
  earliest = window.from - stock.hold
  window.from <= window.to
    and window.sold == flow_between(stock.steps, :sold, window.from, window.to)
    and window.cooked == flow_between(stock.steps, :cooked, earliest, window.to)
    and window.inferred == flow_between(stock.steps, :inferred, earliest, window.to)
    and window.inferred_later == flow_between(
      stock.steps,
      :inferred,
      window.to + 1,
      horizon(stock.steps, window.to, lookback),
    )
    and (window.overdue_by_last_count == 0 or any last in window.from..=window.to {
      window.overdue_by_last_count == unexcused(stock, window.from, last, lookback)
    })
}
