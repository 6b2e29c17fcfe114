// Finds the sales that can't all have been within the holding time.
//
// It's often impossible to say which sale was overdue, so this reports windows of time. If more
// was sold in a window than was cooked recently enough for it, the excess was overdue.
import ./assignment { Origin }
import ./stock { Flow, Seconds, Step, Stock, Time, flow_before }

// A lookback is how much earlier an inferred batch may really have been cooked. This one is longer
// than any log.
pub const unlimited_lookback: Seconds = 1 << 44

pub data Window {
  from: Time,
  to: Time,
  sold: Int,            // The pieces sold from `from` through `to`.
  cooked: Int,          // The pieces logged in time to be fresh for any of those sales.
  inferred: Int,        // The pieces inferred in time for them.
  inferred_later: Int,  // The pieces inferred after `to` that may really have been cooked by then.
}

// The overdue sales if each inferred batch was cooked at the time that the stock gives it.
pub fn Window.shortfall(self) -> Int { @sold - @cooked - @inferred }

// The overdue sales that no assignment avoids, whenever the inferred batches were cooked.
pub fn Window.overdue(self) -> Int { max(@shortfall() - @inferred_later, 0) }

// The rest of the shortfall, which an inferred batch might explain.
pub fn Window.suspect(self) -> Int { @shortfall() - @overdue() }

pub fn find(stock: Stock, lookback: Seconds) -> List<Window> {
  // `no_story_avoids`, below, turns this into the promise to the user.
  claim every window in result { is_counted(window, stock, lookback) }

  short_spans(stock).map(((from, to)) => count_window(stock, from, to, lookback))
}

fn count_window(stock: Stock, from: Time, to: Time, lookback: Seconds) -> Window {
  require from <= to
  claim is_counted(result, stock, lookback)

  through = stock.before(to + 1)
  too_old = stock.before(from - stock.hold)
  Window {
    from,
    to,
    sold: through.sold - stock.before(from).sold,
    cooked: through.cooked - too_old.cooked,
    inferred: through.inferred - too_old.inferred,
    inferred_later: stock.before(to + 1 + lookback).inferred - through.inferred,
  }
}

// Chooses the separate spans whose shortfalls add up to the most. By Hall's theorem, that sum is
// also the fewest overdue sales in any assignment. One pass is enough, since a span's shortfall is
// a term for its start plus a term for its end.
fn short_spans(stock: Stock) -> List<(Time, Time)> {
  var spans = List<(Time, Time)>()
  var found = 0  // The shortfalls of `spans`.
  var start: Start? = none
  var previous_was_short = false
  for index, step in stock.steps {
    if step.change.sold == 0 { continue }
    through = stock.totals[index + 1]
    too_old = stock.before(step.at - stock.hold).added()
    here = Start { at: step.at, score: i128(found) + too_old - stock.totals[index].sold }

    // A tie goes to the later start, for the narrowest span, except that a string of sales with
    // nothing fresh to sell stays together.
    continues = previous_was_short and too_old == through.added()
    best = match start {
      some(earlier) if earlier.score > here.score => earlier
      some(earlier) if earlier.score == here.score and continues => earlier
      else => here
    }

    start = best

    total = best.score + through.sold - through.added()
    previous_was_short = total > found
    if previous_was_short {
      if spans.last() is some((from, _)) and from == best.at { spans.pop() }
      spans.push((best.at, step.at))
      found = Int(total)
    }
  }

  spans
}

// A sale that a span could start at. `score` is the start's term, plus the shortfalls before it.
data Start { at: Time, score: i128 }

// What's promised

// A story is one account of what really happened, with an entry for each piece that was sold.
pub data SoldPiece { batch_at: Int, origin: Origin, cooked_at: Int, sold_at: Int }

// The story makes the recorded sales, from pieces that were already cooked, and takes no more from
// any batches than they had. A logged batch was cooked when it was logged, but an inferred one may
// have been cooked earlier.
pub spec fn is_possible(story: [SoldPiece], steps: [Step], lookback: Int) -> Bool {
  story.all(piece => {
    earliest = if piece.origin == :logged { piece.batch_at } else { piece.batch_at - lookback }
    earliest <= piece.cooked_at <= piece.batch_at and piece.cooked_at <= piece.sold_at
  })
    and every from: Int, to: Int {
      if from <= to { fits_between(story, steps, from, to) }
    }
}

pub spec fn fits_between(story: [SoldPiece], steps: [Step], from: Int, to: Int) -> Bool {
  sold_between(story, from, to) == flow_between(steps, :sold, from, to)
    and taken_between(story, :logged, from, to) <= flow_between(steps, :cooked, from, to)
    and taken_between(story, :inferred, from, to) <= flow_between(steps, :inferred, from, to)
}

pub spec fn sold_between(story: [SoldPiece], from: Int, to: Int) -> Int {
  story.count(piece => from <= piece.sold_at <= to)
}

pub spec fn taken_between(story: [SoldPiece], origin: Origin, from: Int, to: Int) -> Int {
  story.count(piece => piece.origin == origin and from <= piece.batch_at <= to)
}

pub spec fn overdue_between(story: [SoldPiece], hold: Int, from: Int, to: Int) -> Int {
  story.count(piece => from <= piece.sold_at <= to and piece.sold_at - piece.cooked_at > hold)
}

pub spec fn flow_between(steps: [Step], flow: Flow, from: Int, to: Int) -> Int {
  flow_before(steps, flow, to + 1) - flow_before(steps, flow, from)
}

pub spec fn is_counted(window: Window, stock: Stock, lookback: Int) -> Bool {
  earliest = window.from - stock.hold
  window.from <= window.to
    and window.sold == flow_between(stock.steps, :sold, window.from, window.to)
    and window.cooked == flow_between(stock.steps, :cooked, earliest, window.to)
    and window.inferred == flow_between(stock.steps, :inferred, earliest, window.to)
    and window.inferred_later
      == flow_between(stock.steps, :inferred, window.to + 1, window.to + lookback)
}

// Every possible story has at least the overdue sales that a window asserts.
pub proof fn no_story_avoids(stock: Stock, lookback: Seconds, story: [SoldPiece], window: Window) {
  require is_counted(window, stock, lookback), is_possible(story, stock.steps, lookback)
  claim overdue_between(story, stock.hold, window.from, window.to) >= window.overdue()

  spec earliest = window.from - stock.hold
  prove fits_between(story, stock.steps, window.from, window.to)
  prove fits_between(story, stock.steps, earliest, window.to)
  prove fits_between(story, stock.steps, earliest, window.to + lookback)
  prove sold_between(story, window.from, window.to)
    <= overdue_between(story, stock.hold, window.from, window.to)
      + taken_between(story, :logged, earliest, window.to)
      + taken_between(story, :inferred, earliest, window.to + lookback)
}
