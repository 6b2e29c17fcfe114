// Works out the overdue and suspect sales in a product's summary.
part of overdue

pub data Totals {
  overdue: Int,  // The fewest overdue sales of any story within the lookback.
  suspect: Int,  // The further ones if each inferred batch was cooked when it's shown.
}

pub fn totals(stock: Stock, lookback: Seconds) -> Totals {
  claim every story: List<Lot>, end: Time {
    if is_possible(story, stock, end) and is_within(story, stock, lookback) {
      overdue_in(story, stock.hold) >= result.overdue
    }
  }

  overdue = fewest(stock, lookback)
  Totals { overdue, suspect: short_spans(stock).shortfall - overdue }
}

// The fewest overdue sales of any story within the lookback. That can be more than the windows
// assert, since they each count the same later inferred pieces, and a piece excuses only one sale.
//
// Each sale gets the best piece that there is. That's the oldest fresh one that's dated, or else an
// unlogged one, which may have been cooked just then. A piece is dated if it was logged, or if a
// count found it, since at best it was cooked just before that count.
fn fewest(stock: Stock, lookback: Seconds) -> Int {
  claim every story: List<Lot>, end: Time {
    if is_possible(story, stock, end) and is_within(story, stock, lookback) {
      overdue_in(story, stock.hold) >= result
    }
  }

  var tally = Tally {}
  for index in 0..stock.steps.size {
    invariant is_unbeaten(tally, stock, lookback, stock.time_of(index))

    tally.add(stock, index, lookback)
  }

  tally.overdue
}

data Tally {
  overdue: Int = 0,
  undated: Int = 0,        // The unlogged pieces that left the case before any count found them.
  spent: Int = 0,          // The dated pieces that have left it, or are too old to sell.
  finds: List<Find> = [],  // In time order.
}

// The unlogged pieces that all the counts through `at` have found.
data Find { at: Time, pieces: Int }

fn Tally.found_before(self, time: Int) -> Int {
  claim result == 0 or @finds.any(find => find.at < time and find.pieces == result)

  @finds.get(@finds.partition_point(find => find.at < time) - 1)?.pieces else 0
}

fn Tally.add(edit self, stock: Stock, index: Size, lookback: Seconds) {
  proved require index < stock.steps.size
    and is_unbeaten(self, stock, lookback, stock.steps[index].at)
  claim is_unbeaten(self, stock, lookback, stock.time_of(index + 1))

  spec before = self
  step = stock.steps[index]
  at = step.at
  sold = step.change.sold
  through = stock.totals[index + 1]
  found = @finds.last()?.pieces else 0
  dated = through.cooked + found
  spent = max(@spent, stock.before(at - stock.hold).cooked + @found_before(at - stock.hold))
  fresh = min(sold, dated - spent)
  unlogged = stock.before(reach(stock, at, lookback) + 1).inferred
  excused = min(sold - fresh, unlogged - found - @undated)
  @overdue += sold - fresh - excused

  // A discard gets the worst piece: a stale one, or else a fresh dated one, or else an undated one.
  @undated = max(@undated + excused, through.removed() - dated)
  @spent = max(spent + fresh, through.removed() - @undated)
  if step.count is not none {
    @finds.push(Find { at, pieces: through.inferred - @undated })
  }

  proof total_near(stock, index + 1, at + 1)
  proof change_at(stock.steps, index, :sold)
  proof stays_unbeaten(before, self, stock, lookback, index, spent)
}
