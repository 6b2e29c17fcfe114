// Gathers all that's worked out about one product.
import ./assignment { Assignment, assign }
import ./daily { Routine }
import ./log { Log }
import ./overdue { bears_out, matches_stock, overdue_in }
import ./overlap { Overlap }
import ./spells { EmptySpell, Overstay, has_overstay }
import ./stock {
  Emptying, Record, Seconds, Stock, Time, after_every_record, agrees, has_counts, has_true_count,
  is_emptied, recorded_in_all,
}
import ./story { Lot, is_as_shown, is_possible, is_within }
import ./waits { Waits }

pub type History {
  pub readonly product: Text,
  pub readonly stock: Stock,
  pub readonly assignment: Assignment,  // One believable account of which pieces went where.
  pub readonly waits: Waits,
  pub readonly overdue: Int,  // In all. It includes any that no window is certain to have.
  pub readonly suspect: Int,  // The further sales that an inferred batch might explain.
  pub readonly overdue_windows: List<overdue.Window>,
  pub readonly empty_spells: List<EmptySpell>,
  pub readonly overstays: List<Overstay>,
  pub readonly overlaps: List<Overlap>,

  // What it was worked out from.
  pub readonly records: ProofOnly<List<Record>>,
  pub readonly end: ProofOnly<Time>,
  pub readonly lookback: ProofOnly<Seconds>,
}
  // The stock and the assignment have just the recorded pieces, and label any others as inferred.
  claim every time: Int { agrees(@stock.steps, @records, time) }
  claim every time: Int { @assignment.follows(@stock.steps, time) }
  claim @stock.ends_by(@end)
  // Its counts, which the stock equals, are just the records' and the emptyings'.
  claim has_counts(@stock.steps, @records)
  claim every step in @stock.steps { has_true_count(step, @records, @stock.emptying) }
  claim if @stock.emptying is some(rule) { is_emptied(@stock.steps, @records, rule) }
  // The evidence for each window is the stock's, with the inferred pieces kept apart.
  claim every window in @overdue_windows { matches_stock(window, @stock, @lookback) }
  // Whatever really happened, it had the overdue sales and the too-old periods that are asserted.
  claim every story: List<Lot> {
    if is_possible(story, @stock, @end) and is_within(story, @stock, @lookback) {
      bears_out(story, @stock.hold, @overdue_windows) and overdue_in(story, @stock.hold) >= @overdue
    }
  }
  claim every story: List<Lot> {
    if is_possible(story, @stock, @end) {
      @overstays.all(period => has_overstay(story, @stock.hold, period))
    }
  }
  // Its waits were within the bounds, if the inferred batches were cooked when they're shown.
  claim every story: List<Lot> {
    if is_possible(story, @stock, @end) and is_as_shown(story, @stock) { @waits.hold_for(story) }
  }

pub fn History.new(
  log: Log,
  product: Str,
  hold: Seconds,
  lookback: Seconds,
  routine: Routine,
) -> History {
  claim result.product == product and result.stock.hold == hold and result.lookback == lookback
  claim log.products.get(product) is some(logged) and result.records == logged
  claim log.end == result.end
  claim result.stock.emptying == routine.emptied.map(at => Emptying { at, end: result.end })

  records = log.products[product]
  stock = log.stock_of(records, hold, routine.emptied)
  end = log.ends_at()
  assignment = assign(stock, :fewest_overdue)
  var empty_spells = spells.empty_spells(stock, end)
  if routine.open is some(hours) {
    empty_spells = empty_spells.flat_map(spell => spell.during(hours))
  }

  totals = overdue.totals(stock, lookback)
  History {
    product,
    waits: waits.bound(stock, end),
    overdue: totals.overdue,
    suspect: totals.suspect,
    overdue_windows: overdue.find_windows(stock, lookback),
    empty_spells,
    overstays: spells.overstays(stock, end),
    overlaps: overlap.find(stock, assignment),
    assignment,
    stock,
    records: proof_only(records),
    end: proof_only(end),
    lookback: proof_only(lookback),
  }
}

pub fn History.overlap_waste(self) -> Int { @overlaps.sum(overlap => overlap.wasted) }

pub proof fn History.totals_are_recorded(self) {
  claim @stock.steps.sum(step => step.change.cooked) == recorded_in_all(@records, :cook)
  claim @stock.steps.sum(step => step.change.sold) == recorded_in_all(@records, :sale)
  claim @stock.steps.sum(step => step.change.discarded)
      - @stock.steps.sum(step => step.change.missing)
    == recorded_in_all(@records, :discard)

  prove agrees(@stock.steps, @records, after_every_record)
}
