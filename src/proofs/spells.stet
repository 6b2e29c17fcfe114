part of spells

spec fn certainly_too_old(stock: Stock, time: Int) -> Int {
  flow_before(stock.steps, :cooked, time - stock.hold)
    + flow_before(stock.steps, :inferred, time - stock.hold)
    - flow_before(stock.steps, :sold, time)
    - flow_before(stock.steps, :discarded, time)
}

spec fn is_certain(period: Overstay, stock: Stock, end: Int) -> Bool {
  period.to <= end
    and every time in period.from + 1..=period.to { certainly_too_old(stock, time) > 0 }
    and any time in period.from + 1..=period.to { certainly_too_old(stock, time) == period.pieces }
}

proof fn every_story_has(periods: [Overstay], stock: Stock, end: Time) {
  require every period in periods { is_certain(period, stock, end) }
  claim every story: List<Lot> {
    if is_possible(story, stock, end) {
      periods.all(period => has_overstay(story, stock.hold, period))
    }
  } by {
    prove every time in -(1 << 40)..=end {
      too_old_at(story, stock.hold, time) >= certainly_too_old(stock, time)
    } by {
      story_has_too_old(story, stock, end, time)
    }
  }
}

proof fn story_has_too_old(story: [Lot], stock: Stock, end: Int, time: Time) {
  require is_possible(story, stock, end), time <= end
  claim too_old_at(story, stock.hold, time) >= certainly_too_old(stock, time)

  old_batches_are_spent(story, stock, end, time)
}
