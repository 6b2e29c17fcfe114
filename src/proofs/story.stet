part of story

pub proof fn covers_shortage(story: [Lot], stock: Stock, end: Int, time: Int) {
  require is_possible(story, stock, end)
  claim shortage(stock.steps, time) <= cooked_before(story, :inferred, time)

  prove has_records(story, stock, time)
  prove left_before(story, :sold, time) + left_before(story, :discarded, time)
    <= cooked_before(story, :logged, time) + cooked_before(story, :inferred, time)
}

// The pieces that can't be sold fresh from `time` on, as they're too old or have left the case.
pub spec fn spent_by(story: [Lot], hold: Int, time: Int) -> Int {
  story.sum(lot => if lot.cooked_at < time - hold or lot.left_at < time { lot.pieces } else { 0 })
}

// This is why it's safe for a shortage to join an earlier batch. A piece that was really cooked
// later than it's shown had left the case by the time that it would have been too old.
pub proof fn old_batches_are_spent(story: [Lot], stock: Stock, end: Int, time: Time) {
  require is_possible(story, stock, end)

  spec cutoff = time - stock.hold
  spec added =
    flow_before(stock.steps, :cooked, cutoff) + flow_before(stock.steps, :inferred, cutoff)
  claim added <= spent_by(story, stock.hold, time)

  inferred_is_needed(stock, cutoff)
  prove has_records(story, stock, cutoff)
  prove every later: Int {
    if later <= time
        and flow_before(stock.steps, :inferred, cutoff) <= shortage(stock.steps, later) {
      added <= spent_by(story, stock.hold, time)
    }
  } by {
    prove has_records(story, stock, later)
    if later <= cutoff {
      covers_shortage(story, stock, end, later)
      prove cooked_before(story, :logged, cutoff) + cooked_before(story, :inferred, later)
        <= spent_by(story, stock.hold, time)
    } else {
      prove cooked_before(story, :logged, cutoff) <= cooked_before(story, :logged, later)
      prove left_before(story, :sold, later) + left_before(story, :discarded, later)
        <= spent_by(story, stock.hold, time)
    }
  }
}
