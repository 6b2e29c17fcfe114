// Finds the periods when the case was empty, and those when it held something too old.
part proofs/spells

import ./daily { Hours }
import ./stock {
  Flow, Stock, Time, change_at, flow_before, is_settled, level, level_through,
  none_is_inferred_since, total_near,
}
import ./story {
  Lot, cooked_before, count_fixes_unlogged, in_case, is_missed_in_turn, is_possible, missing_before,
  old_batches_are_spent,
}

pub type SpellEnd = logged_batch | inferred_batch | end_of_log | closing

pub data EmptySpell {
  from: Time,
  to: Time,
  ended_by: SpellEnd,

  // If an inferred batch ends the whole spell, it may have been in the case from this time on.
  unsure_from: Time? = none,
}

pub fn EmptySpell.may_be_shorter(self) -> Bool { @unsure_from is some(time) and time < @to }

// `end` is when the log ends.
pub fn empty_spells(stock: Stock, end: Time) -> List<EmptySpell> {
  var spells = List<EmptySpell>()
  var empty_since: Time? = none
  for index, step in stock.steps {
    if step.change.added() > 0 and empty_since.take() is some(from) {
      spells.push(
        if step.change.cooked > 0 {
          EmptySpell { from, to: step.at, ended_by: :logged_batch }
        } else {
          unsure_from = last_seen_empty(stock, from, step.at)
          EmptySpell { from, to: step.at, ended_by: :inferred_batch, unsure_from }
        }
      )
    }

    if stock.level_after(index) == 0 and empty_since is none { empty_since = step.at }
  }

  if empty_since is some(from) and from < end {
    spells.push(EmptySpell { from, to: end, ended_by: :end_of_log })
  }

  spells
}

// A spell's last count or emptying before the second `to`, or else its start. The stock has no step
// for most emptyings of a case that's already empty, so those are found by the time of day.
fn last_seen_empty(stock: Stock, from: Time, to: Time) -> Time {
  count = stock.counted_at.get(stock.counted_at.partition_point(at => at < to) - 1) else from
  emptying = stock.emptying.map(rule => daily.next(rule.at, to - daily.day)) else from
  max(from, max(count, emptying))
}

// The parts of a spell when the store is open.
pub fn EmptySpell.during(self, hours: Hours) -> List<EmptySpell> {
  var parts = List<EmptySpell>()
  var closes = daily.next(hours.closes, @from + 1)
  while closes < @to {
    from = max(@from, closes - hours.length())
    parts.push(EmptySpell { ..self, from, to: closes, ended_by: :closing })
    closes += daily.day
  }

  from = max(@from, closes - hours.length())
  if from < @to { parts.push(EmptySpell { ..self, from }) }
  parts
}

// After `from` and until `to`, something in the case was past its holding time, whichever pieces
// were taken out. At the worst moment, at least `pieces` were.
pub data Overstay { from: Time, to: Time, pieces: Int }

// A piece is certainly too old when more had gone in before the holding time than can have come
// out.
pub fn overstays(stock: Stock, end: Time) -> List<Overstay> {
  proved require stock.ends_by(end)
  claim every story: List<Lot> {
    if is_possible(story, stock, end) {
      result.all(period => has_overstay(story, stock.hold, period))
    }
  }

  early = missing_early(stock)
  var periods = List<Overstay>()
  for index, step in stock.steps {
    // Each period so far is in every story, and so is one that's made by joining two of them.
    invariant every period in periods { is_in_every_story(period, stock, end) }

    // Nothing comes out between steps, so the number is highest just before the next one.
    to = if stock.steps.get(index + 1) is some(next) { next.at } else { end }
    removed = stock.totals[index + 1].removed() + early[index]
    pieces = stock.before(to - stock.hold).added() - removed
    if pieces <= 0 or to == step.at { continue }

    // Even if the oldest pieces always came out first, this step's would still be there.
    oldest = stock.totals.partition_point(total => total.cooked <= removed - total.inferred) - 1
    from = max(step.at, stock.steps[oldest].at + stock.hold)
    proof total_near(stock, oldest, to - stock.hold)
    proof total_near(stock, index + 1, to)
    prove every time in from + 1..=to { is_too_old(stock, end, time, 1) } by {
      total_near(stock, index + 1, time)
      total_near(stock, oldest + 1, time - stock.hold)
      totals_show_too_old(stock, end, index, early[index], time, 1)
    }

    proof totals_show_too_old(stock, end, index, early[index], to, pieces)

    if edit periods.last() is some(last) and last.to == from {
      last = Overstay { from: last.from, to, pieces: max(last.pieces, pieces) }
    } else {
      periods.push(Overstay { from, to, pieces })
    }
  }

  periods
}

// For each step, the most pieces that can have left by the next one, though a later count shows
// them as missing. They left after the count before, and only once the case could spare them.
fn missing_early(stock: Stock) -> List<Int> {
  claim result.size == stock.steps.size
  claim every i, pieces in result { bounds_vanished(stock, i + 1, pieces) }

  var early = List.filled(stock.steps.size, 0)
  var pieces = 0
  for index, step in reverse stock.steps {
    invariant bounds_vanished(stock, index, pieces) and (pieces == 0 or awaits_count(stock, index))

    if pieces > 0 {
      proof only_spare_pieces_vanish(stock, index)
    }

    prove stock.level_after(index) == level(stock.steps[..index + 1])
    pieces = min(pieces, stock.level_after(index))
    proof step_back(stock, index, pieces)
    early[index] = pieces
    if step.count is not none { pieces = step.change.missing }
  }

  early
}

// Something in the story is too old all through the period, and at some time `pieces` are.
pub spec fn has_overstay(story: [Lot], hold: Int, period: Overstay) -> Bool {
  every time in period.from + 1..=period.to { too_old_at(story, hold, time) > 0 }
    and any time in period.from + 1..=period.to { too_old_at(story, hold, time) >= period.pieces }
}

pub spec fn too_old_at(story: [Lot], hold: Int, time: Int) -> Int {
  story.sum(lot => {
    if lot.cooked_at + hold < time <= (lot.vanished_at else lot.left_at) { lot.pieces } else { 0 }
  })
}
