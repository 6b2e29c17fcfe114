// Bounds how long pieces waited, over every assignment. Some assignment reaches each bound. These
// take each inferred batch to have been cooked at the time that the stock gives it, and each
// missing piece to have been discarded at the count that shows it.
part proofs/waits, proofs/mean_wait

import ./assignment { Assignment, Policy, assign }
import ./stock {
  Flow, Seconds, Step, Stock, Time, after_every_record, before_every_record, earliest_time,
  flow_before, level, total_near,
}
import ./story {
  Lot, cooked_before, has_records, is_as_shown, is_possible, left_before,
  every_assignment_is_a_story, story_of, departed_lots, remaining_lots,
}

pub data Bounds { least: Seconds, most: Seconds } where least <= most

// How long any one of the pieces that left the case at this time had waited.
pub data Departure { at: Time, sold: Int, discarded: Int, missing: Int, wait: Bounds }

pub data Waits {
  departures: List<Departure>,
  mean_until_sold: Bounds?,  // Rounded outward. It's none if nothing was sold.
  longest_stay: Bounds?,     // Of any piece, sold or not. It's none if there were no pieces.
}

// `end` is when the log ends.
pub fn bound(stock: Stock, end: Time) -> Waits {
  proved require stock.ends_by(end)
  claim every story: List<Lot> {
    if is_possible(story, stock, end) and is_as_shown(story, stock) { result.hold_for(story) }
  }

  departures = bound_departures(stock)
  proof departures_hold(departures, stock, end)
  Waits {
    mean_until_sold: bound_mean(stock),
    longest_stay: bound_longest_stay(stock, departures, end),
    departures,
  }
}

// A piece is from the newest batch at best. At worst, it's been passed over ever since the case was
// last empty.
fn bound_departures(stock: Stock) -> List<Departure> {
  claim bound_each_step(result, stock, stock.steps.size)

  var departures = List<Departure>(), newest = 0, oldest = 0
  for index, step in stock.steps {
    invariant index == 0 or was_empty_before(stock, oldest)
    invariant every i in 0..index { not is_filled(stock.steps[i]) or stock.steps[i].at <= newest }

    if stock.level_before(index) == 0 { oldest = step.at }
    if step.change.added() > 0 { newest = step.at }
    if step.change.removed() == 0 { continue }
    departures.push(Departure {
      at: step.at,
      sold: step.change.sold,
      discarded: step.change.discarded,
      missing: step.change.missing,
      wait: Bounds { least: step.at - newest, most: step.at - oldest },
    })
  }

  departures
}

fn bound_mean(stock: Stock) -> Bounds? {
  claim every story: List<Lot>, end: Time {
    if stock.ends_by(end) and is_possible(story, stock, end) and is_as_shown(story, stock) {
      bounds_mean(result, story)
    }
  }

  sold = stock.total().sold
  proof every_story_sells(stock, sold)
  if sold == 0 { return none }
  least = total_wait_until_sold(stock, :sell_newest)
  most = total_wait_until_sold(stock, :discard_newest)
  Bounds { least: Int(least / sold), most: Int((most + sold - 1) / sold) }
}

fn total_wait_until_sold(stock: Stock, policy: Policy) -> i128 {
  claim result >= 0
  claim is_extreme(result, stock, policy)

  assignment = assign(stock, policy)
  var total: i128 = 0
  for index, removal in assignment.removals {
    invariant total >= 0 and total == total_wait(departed_lots(assignment)[..index])

    if removal.fate == :sold { total += i128(assignment.wait(removal)) * removal.pieces }
  }

  proof policy_is_extreme(assignment, stock, policy)
  total
}

fn bound_longest_stay(stock: Stock, departures: [Departure], end: Time) -> Bounds? {
  proved require stock.ends_by(end), bound_each_step(departures, stock, stock.steps.size)
  claim every story: List<Lot> {
    if is_possible(story, stock, end) and is_as_shown(story, stock) {
      bounds_longest(result, story)
    }
  }

  in_turn = assign(stock, :oldest_first)
  var least = in_turn.removals.map(removal => in_turn.wait(removal))
  var most = departures.map(departure => Int(departure.wait.most))

  // Pieces that remain have stayed until the end.
  if in_turn.remaining.find_where(pieces => pieces > 0) is some(batch) {
    least.push(end - in_turn.batches[batch].cooked_at)
    last_filled = stock.totals.find_last_where(total => total.remaining() == 0)
      else panic("the case starts out empty")
    most.push(end - stock.steps[last_filled].at)
  }

  proof stays_are_bounded(stock, end, in_turn, departures, least, most)
  Bounds { least: try least.max(), most: try most.max() }
}

// What's promised

pub spec fn Waits.hold_for(self, story: [Lot]) -> Bool {
  bounds_each(@departures, story)
    and bounds_mean(@mean_until_sold, story)
    and bounds_longest(@longest_stay, story)
}

// Each piece that left the case waited within the bounds that are given for that time.
pub spec fn bounds_each(departures: [Departure], story: [Lot]) -> Bool {
  every lot in story {
    if lot.outcome != :remaining {
      departures.any(departure => departure.at == lot.left_at) and every departure in departures {
        if departure.at == lot.left_at { departure.wait.least <= lot.wait() <= departure.wait.most }
      }
    }
  }
}

// No piece stayed longer than `most`, and some piece stayed at least `least`.
pub spec fn bounds_longest(bounds: Bounds?, story: [Lot]) -> Bool {
  Bounds { least, most } = bounds else return story.is_empty()
  story.all(lot => lot.wait() <= most) and story.any(lot => lot.wait() >= least)
}

// The sold pieces' mean wait is within the bounds.
pub spec fn bounds_mean(bounds: Bounds?, story: [Lot]) -> Bool {
  sold = pieces_sold(story)
  Bounds { least, most } = bounds else return sold == 0
  sold > 0 and least * sold <= total_wait(story) <= most * sold
}

pub spec fn pieces_sold(story: [Lot]) -> Int {
  story.sum(lot => if lot.outcome == :sold { lot.pieces } else { 0 })
}

pub spec fn total_wait(story: [Lot]) -> Int {
  story.sum(lot => if lot.outcome == :sold { lot.pieces * lot.wait() } else { 0 })
}
