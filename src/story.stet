// Says what "every assignment" means in the claims. A story is one account of what really happened
// to each piece of a product. The program never builds one.
part proofs/story, proofs/counts

import ./assignment {
  Assignment, Origin, Removal, added_before, assign, removed_before, removed_from,
}
import ./stock {
  Flow, Seconds, Step, Stock, Time, after_every_record, before_every_record, earliest_time,
  flow_before, inferred_is_needed, is_counted_at, is_settled, level_through, meets_count,
  none_is_inferred_since, shortage,
}

pub type Outcome = sold | discarded | remaining

// Some pieces that were cooked together and left together. It may be just one. If they went
// missing, they really left at `vanished_at`, and they count as discarded at the next count, at
// `left_at`.
pub data Lot {
  pieces: Int where it > 0,
  origin: Origin,
  cooked_at: Time,
  outcome: Outcome,
  left_at: Time,
  vanished_at: Time? = none,
}

pub spec fn Lot.wait(self) -> Int { @left_at - @cooked_at }

// The story has just the logged batches, sales and discards, it agrees with every count, and
// nothing leaves before it's cooked. What remains counts as leaving at `end`, when the log ends. It
// may have any number of unlogged or missing pieces, so this doesn't depend on what the program
// inferred.
pub spec fn fits_log(story: [Lot], stock: Stock, end: Int) -> Bool {
  ends_in_time(story, end)
    and every time: Int { has_logged(story, stock, time) }
    and meets_counts(story, stock)
}

// It fits the log, and has just the missing pieces that are shown. `none_has_fewer` proves that
// this is so of any story that has no more of them.
pub spec fn is_possible(story: [Lot], stock: Stock, end: Int) -> Bool {
  ends_in_time(story, end)
    and every time: Int { has_records(story, stock, time) }
    and meets_counts(story, stock)
}

pub spec fn ends_in_time(story: [Lot], end: Int) -> Bool {
  story.all(lot => {
    lot.cooked_at <= lot.left_at <= end and (lot.outcome != :remaining or lot.left_at == end)
  })
}

pub spec fn has_logged(story: [Lot], stock: Stock, time: Int) -> Bool {
  cooked_before(story, :logged, time) == flow_before(stock.steps, :cooked, time)
    and left_before(story, :sold, time) == flow_before(stock.steps, :sold, time)
    and left_before(story, :discarded, time) - missing_before(story, time)
      == flow_before(stock.steps, :discarded, time) - flow_before(stock.steps, :missing, time)
}

pub spec fn has_records(story: [Lot], stock: Stock, time: Int) -> Bool {
  cooked_before(story, :logged, time) == flow_before(stock.steps, :cooked, time)
    and left_before(story, :sold, time) == flow_before(stock.steps, :sold, time)
    and left_before(story, :discarded, time) == flow_before(stock.steps, :discarded, time)
    and missing_before(story, time) == flow_before(stock.steps, :missing, time)
}

pub spec fn meets_counts(story: [Lot], stock: Stock) -> Bool {
  opaque

  every step in stock.steps {
    if step.count is some(count) { in_case(story, step.at + 1) == count }
  } and every lot in story { is_missed_in_turn(lot, stock) }
}

// A missing lot may vanish at any time since the count before the one that misses it, even in that
// count's second.
pub spec fn is_missed_in_turn(lot: Lot, stock: Stock) -> Bool {
  vanished_at = lot.vanished_at else return true
  lot.outcome == :discarded
    and lot.cooked_at <= vanished_at <= lot.left_at
    and is_counted_at(stock.steps, lot.left_at)
    and every step in stock.steps {
      step.count is none or not vanished_at < step.at < lot.left_at
    }
}

// No more unlogged pieces were cooked than are inferred, and none over `lookback` earlier than it's
// shown. Any of them may have been cooked later than it's shown.
pub spec fn is_within(story: [Lot], stock: Stock, lookback: Int) -> Bool {
  every time: Int {
    cooked_before(story, :inferred, time) <= flow_before(stock.steps, :inferred, time + lookback)
  }
}

// The unlogged pieces are just the inferred ones, and each was cooked when it's shown.
pub spec fn is_as_shown(story: [Lot], stock: Stock) -> Bool {
  every time: Int {
    cooked_before(story, :inferred, time) == flow_before(stock.steps, :inferred, time)
  }
}

pub spec fn cooked_before(story: [Lot], origin: Origin, time: Int) -> Int {
  story.sum(lot => if lot.origin == origin and lot.cooked_at < time { lot.pieces } else { 0 })
}

pub spec fn left_before(story: [Lot], outcome: Outcome, time: Int) -> Int {
  story.sum(lot => if lot.outcome == outcome and lot.left_at < time { lot.pieces } else { 0 })
}

pub spec fn missing_before(story: [Lot], time: Int) -> Int {
  story.sum(lot => if lot.vanished_at is not none and lot.left_at < time { lot.pieces } else { 0 })
}

pub spec fn in_case(story: [Lot], time: Int) -> Int {
  cooked_before(story, :logged, time)
    + cooked_before(story, :inferred, time)
    - left_before(story, :sold, time)
    - left_before(story, :discarded, time)
}

pub spec fn unlogged(story: [Lot]) -> Int {
  story.sum(lot => if lot.origin == :inferred { lot.pieces } else { 0 })
}

pub spec fn missing(story: [Lot]) -> Int {
  story.sum(lot => if lot.vanished_at is not none { lot.pieces } else { 0 })
}

// No story gets by with fewer unlogged pieces than are inferred, or fewer missing than are shown.
pub proof fn none_has_fewer(story: [Lot], stock: Stock, end: Int) {
  require fits_log(story, stock, end)

  spec shown_missing = stock.steps.sum(step => step.change.missing)
  claim unlogged(story) >= stock.steps.sum(step => step.change.inferred)
  claim missing(story) >= shown_missing
  claim is_possible(story, stock, end) == (missing(story) <= shown_missing)

  surplus_was_cooked(story, stock, end, stock.steps.size)
  prove every time: Int {
    0 <= surplus(story, stock, time) <= surplus(story, stock, after_every_record)
  } by {
    surplus_is_bounded(story, stock, end, time)
  }
}

// Every story has cooked a batch's needed pieces by its time, as well as the earlier batches.
pub proof fn needed_pieces_were_cooked(story: [Lot], stock: Stock, end: Int, step: Step) {
  require is_possible(story, stock, end), stock.steps.has(step)
  claim cooked_before(story, :inferred, step.at + 1)
    >= flow_before(stock.steps, :inferred, step.at) + stock.needed_at(step)

  covers_shortage(story, stock, end, step.at + 1)  // This is the reason where there's no count.
  if step.count is not none { count_fixes_unlogged(story, stock, end, step.at) }
}

// The story that an assignment tells.
pub spec fn story_of(assignment: Assignment, end: Time) -> [Lot] {
  departed_lots(assignment) + remaining_lots(assignment, end, assignment.batches.size)
}

// Every log has a story that meets all three conditions, so no claim about them is empty.
pub proof fn every_assignment_is_a_story(assignment: Assignment, stock: Stock, end: Time) {
  require stock.ends_by(end), every time: Int { assignment.follows(stock.steps, time) }

  spec story = story_of(assignment, end)
  claim is_possible(story, stock, end) and is_as_shown(story, stock)
  claim every lookback: Seconds { is_within(story, stock, lookback) }

  nothing_is_after_the_end(assignment, stock, end)
  prove every time: Int {
    has_records(story, stock, time)
      and cooked_before(story, :inferred, time) == flow_before(stock.steps, :inferred, time)
  } by {
    story_has_batches(assignment, end, :logged, time)
    story_has_batches(assignment, end, :inferred, time)  // This makes it as shown.
    story_has_removals(assignment, end, time)
  }

  assignment_meets_counts(assignment, stock, end)
  prove every lookback: Seconds, time: Int {
    flow_before(stock.steps, :inferred, time)
      <= flow_before(stock.steps, :inferred, time + lookback)
  }
}
