// Says what "every assignment" means in the claims. A story is one account of what really happened
// to each piece of a product. The program never builds one.
part proofs/story

import ./assignment {
  Assignment, Origin, Removal, added_before, assign, removed_before, removed_from,
}
import ./stock {
  Flow, Seconds, Step, Stock, Time, fewest_are_inferred, flow_before, inferred_is_needed, shortage,
}

pub type Ending = sold | discarded | remaining

// Some pieces that were cooked together and left together. It may be just one.
pub data Lot {
  pieces: Int where it > 0,
  origin: Origin,
  cooked_at: Time,
  ending: Ending,
  left_at: Time,
}

pub spec fn Lot.wait(self) -> Int { @left_at - @cooked_at }

// The story has just the logged batches, sales and discards, and nothing leaves before it's cooked.
// What remains counts as leaving at `end`, when the log ends. It may have any number of unlogged
// pieces, cooked at any times, so this doesn't depend on what the program inferred.
pub spec fn is_possible(story: [Lot], stock: Stock, end: Int) -> Bool {
  story.all(lot => {
    lot.cooked_at <= lot.left_at <= end and (lot.ending != :remaining or lot.left_at == end)
  }) and every time: Int { has_records(story, stock, time) }
}

pub spec fn has_records(story: [Lot], stock: Stock, time: Int) -> Bool {
  cooked_before(story, :logged, time) == flow_before(stock.steps, :cooked, time)
    and left_before(story, :sold, time) == flow_before(stock.steps, :sold, time)
    and left_before(story, :discarded, time) == flow_before(stock.steps, :discarded, time)
}

// No more unlogged pieces were cooked than are inferred, and none over `lookback` earlier than it's
// shown. Any of them may have been cooked later than it's shown.
pub spec fn is_within(story: [Lot], stock: Stock, lookback: Int) -> Bool {
  every time: Int {
    cooked_before(story, :inferred, time) <= flow_before(stock.steps, :inferred, time + lookback)
  }
}

// The unlogged pieces are just the inferred ones, and each was cooked when it's shown.
pub spec fn is_as_shown(story: [Lot], stock: Stock) -> Bool {
  every time: Int {
    cooked_before(story, :inferred, time) == flow_before(stock.steps, :inferred, time)
  }
}

pub spec fn cooked_before(story: [Lot], origin: Origin, time: Int) -> Int {
  story.sum(lot => if lot.origin == origin and lot.cooked_at < time { lot.pieces } else { 0 })
}

pub spec fn left_before(story: [Lot], ending: Ending, time: Int) -> Int {
  story.sum(lot => if lot.ending == ending and lot.left_at < time { lot.pieces } else { 0 })
}

pub spec fn unlogged(story: [Lot]) -> Int {
  story.sum(lot => if lot.origin == :inferred { lot.pieces } else { 0 })
}

// No story gets by with fewer unlogged pieces than are inferred.
pub proof fn none_has_fewer_unlogged(story: [Lot], stock: Stock, end: Int) {
  require is_possible(story, stock, end)

  spec inferred = stock.steps.sum(step => step.change.inferred)
  claim unlogged(story) >= inferred

  fewest_are_inferred(stock)
}

// Every story has cooked a batch's needed pieces by its time, as well as the earlier batches.
pub proof fn needed_pieces_were_cooked(story: [Lot], stock: Stock, end: Int, step: Step) {
  require is_possible(story, stock, end), stock.steps.has(step)
  claim cooked_before(story, :inferred, step.at + 1)
    >= flow_before(stock.steps, :inferred, step.at) + stock.needed_at(step)

  covers_shortage(story, stock, end, step.at + 1)
}

// The story that an assignment tells.
pub spec fn story_of(assignment: Assignment, end: Time) -> [Lot] {
  departed_lots(assignment) + remaining_lots(assignment, end, assignment.batches.size)
}

// Every log has a story that meets all three conditions, so no claim about them is empty.
pub proof fn every_assignment_is_a_story(assignment: Assignment, stock: Stock, end: Time) {
  require stock.ends_by(end), every time: Int { assignment.follows(stock.steps, time) }

  spec story = story_of(assignment, end)
  claim is_possible(story, stock, end) and is_as_shown(story, stock)
  claim every lookback: Seconds { is_within(story, stock, lookback) }

  nothing_is_after_the_end(assignment, stock, end)
  prove every time: Int {
    has_records(story, stock, time)
      and cooked_before(story, :inferred, time) == flow_before(stock.steps, :inferred, time)
  } by {
    story_has_batches(assignment, end, :logged, time)
    story_has_batches(assignment, end, :inferred, time)  // This makes it as shown.
    story_has_removals(assignment, end, time)
  }

  prove every lookback: Seconds, time: Int {
    flow_before(stock.steps, :inferred, time)
      <= flow_before(stock.steps, :inferred, time + lookback)
  }
}
