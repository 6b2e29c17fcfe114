part of story

pub proof fn covers_shortage(story: [Lot], stock: Stock, end: Int, time: Int) {
  require is_possible(story, stock, end)
  claim shortage(stock.steps, time) <= cooked_before(story, :inferred, time)
}

// The pieces that can't be sold fresh from `time` on, as they're too old or have left the case.
pub spec fn spent_by(story: [Lot], hold: Int, time: Int) -> Int {
  story.sum(lot => if lot.cooked_at < time - hold or lot.left_at < time { lot.pieces } else { 0 })
}

// This is why it's safe for a shortage to join an earlier batch. A piece that was really cooked
// later than it's shown had left the case by the time that it would have been too old.
pub proof fn old_batches_are_spent(story: [Lot], stock: Stock, end: Int, time: Time) {
  require is_possible(story, stock, end)

  spec cutoff = time - stock.hold
  spec added =
    flow_before(stock.steps, :cooked, cutoff) + flow_before(stock.steps, :inferred, cutoff)
  claim added <= spent_by(story, stock.hold, time)

  inferred_is_needed(stock, cutoff)
  prove every step in stock.steps {
    if step.count is not none and step.at < cutoff {
      flow_before(stock.steps, :inferred, step.at + 1) <= cooked_before(story, :inferred, cutoff)
    }
  } by {
    count_fixes_unlogged(story, stock, end, step.at)
  }

  prove every later: Int {
    if later <= time {
      flow_before(stock.steps, :cooked, cutoff) + shortage(stock.steps, later)
        <= spent_by(story, stock.hold, time)
    }
  }
}

pub spec fn departed_lots(assignment: Assignment) -> [Lot] {
  range_list(0, assignment.removals.size).map(index => departed_lot(assignment, index))
}

pub spec fn departed_lot(assignment: Assignment, index: Int) -> Lot {
  require 0 <= index < assignment.removals.size

  removal = assignment.removals[index]
  batch = assignment.batches[removal.batch]
  Lot {
    pieces: removal.pieces,
    origin: batch.origin,
    cooked_at: batch.cooked_at,
    outcome: if removal.fate == :sold { :sold } else { :discarded },
    left_at: removal.at,
    vanished_at: if removal.fate == :missing { removal.at } else { none },
  }
}

// What's left of the first `limit` batches.
pub spec fn remaining_lots(assignment: Assignment, end: Time, limit: Int) -> [Lot] {
  claim every lot in result {
    lot.outcome == :remaining
      and lot.left_at == end
      and lot.vanished_at is none
      and any batch in 0..assignment.batches.size {
        assignment.remaining[batch] > 0 and assignment.batches[batch].cooked_at == lot.cooked_at
      }
  }

  claim if limit <= assignment.batches.size {
    every batch in 0..limit {
      assignment.remaining[batch] == 0
        or result.any(lot => lot.cooked_at == assignment.batches[batch].cooked_at)
    }
  }

  batch = assignment.batches.get(limit - 1) else return []
  earlier = remaining_lots(assignment, end, limit - 1)
  pieces = assignment.remaining[limit - 1]
  if pieces == 0 { return earlier }
  earlier + [
    Lot {
      pieces,
      origin: batch.origin,
      cooked_at: batch.cooked_at,
      outcome: :remaining,
      left_at: end,
    },
  ]
}

proof fn remaining_by_batch(
  assignment: Assignment,
  end: Time,
  limit: Int,
  origin: Origin,
  time: Int,
) {
  require 0 <= limit <= assignment.batches.size
  claim cooked_before(remaining_lots(assignment, end, limit), origin, time)
    == range_list(0, limit).sum(index => {
      batch = assignment.batches[index]
      if batch.origin == origin and batch.cooked_at < time {
        assignment.remaining[index]
      } else {
        0
      }
    })

  if limit > 0 { remaining_by_batch(assignment, end, limit - 1, origin, time) }
}

proof fn nothing_is_after_the_end(assignment: Assignment, stock: Stock, end: Time) {
  require stock.ends_by(end), every time: Int { assignment.follows(stock.steps, time) }
  claim every removal in assignment.removals { removal.at <= end }
  claim every batch in assignment.batches { batch.pieces == 0 or batch.cooked_at <= end }

  prove every flow: Flow {
    flow_before(stock.steps, flow, end + 1) == flow_before(stock.steps, flow, after_every_record)
  }
}

proof fn story_has_removals(assignment: Assignment, end: Time, time: Int) {
  spec story = story_of(assignment, end)
  claim left_before(story, :sold, time) == removed_before(assignment.removals, :sold, time)
  claim left_before(story, :discarded, time)
    == removed_before(assignment.removals, :logged_discard, time)
      + removed_before(assignment.removals, :missing, time)
  claim missing_before(story, time) == removed_before(assignment.removals, :missing, time)

  prove left_before(departed_lots(assignment), :sold, time)
    == removed_before(assignment.removals, :sold, time)
  prove left_before(departed_lots(assignment), :discarded, time)
    == removed_before(assignment.removals, :logged_discard, time)
      + removed_before(assignment.removals, :missing, time)
  prove missing_before(departed_lots(assignment), time)
    == removed_before(assignment.removals, :missing, time)
}

proof fn story_has_batches(assignment: Assignment, end: Time, origin: Origin, time: Int) {
  claim cooked_before(story_of(assignment, end), origin, time)
    == added_before(assignment.batches, origin, time)

  spec is_chosen =
    assignment.batches.map(batch => batch.origin == origin and batch.cooked_at < time)
  spec indexes = range_list(0, is_chosen.size)
  removals_by_batch(assignment.removals, is_chosen)
  remaining_by_batch(assignment, end, is_chosen.size, origin, time)
  prove cooked_before(departed_lots(assignment), origin, time)
    == assignment.removals.sum(removal => if is_chosen.get(removal.batch) == true {
      removal.pieces
    } else {
      0
    })

  prove cooked_before(remaining_lots(assignment, end, assignment.batches.size), origin, time)
    == indexes.sum(index => if is_chosen[index] { assignment.remaining[index] } else { 0 })
  prove added_before(assignment.batches, origin, time)
    == indexes.sum(index => if is_chosen[index] { assignment.batches[index].pieces } else { 0 })
}

// What's taken from some chosen batches can be added up by removal, or by batch.
proof fn removals_by_batch(removals: [Removal], is_chosen: [Bool]) {
  require every removal in removals { removal.batch < is_chosen.size }
  claim removals.sum(removal => if is_chosen.get(removal.batch) == true {
    removal.pieces
  } else {
    0
  })
    == range_list(0, is_chosen.size)
      .sum(index => if is_chosen[index] { removed_from(removals, index) } else { 0 })

  if removals.last() is some(last) {
    spec earlier = removals[..removals.size - 1]
    removals_by_batch(earlier, is_chosen)
    sum_differs_at(
      range_list(0, is_chosen.size),
      last.batch,
      index => if is_chosen.get(index) == true { removed_from(removals, index) } else { 0 },
      index => if is_chosen.get(index) == true { removed_from(earlier, index) } else { 0 },
    )
  }
}
