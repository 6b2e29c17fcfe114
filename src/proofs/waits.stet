part of waits

spec fn is_filled(step: Step) -> Bool { step.change.cooked + step.change.inferred > 0 }
spec fn is_drawn_on(step: Step) -> Bool { step.change.sold + step.change.discarded > 0 }

spec fn was_empty_before(stock: Stock, time: Int) -> Bool {
  any i in 0..stock.steps.size {
    total = stock.totals[i]
    stock.steps[i].at == time and total.cooked + total.inferred == total.sold + total.discarded
  }
}

// The departures cover the first `limit` steps, and the stock alone shows that their bounds hold.
spec fn bound_each_step(departures: [Departure], stock: Stock, limit: Int) -> Bool {
  every i, step in stock.steps {
    if i < limit and is_drawn_on(step) { departures.any(departure => departure.at == step.at) }
  } and departures.all(departure => has_safe_bounds(departure, stock))
}

spec fn has_safe_bounds(departure: Departure, stock: Stock) -> Bool {
  was_empty_before(stock, departure.at - departure.wait.most) and every step in stock.steps {
    if is_filled(step) and step.at <= departure.at {
      departure.wait.least <= departure.at - step.at
    }
  }
}

proof fn departures_hold(departures: [Departure], stock: Stock, end: Time) {
  require stock.ends_by(end), bound_each_step(departures, stock, stock.steps.size)
  claim every story: List<Lot> {
    if is_possible(story, stock, end) and is_as_shown(story, stock) {
      bounds_each(departures, story)
    }
  } by {
    prove every lot in story {
      stock.steps.any(step => step.at == lot.cooked_at and is_filled(step))
        and (lot.outcome == :remaining
          or stock.steps.any(step => step.at == lot.left_at and is_drawn_on(step)))
    } by {
      lot_has_steps(story, stock, end, lot)
    }

    prove every departure in departures {
      every lot in story {
        if departure.at == lot.left_at { lot.wait() <= departure.wait.most }
      }
    } by {
      nothing_outlasts_an_empty_case(story, stock, end, departure.at - departure.wait.most)
    }
  }
}

proof fn lot_has_steps(story: [Lot], stock: Stock, end: Int, lot: Lot) {
  require is_possible(story, stock, end), is_as_shown(story, stock), story.has(lot)
  claim stock.steps.any(step => step.at == lot.cooked_at and is_filled(step))
  claim lot.outcome == :remaining
    or stock.steps.any(step => step.at == lot.left_at and is_drawn_on(step))

  prove cooked_before(story, lot.origin, lot.cooked_at)
    < cooked_before(story, lot.origin, lot.cooked_at + 1)
  prove left_before(story, lot.outcome, lot.left_at)
    < left_before(story, lot.outcome, lot.left_at + 1)

  flow_has_step(stock.steps, if lot.origin == :logged { :cooked } else { :inferred }, lot.cooked_at)
  flow_has_step(stock.steps, if lot.outcome == :sold { :sold } else { :discarded }, lot.left_at)
}

proof fn flow_has_step(steps: [Step], flow: Flow, time: Int) {
  claim if flow_before(steps, flow, time) < flow_before(steps, flow, time + 1) {
    steps.any(step => step.at == time and step.change.amount(flow) > 0)
  }
}

proof fn nothing_outlasts_an_empty_case(story: [Lot], stock: Stock, end: Int, time: Int) {
  require is_possible(story, stock, end), is_as_shown(story, stock), was_empty_before(stock, time)
  claim every lot in story {
    if lot.cooked_at < time { lot.left_at < time }
  }

  prove every i in 0..stock.steps.size {
    if stock.steps[i].at == time {
      every flow: Flow {
        stock.totals[i].amount(flow) == flow_before(stock.steps, flow, time)
      }
    }
  } by {
    total_near(stock, i, time)
  }
}

// The longest stay

spec fn is_a_stay(assignment: Assignment, end: Int, stay: Int) -> Bool {
  assignment.removals.any(
    removal => stay == removal.at - assignment.batches[removal.batch].cooked_at
  )
    or any batch in 0..assignment.batches.size {
      assignment.remaining[batch] > 0 and stay == end - assignment.batches[batch].cooked_at
    }
}

proof fn stays_are_bounded(
  stock: Stock,
  end: Time,
  in_turn: Assignment,
  departures: [Departure],
  least: [Int],
  most: [Int],
) {
  require stock.ends_by(end), bound_each_step(departures, stock, stock.steps.size)
  require in_turn.obeys(:oldest_first), every time: Int { in_turn.follows(stock.steps, time) }
  require every stay in least { is_a_stay(in_turn, end, stay) }
  require least.size > 0
    or in_turn.removals.size == 0 and in_turn.remaining.all(pieces => pieces == 0)
  require every departure in departures { most.has(departure.wait.most) }
  require level(stock.steps) <= 0 or most.any(stay => was_empty_before(stock, end - stay))
  claim every story: List<Lot> {
    if is_possible(story, stock, end) and is_as_shown(story, stock) {
      every stay in least { story.any(lot => lot.wait() >= stay) }
        and every lot in story { most.any(stay => lot.wait() <= stay) }
        and (least.size > 0 or story.is_empty())
    }
  } by {
    spec best = story_of(in_turn, end)
    every_assignment_is_a_story(in_turn, stock, end)
    oldest_first_never_overtakes(in_turn, end)
    prove every stay in least { story.any(lot => lot.wait() >= stay) } by {
      stay_is_in_story(in_turn, end, stay)
      prove every lot in best { story.any(other => other.wait() >= lot.wait()) } by {
        some_piece_stays_as_long(best, story, stock, end, lot)
      }
    }

    departures_hold(departures, stock, end)
    prove every lot in story { most.any(stay => lot.wait() <= stay) } by {
      if lot.outcome == :remaining {
        remaining_is_in_stock(story, stock, end, lot)
        prove every stay in most {
          if was_empty_before(stock, end - stay) { lot.wait() <= stay }
        } by {
          nothing_outlasts_an_empty_case(story, stock, end, end - stay)
        }
      }
    }

    if least.size == 0 {
      prove every lot in story { false } by { other_has_a_lot(story, best, stock, end, lot) }
    }
  }
}

proof fn other_has_a_lot(story: [Lot], other: [Lot], stock: Stock, end: Time, lot: Lot) {
  require is_possible(story, stock, end), is_as_shown(story, stock), story.has(lot)
  require is_possible(other, stock, end), is_as_shown(other, stock)
  claim other.size > 0

  prove has_records(story, stock, end + 1) and has_records(other, stock, end + 1)
}

proof fn remaining_is_in_stock(story: [Lot], stock: Stock, end: Time, lot: Lot) {
  require is_possible(story, stock, end), is_as_shown(story, stock), stock.ends_by(end)
  require story.has(lot), lot.outcome == :remaining
  claim level(stock.steps) > 0

  spec time = end + 1
  prove level(stock.steps)
    == flow_before(stock.steps, :cooked, time)
      + flow_before(stock.steps, :inferred, time)
      - flow_before(stock.steps, :sold, time)
      - flow_before(stock.steps, :discarded, time)
}

proof fn stay_is_in_story(assignment: Assignment, end: Time, stay: Int) {
  require is_a_stay(assignment, end, stay)
  claim story_of(assignment, end).any(lot => lot.wait() == stay)
}

// No piece leaves before one that was cooked earlier.
spec fn never_overtakes(story: [Lot]) -> Bool {
  every older in story {
    every newer in story {
      older.cooked_at >= newer.cooked_at or older.left_at <= newer.left_at
    }
  }
}

proof fn oldest_first_never_overtakes(assignment: Assignment, end: Time) {
  require assignment.obeys(:oldest_first),
    every removal in assignment.removals { removal.at <= end }
  claim never_overtakes(story_of(assignment, end))
}

// By the time that `lot` leaves `best`, too few pieces have left for all those as old as it to be
// gone.
proof fn some_piece_stays_as_long(best: [Lot], story: [Lot], stock: Stock, end: Time, lot: Lot) {
  require is_possible(best, stock, end),
    is_as_shown(best, stock),
    never_overtakes(best),
    best.has(lot)
  require is_possible(story, stock, end), is_as_shown(story, stock)
  claim story.any(other => other.wait() >= lot.wait())

  spec cooked = lot.cooked_at + 1
  spec left = lot.left_at
  prove has_records(best, stock, cooked) and has_records(story, stock, cooked)
  prove has_records(best, stock, left) and has_records(story, stock, left)
  spec stayed = best.sum(other => if other.cooked_at < cooked and other.left_at >= left {
    other.pieces
  } else {
    0
  })

  prove stayed > 0
  prove cooked_before(best, :logged, cooked) + cooked_before(best, :inferred, cooked)
    == stayed + left_before(best, :sold, left) + left_before(best, :discarded, left)
}
