// The sales' times are fixed, so the total wait only depends on when the sold pieces were cooked.
// For every cutoff, `sell_newest` sells the fewest pieces that were cooked before it, and
// `discard_newest` sells the most.
part of waits

proof fn every_story_sells(stock: Stock, sold: Int) {
  require sold == stock.steps.sum(step => step.change.sold)
  claim every story: List<Lot>, end: Time {
    if is_possible(story, stock, end) { pieces_sold(story) == sold }
  } by {
    prove has_records(story, stock, after_every_record)
  }
}

spec fn is_extreme(total: Int, stock: Stock, policy: Policy) -> Bool {
  every story: List<Lot>, end: Time {
    if stock.ends_by(end) and is_possible(story, stock, end) and is_as_shown(story, stock) {
      (policy != :sell_newest or total <= total_wait(story))
        and (policy != :discard_newest or total >= total_wait(story))
    }
  }
}

proof fn policy_is_extreme(assignment: Assignment, stock: Stock, policy: Policy) {
  require assignment.obeys(policy), every time: Int { assignment.follows(stock.steps, time) }

  spec total = total_wait(departed_lots(assignment))
  claim is_extreme(total, stock, policy)

  prove every story: List<Lot>, end: Time {
    if stock.ends_by(end) and is_possible(story, stock, end) and is_as_shown(story, stock) {
      (policy != :sell_newest or total <= total_wait(story))
        and (policy != :discard_newest or total >= total_wait(story))
    }
  } by {
    spec best = story_of(assignment, end)
    every_assignment_is_a_story(assignment, stock, end)
    if policy == :sell_newest {
      newest_go_to(assignment, end, policy, true)
      selling_newest_waits_least(best, story, stock, end)
    }

    if policy == :discard_newest {
      // This time the newest pieces go to the side that isn't sold.
      newest_go_to(assignment, end, policy, false)
      discarding_newest_waits_most(best, story, stock, end)
    }
  }
}

proof fn selling_newest_waits_least(best: [Lot], story: [Lot], stock: Stock, end: Time) {
  require is_possible(best, stock, end), is_as_shown(best, stock), gets_newest(best, true)
  require is_possible(story, stock, end), is_as_shown(story, stock)
  claim total_wait(best) <= total_wait(story)

  prove every cutoff: Time { older(best, true, cutoff) <= older(story, true, cutoff) } by {
    fewest_are_older(best, story, stock, end, true, cutoff)
  }

  newer_sales_wait_less(best, story, stock, end)
}

proof fn discarding_newest_waits_most(worst: [Lot], story: [Lot], stock: Stock, end: Time) {
  require is_possible(worst, stock, end), is_as_shown(worst, stock), gets_newest(worst, false)
  require is_possible(story, stock, end), is_as_shown(story, stock)
  claim total_wait(story) <= total_wait(worst)

  prove every cutoff: Time { older(story, true, cutoff) <= older(worst, true, cutoff) } by {
    fewest_are_older(worst, story, stock, end, false, cutoff)

    // Both have as many older pieces, so the one with fewer of them unsold has sold more.
    sides_add_up(worst, stock, end, cutoff)
    sides_add_up(story, stock, end, cutoff)
  }

  newer_sales_wait_less(story, worst, stock, end)
}

// A story has two sides: the pieces that were sold, and the rest.
spec fn is_on(lot: Lot, sold: Bool) -> Bool { (lot.outcome == :sold) == sold }

spec fn older(story: [Lot], sold: Bool, cutoff: Int) -> Int {
  story.sum(lot => if is_on(lot, sold) and lot.cooked_at < cutoff { lot.pieces } else { 0 })
}

spec fn gone(story: [Lot], sold: Bool, time: Int) -> Int {
  story.sum(lot => if is_on(lot, sold) and lot.left_at < time { lot.pieces } else { 0 })
}

// All that's cooked while one of this side's pieces waits goes to this side too, and no later.
spec fn gets_newest(story: [Lot], sold: Bool) -> Bool {
  every lot in story {
    every newer in story { yields_to(lot, newer, sold) }
  }
}

spec fn yields_to(lot: Lot, newer: Lot, sold: Bool) -> Bool {
  not (is_on(lot, sold) and lot.cooked_at < newer.cooked_at <= lot.left_at)
    or (is_on(newer, sold) and newer.left_at <= lot.left_at)
}

proof fn newest_go_to(assignment: Assignment, end: Time, policy: Policy, sold: Bool) {
  require assignment.obeys(policy), policy == if sold { :sell_newest } else { :discard_newest }
  require every lot in story_of(assignment, end) { lot.left_at <= end }
  claim gets_newest(story_of(assignment, end), sold)
}

proof fn sides_add_up(story: [Lot], stock: Stock, end: Time, time: Int) {
  require is_possible(story, stock, end),
    is_as_shown(story, stock),
    before_every_record <= time <= after_every_record

  spec added = flow_before(stock.steps, :cooked, time) + flow_before(stock.steps, :inferred, time)
  claim older(story, true, time) + older(story, false, time) == added
  claim gone(story, true, time) == flow_before(stock.steps, :sold, time)
  claim gone(story, false, time)
    == if time <= end {
      flow_before(stock.steps, :discarded, time)
    } else {
      added - flow_before(stock.steps, :sold, time)
    }
}

// When this side's last older piece leaves `best`, the side has had every newer piece so far. So no
// story can have met the same demand with fewer older ones.
proof fn fewest_are_older(
  best: [Lot],
  story: [Lot],
  stock: Stock,
  end: Time,
  sold: Bool,
  cutoff: Time,
) {
  require is_possible(best, stock, end), is_as_shown(best, stock), gets_newest(best, sold)
  require is_possible(story, stock, end), is_as_shown(story, stock)
  claim older(best, sold, cutoff) <= older(story, sold, cutoff)

  spec olders = best.filter(lot => is_on(lot, sold) and lot.cooked_at < cutoff)
  if last_to_leave(olders) is some(last) {
    spec time = max(last.left_at + 1, cutoff)

    prove older(best, sold, cutoff) + newer(best, cutoff, time) <= gone(best, sold, time)
    prove gone(story, sold, time) <= older(story, sold, cutoff) + newer(story, cutoff, time)
    newer_is_fixed(best, stock, end, cutoff, time)
    newer_is_fixed(story, stock, end, cutoff, time)
    sides_add_up(best, stock, end, time)
    sides_add_up(story, stock, end, time)
  }
}

spec fn last_to_leave(lots: [Lot]) -> Lot? {
  claim match result {
    some(last) => lots.has(last) and lots.all(lot => lot.left_at <= last.left_at)
    none => lots.size == 0
  }

  last = lots.last() else return none
  other = last_to_leave(lots[..lots.size - 1]) else return last
  if other.left_at > last.left_at { other } else { last }
}

spec fn newer(story: [Lot], from: Int, to: Int) -> Int {
  story.sum(lot => if from <= lot.cooked_at < to { lot.pieces } else { 0 })
}

proof fn newer_is_fixed(story: [Lot], stock: Stock, end: Time, from: Time, to: Int) {
  require is_possible(story, stock, end),
    is_as_shown(story, stock),
    from <= to <= after_every_record
  claim newer(story, from, to)
    == flow_before(stock.steps, :cooked, to)
      + flow_before(stock.steps, :inferred, to)
      - flow_before(stock.steps, :cooked, from)
      - flow_before(stock.steps, :inferred, from)
}

// The part of the total wait that comes before `time`.
spec fn wait_before(story: [Lot], time: Int) -> Int {
  story.sum(lot => if lot.outcome == :sold {
    lot.pieces * (min(lot.left_at, time) - min(lot.cooked_at, time))
  } else {
    0
  })
}

proof fn newer_sales_wait_less(best: [Lot], story: [Lot], stock: Stock, end: Time) {
  require is_possible(best, stock, end), is_as_shown(best, stock)
  require is_possible(story, stock, end), is_as_shown(story, stock)
  require every cutoff: Time { older(best, true, cutoff) <= older(story, true, cutoff) }
  claim total_wait(best) <= total_wait(story)

  prove every time: Time { gone(best, true, time) == gone(story, true, time) } by {
    sides_add_up(best, stock, end, time)
    sides_add_up(story, stock, end, time)
  }

  waits_less_before(best, story, end)
}

proof fn waits_less_before(best: [Lot], story: [Lot], time: Time) {
  require every lot in best { lot.cooked_at <= lot.left_at }
  require every lot in story { lot.cooked_at <= lot.left_at }
  require every cutoff: Time { older(best, true, cutoff) <= older(story, true, cutoff) }
  require every cutoff: Time { gone(best, true, cutoff) == gone(story, true, cutoff) }
  claim wait_before(best, time) <= wait_before(story, time)
  decreases time - earliest_time

  if time > earliest_time {
    waits_less_before(best, story, time - 1)
    one_more_second(best, time)
    one_more_second(story, time)  // This second adds at least as much as it does to `best`.
  }
}

// Each second adds one for each piece that's in the case then, and will be sold.
proof fn one_more_second(story: [Lot], time: Int) {
  claim wait_before(story, time)
    == wait_before(story, time - 1) + older(story, true, time) - gone(story, true, time)
}
