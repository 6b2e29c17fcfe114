part of spells

spec fn too_old_as_shown(stock: Stock, time: Int) -> Int {
  flow_before(stock.steps, :cooked, time - stock.hold)
    + flow_before(stock.steps, :inferred, time - stock.hold)
    - flow_before(stock.steps, :sold, time)
    - flow_before(stock.steps, :discarded, time)
}

// Every story has this many pieces too old at that time.
spec fn is_too_old(stock: Stock, end: Int, time: Int, pieces: Int) -> Bool {
  opaque

  every story: List<Lot> {
    if is_possible(story, stock, end) { too_old_at(story, stock.hold, time) >= pieces }
  }
}

spec fn is_in_every_story(period: Overstay, stock: Stock, end: Int) -> Bool {
  every time in period.from + 1..=period.to { is_too_old(stock, end, time, 1) }
    and any time in period.from + 1..=period.to { is_too_old(stock, end, time, period.pieces) }
}

proof fn totals_show_too_old(
  stock: Stock,
  end: Time,
  index: Int,
  early: Int,
  time: Time,
  pieces: Int,
) {
  require 0 <= index < stock.steps.size, bounds_vanished(stock, index + 1, early)
  require stock.steps[index].at < time <= min(stock.time_of(index + 1), end)
  require pieces <= too_old_as_shown(stock, time) - early
  claim is_too_old(stock, end, time, pieces)

  prove every story: List<Lot> {
    if is_possible(story, stock, end) { too_old_at(story, stock.hold, time) >= pieces }
  } by {
    story_has_too_old(story, stock, end, time)
    more_vanish(story, stock, end, time, stock.time_of(index + 1))
  }
}

proof fn story_has_too_old(story: [Lot], stock: Stock, end: Int, time: Time) {
  require is_possible(story, stock, end), time <= end
  claim too_old_at(story, stock.hold, time) >= too_old_as_shown(stock, time) - vanished(story, time)

  old_batches_are_spent(story, stock, end, time)
}

// The pieces that have left before `time`, though no count has missed them yet.
spec fn vanished(story: [Lot], time: Int) -> Int {
  story.sum(lot => if lot.vanished_at is some(at) and at < time <= lot.left_at {
    lot.pieces
  } else {
    0
  })
}

// No story has more such pieces just before steps[index].
spec fn bounds_vanished(stock: Stock, index: Int, pieces: Int) -> Bool {
  every story: List<Lot>, end: Time {
    if is_possible(story, stock, end) { vanished(story, stock.time_of(index)) <= pieces }
  }
}

// From steps[first] on, the case isn't empty until a count finds pieces missing.
spec fn awaits_count(stock: Stock, first: Int) -> Bool {
  0 <= first and any last in first..stock.steps.size {
    stock.steps[last].change.missing > 0
      and every i in first..last { not is_settled(stock.steps, i) }
  }
}

proof fn more_vanish(story: [Lot], stock: Stock, end: Int, from: Int, to: Int) {
  require is_possible(story, stock, end), from <= to
  require every step in stock.steps { step.count is none or not from <= step.at < to }
  claim vanished(story, from) <= vanished(story, to)
}

proof fn step_back(stock: Stock, index: Int, pieces: Int) {
  require 0 <= index < stock.steps.size, bounds_vanished(stock, index + 1, pieces)

  spec step = stock.steps[index]
  spec most = if step.count is none { pieces } else { step.change.missing }
  claim bounds_vanished(stock, index, most)

  prove every story: List<Lot>, end: Time {
    if is_possible(story, stock, end) { vanished(story, step.at) <= most }
  } by {
    if step.count is not none {
      // This count misses them all.
      prove every lot in story { is_missed_in_turn(lot, stock) }

      prove vanished(story, step.at)
        <= missing_before(story, step.at + 1) - missing_before(story, step.at)
      change_at(stock.steps, index, :missing)
    }
  }
}

// The count leaves no unlogged piece to have been cooked early, so the case holds just its level.
proof fn only_spare_pieces_vanish(stock: Stock, index: Int) {
  require 0 <= index, awaits_count(stock, index + 1)

  spec time = stock.time_of(index + 1)
  claim bounds_vanished(stock, index + 1, level(stock.steps[..index + 1]))

  level_through(stock.steps, index)

  prove every story: List<Lot>, end: Time {
    if is_possible(story, stock, end) { vanished(story, time) <= level(stock.steps[..index + 1]) }
  } by {
    prove every last in index + 1..stock.steps.size {
      if stock.steps[last].change.missing > 0
          and every i in index + 1..last { not is_settled(stock.steps, i) } {
        cooked_before(story, :inferred, time) <= flow_before(stock.steps, :inferred, time)
      }
    } by {
      spec at = stock.steps[last].at
      none_is_inferred_since(stock, index + 1, last)
      count_fixes_unlogged(story, stock, end, at)
    }

    prove vanished(story, time) <= in_case(story, time)
  }
}
