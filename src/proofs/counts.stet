// What the counts say about a story.
part of story

// How many more pieces the story has missing before `time` than are shown.
spec fn surplus(story: [Lot], stock: Stock, time: Int) -> Int {
  missing_before(story, time) - flow_before(stock.steps, :missing, time)
}

// How many more unlogged pieces it has cooked before `time` than are inferred.
spec fn excess(story: [Lot], stock: Stock, time: Int) -> Int {
  cooked_before(story, :inferred, time) - flow_before(stock.steps, :inferred, time)
}

// By a count, a story has cooked just the unlogged pieces that are inferred by then.
pub proof fn count_fixes_unlogged(story: [Lot], stock: Stock, end: Int, at: Time) {
  require is_possible(story, stock, end), is_counted_at(stock.steps, at)
  claim cooked_before(story, :inferred, at + 1) == flow_before(stock.steps, :inferred, at + 1)

  if stock.steps.find_where(step => step.at == at and step.count is not none) is some(index) {
    level_through(stock.steps, index)
  }
}

// Each extra missing piece takes an extra unlogged one.
proof fn surplus_is_covered(story: [Lot], stock: Stock, end: Int, index: Int) {
  require fits_log(story, stock, end), 0 <= index < stock.steps.size, is_settled(stock.steps, index)

  spec time = stock.steps[index].at + 1
  claim surplus(story, stock, time) <= excess(story, stock, time)
  claim stock.steps[index].count is none
    or surplus(story, stock, time) == excess(story, stock, time)

  level_through(stock.steps, index)
}

proof fn only_counts_miss(story: [Lot], stock: Stock, from: Int, to: Int) {
  require meets_counts(story, stock)
  require every step in stock.steps { step.count is none or not from <= step.at < to }
  claim every lot in story { lot.vanished_at is none or not from <= lot.left_at < to }
}

// At a count that finds pieces missing, and at the end, the story has cooked its surplus so far as
// well as all that's inferred.
proof fn surplus_was_cooked(story: [Lot], stock: Stock, end: Int, index: Int) {
  require fits_log(story, stock, end), 0 <= index <= stock.steps.size
  require index == stock.steps.size or stock.steps[index].change.missing > 0

  spec at = stock.time_of(index)
  claim surplus(story, stock, at) <= excess(story, stock, at + 1)

  spec first = unsettled_from(stock.steps, index)
  spec since = if first == 0 { earliest_time } else { stock.steps[first - 1].at + 1 }
  none_is_inferred_since(stock, first, index)
  only_counts_miss(story, stock, since, at)
  if first > 0 { surplus_is_covered(story, stock, end, first - 1) }
  prove surplus(story, stock, since) <= excess(story, stock, since)
  prove flow_before(stock.steps, :inferred, since)
    == flow_before(stock.steps, :inferred, stock.time_of(first))
  prove missing_before(story, at) == missing_before(story, since)
  prove surplus(story, stock, at) <= surplus(story, stock, since)
}

// The first of the unsettled steps that come just before steps[index].
spec fn unsettled_from(steps: [Step], index: Int) -> Int {
  require 0 <= index <= steps.size
  claim 0 <= result <= index and (result == 0 or is_settled(steps, result - 1))
  claim every i in result..index { not is_settled(steps, i) }

  if index == 0 or is_settled(steps, index - 1) { index } else { unsettled_from(steps, index - 1) }
}

// No count can find fewer pieces missing than are shown there.
proof fn surplus_never_falls(story: [Lot], stock: Stock, end: Int, from: Int, to: Int) {
  require fits_log(story, stock, end), before_every_record <= from <= to <= after_every_record
  claim surplus(story, stock, from) <= surplus(story, stock, to)
  decreases to - from

  if from < to {
    surplus_never_falls(story, stock, end, from + 1, to)
    if stock.steps.find_where(step => step.at == from and step.change.missing > 0) is some(index) {
      surplus_was_cooked(story, stock, end, index)
      surplus_is_covered(story, stock, end, index)
    }
  }
}

proof fn surplus_is_bounded(story: [Lot], stock: Stock, end: Int, time: Int) {
  require fits_log(story, stock, end)
  claim 0 <= surplus(story, stock, time) <= surplus(story, stock, after_every_record)

  spec near = max(before_every_record, min(time, after_every_record))
  surplus_never_falls(story, stock, end, before_every_record, near)
  surplus_never_falls(story, stock, end, near, after_every_record)
}

proof fn assignment_meets_counts(assignment: Assignment, stock: Stock, end: Time) {
  spec story = story_of(assignment, end)

  require every time: Int { assignment.follows(stock.steps, time) }
  require is_as_shown(story, stock), every time: Int { has_records(story, stock, time) }

  claim meets_counts(story, stock)

  prove every index, step in stock.steps {
    if step.count is some(count) { in_case(story, step.at + 1) == count }
  } by {
    level_through(stock.steps, index)
  }

  prove every lot in story {
    if lot.vanished_at is not none { is_counted_at(stock.steps, lot.left_at) }
  } by {
    spec at = lot.left_at
    prove has_records(story, stock, at) and has_records(story, stock, at + 1)
    prove missing_before(story, at) < missing_before(story, at + 1)
  }
}
