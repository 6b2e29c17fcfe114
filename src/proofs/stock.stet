part of stock

// Times that are beyond any record's, with room to spare for adding a second to one.
pub const before_every_record = 2 * earliest_time
pub const after_every_record = 2 * latest_time

// The pieces that are inferred before any time are all needed by a holding time later, unless an
// earlier count shows them all.
pub proof fn inferred_is_needed(stock: Stock, time: Int) {
  claim is_needed(stock, time)

  spec steps = stock.steps
  if steps.find_last_where(step => step.at < time and step.change.inferred > 0) is some(batch) {
    prove flow_before(steps, :inferred, time) == flow_before(steps, :inferred, steps[batch].at + 1)
    prove every last in batch..steps.size {
      if steps[batch].count is none
          and steps[last].at - steps[batch].at <= stock.hold
          and runs_out(steps, last) {
        is_needed(stock, time)
      }
    } by {
      level_through(steps, last)
      change_at(steps, last, :inferred)
    }
  } else {
    prove shortage(steps, min(time, earliest_time)) == 0
  }
}

pub spec fn is_needed(stock: Stock, time: Int) -> Bool {
  inferred = flow_before(stock.steps, :inferred, time)
  any later: Int {
    later <= time + stock.hold and inferred <= shortage(stock.steps, later)
  }
    or stock.steps.any(step => {
      step.count is not none
        and step.at < time
        and inferred == flow_before(stock.steps, :inferred, step.at + 1)
    })
}

// The case is counted or empty after this step, so every story has cooked what's inferred by then.
pub spec fn is_settled(steps: [Step], index: Int) -> Bool {
  require 0 <= index < steps.size

  steps[index].count is not none or level(steps[..index + 1]) == 0
}

// The time of a step, or a time after them all.
pub spec fn Stock.time_of(self, index: Int) -> Int {
  if 0 <= index < @steps.size { @steps[index].at } else { after_every_record }
}

// Nothing is inferred between the last settled step and a count that finds pieces missing, or the
// end.
pub proof fn none_is_inferred_since(stock: Stock, first: Int, last: Int) {
  require 0 <= first <= last <= stock.steps.size
  require last == stock.steps.size or stock.steps[last].change.missing > 0
  require every i in first..last { not is_settled(stock.steps, i) }
  claim flow_before(stock.steps, :inferred, stock.time_of(first))
    == flow_before(stock.steps, :inferred, stock.time_of(last) + 1)
}

// The level after a step is what was inferred by its time, less the shortage then.
pub proof fn level_through(steps: [Step], index: Int) {
  require is_in_order(steps), 0 <= index < steps.size

  spec time = steps[index].at + 1
  claim level(steps[..index + 1]) == flow_before(steps, :inferred, time) - shortage(steps, time)

  prove every flow: Flow {
    flow_before(steps, flow, time) == steps[..index + 1].sum(step => step.change.amount(flow))
  }
}

// The running total before a step is at most the flow before any time after the step before it, and
// at least the flow before any time up to its own.
pub proof fn total_near(stock: Stock, index: Int, time: Int) {
  require 0 <= index <= stock.steps.size
  claim if index == 0 or stock.steps[index - 1].at < time {
    every flow: Flow {
      stock.totals[index].amount(flow) <= flow_before(stock.steps, flow, time)
    }
  }

  claim if index == stock.steps.size or time <= stock.steps[index].at {
    every flow: Flow {
      stock.totals[index].amount(flow) >= flow_before(stock.steps, flow, time)
    }
  }

  prove every flow: Flow {
    flow_before(stock.steps, flow, time)
        == flow_before(stock.steps[..index], flow, time)
          + flow_before(stock.steps[index..], flow, time)
      and flow_before(stock.steps[index..], flow, time) >= 0
      and flow_before(stock.steps[..index], flow, time) <= stock.totals[index].amount(flow)
  }
}

spec fn lists_counts(times: [Time], steps: [Step]) -> Bool {
  times.is_sorted()
    and every time in times { is_counted_at(steps, time) }
    and every step in steps { step.count is none or times.has(step.at) }
}

spec fn is_as_logged(step: Step) -> Bool { step.change.inferred == 0 and step.change.missing == 0 }

spec fn is_from(step: Step, logged: [Step], emptying: Emptying) -> Bool {
  logged.has(step)
    or step.count == 0
      and step.at.floor_mod(daily.day) == emptying.at
      and (step.at <= emptying.end or logged.any(other => other.at == step.at))
}

spec fn are_steps_of(steps: [Step], records: [Record]) -> Bool {
  is_in_order(steps)
    and every time: Int { agrees(steps, records, time) }
    and has_counts(steps, records)
    and every step in steps { step.has_record and has_true_count(step, records, none) }
    and every step in steps {
      is_as_logged(step) and records.any(record => record.at == step.at)
    }
    and every record in records { steps.any(step => step.at == record.at) }
}

proof fn steps_are_unique(steps: [Step], others: [Step], records: [Record], shuffled: [Record]) {
  require are_steps_of(steps, records),
    are_steps_of(others, shuffled),
    is_permutation(records, shuffled)
  claim steps == others

  spec times = steps.map(step => Int(step.at))
  spec other_times = others.map(step => Int(step.at))
  prove every time in times { other_times.has(time) }
  same_members_sorted(times, other_times, (a, b) => a < b)
  prove every i in 0..steps.size { steps[i] == others[i] } by {
    spec at = steps[i].at
    prove agrees(others, shuffled, at) and agrees(others, shuffled, at + 1)
    prove every event: Event, time: Int {
      recorded_before(records, event, time) == recorded_before(shuffled, event, time)
    }

    change_at(steps, i, :cooked)
    change_at(steps, i, :sold)
    change_at(steps, i, :discarded)
    change_at(steps, i, :missing)

    // The other step's flows are the same differences of the same sums.
    change_at(others, i, :cooked)
    change_at(others, i, :sold)
    change_at(others, i, :discarded)
    change_at(others, i, :missing)
  }
}

pub proof fn change_at(steps: [Step], index: Int, flow: Flow) {
  require is_in_order(steps), 0 <= index < steps.size

  spec at = steps[index].at
  claim steps[index].change.amount(flow)
    == flow_before(steps, flow, at + 1) - flow_before(steps, flow, at)
}

proof fn reconciled_keeps_records(steps: [Step], logged: [Step], records: [Record]) {
  require same_but_for_unlogged(steps, logged), every step in logged { is_as_logged(step) }
  require has_counts(logged, records), every time: Int { agrees(logged, records, time) }
  claim has_counts(steps, records)
  claim every time: Int { agrees(steps, records, time) } by {
    prove agrees(logged, records, time) and flow_before(logged, :missing, time) == 0
  }
}

// The last step through `time` is a count at that time, or an earlier count of 0.
spec fn is_covered(steps: [Step], time: Int) -> Bool {
  any i in 0..steps.size {
    steps[i].at <= time
      and (steps[i].count == 0 or steps[i].count is not none and steps[i].at == time)
      and every j in i + 1..steps.size { time < steps[j].at }
  }
}

proof fn emptyings_are_met(
  steps: [Step],
  logged: [Step],
  recorded: [Step],
  records: [Record],
  rule: Emptying,
) {
  require are_steps_of(recorded, records), is_in_order(logged), same_but_for_unlogged(steps, logged)
  require every step in logged { is_from(step, recorded, rule) }
  require every i in 0..steps.size { meets_count(steps, i) }
  require every time: Time {
    if rule.is_due(time) and recorded.size > 0 and recorded[0].at <= time {
      is_covered(logged, time)
    }
  }

  claim is_emptied(steps, records, rule)

  prove every time: Time {
    if rule.is_due(time) and records.any(record => record.at <= time) {
      records.any(record => record.event == :count and record.at == time)
        or flow_before(steps, :inferred, time + 1) == shortage(steps, time + 1)
    }
  } by {
    prove every i in 0..steps.size {
      if steps[i].at <= time
          and steps[i].count == 0
          and every j in i + 1..steps.size { time < steps[j].at } {
        flow_before(steps, :inferred, time + 1) == shortage(steps, time + 1)
      }
    } by {
      level_through(steps, i)
    }
  }
}
