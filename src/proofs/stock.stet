part of stock

// The pieces that are inferred before any time are all needed by a holding time later.
pub proof fn inferred_is_needed(stock: Stock, time: Int) {
  claim any later: Int {
    later <= time + stock.hold
      and flow_before(stock.steps, :inferred, time) <= shortage(stock.steps, later)
  }

  spec steps = stock.steps
  if steps.find_last_where(step => step.at < time and step.change.inferred > 0) is some(batch) {
    prove every last in batch..steps.size {
      if steps[last].at - steps[batch].at <= stock.hold and level(steps[..last + 1]) == 0 {
        any later: Int {
          later <= time + stock.hold
            and flow_before(steps, :inferred, time) <= shortage(steps, later)
        }
      }
    } by {
      level_through(steps, last)
      spec later = steps[last].at + 1
      prove flow_before(steps, :inferred, time) <= flow_before(steps, :inferred, later)
    }
  } else {
    prove shortage(steps, min(time, -(1 << 40))) == 0
  }
}

// The level after a step is what was inferred by its time, less the shortage then.
pub proof fn level_through(steps: [Step], index: Int) {
  require is_in_order(steps), 0 <= index < steps.size

  spec time = steps[index].at + 1
  claim level(steps[..index + 1]) == flow_before(steps, :inferred, time) - shortage(steps, time)

  prove every flow: Flow {
    flow_before(steps, flow, time) == steps[..index + 1].sum(step => step.change.count(flow))
  }
}

// The inferred pieces are just enough for the records' worst shortage.
pub proof fn fewest_are_inferred(stock: Stock) {
  spec inferred = stock.steps.sum(step => step.change.inferred)
  claim every time: Int { shortage(stock.steps, time) <= inferred }
  claim any time: Int { shortage(stock.steps, time) == inferred }

  prove every time: Int { shortage(stock.steps, time) <= inferred } by {
    shortage_is_covered(stock, time)
  }

  inferred_is_needed(stock, 1 << 41)
}

pub proof fn shortage_is_covered(stock: Stock, time: Int) {
  claim shortage(stock.steps, time) <= flow_before(stock.steps, :inferred, time)

  if stock.steps.find_last_where(step => step.at < time) is some(last) {
    level_through(stock.steps, last)
    prove every flow: Flow {
      flow_before(stock.steps, flow, time)
        == flow_before(stock.steps, flow, stock.steps[last].at + 1)
    }
  }
}

// The running total before a step is at most the flow before any time after the step before it, and
// at least the flow before any time up to its own.
pub proof fn total_near(stock: Stock, index: Int, time: Int) {
  require 0 <= index <= stock.steps.size
  claim if index == 0 or stock.steps[index - 1].at < time {
    every flow: Flow {
      stock.totals[index].count(flow) <= flow_before(stock.steps, flow, time)
    }
  }

  claim if index == stock.steps.size or time <= stock.steps[index].at {
    every flow: Flow {
      stock.totals[index].count(flow) >= flow_before(stock.steps, flow, time)
    }
  }

  prove every flow: Flow {
    flow_before(stock.steps, flow, time)
        == flow_before(stock.steps[..index], flow, time)
          + flow_before(stock.steps[index..], flow, time)
      and flow_before(stock.steps[index..], flow, time) >= 0
      and flow_before(stock.steps[..index], flow, time) <= stock.totals[index].count(flow)
  }

  if index == 0 or stock.steps[index - 1].at < time {
    prove every flow: Flow {
      flow_before(stock.steps[..index], flow, time) == stock.totals[index].count(flow)
    }
  }
}

spec fn are_steps_of(steps: [Step], records: [Record]) -> Bool {
  is_in_order(steps)
    and every time: Int { agrees(steps, records, time) }
    and every step in steps {
      step.change.inferred == 0 and records.any(record => record.at == step.at)
    }
    and every record in records { steps.any(step => step.at == record.at) }
}

proof fn steps_are_unique(steps: [Step], others: [Step], records: [Record], shuffled: [Record]) {
  require are_steps_of(steps, records),
    are_steps_of(others, shuffled),
    is_permutation(records, shuffled)
  claim steps == others

  spec times = steps.map(step => Int(step.at))
  spec other_times = others.map(step => Int(step.at))
  prove every time in times { other_times.has(time) }
  same_members_sorted(times, other_times, (a, b) => a < b)
  prove every i in 0..steps.size { steps[i] == others[i] } by {
    spec at = steps[i].at
    prove agrees(others, shuffled, at) and agrees(others, shuffled, at + 1)
    prove every event: Event, time: Int {
      recorded_before(records, event, time) == recorded_before(shuffled, event, time)
    }

    change_at(steps, i, :cooked)
    change_at(steps, i, :sold)
    change_at(steps, i, :discarded)

    // The other step's counts are the same differences of the same sums.
    change_at(others, i, :cooked)
    change_at(others, i, :sold)
    change_at(others, i, :discarded)
  }
}

proof fn change_at(steps: [Step], index: Int, flow: Flow) {
  require is_in_order(steps), 0 <= index < steps.size

  spec at = steps[index].at
  claim steps[index].change.count(flow)
    == flow_before(steps, flow, at + 1) - flow_before(steps, flow, at)
}
