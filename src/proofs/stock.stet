part of stock

// The pieces that are inferred before any time are all missing from the log by a holding time
// later.
pub proof fn inferred_is_needed(stock: Stock, time: Int) {
  claim any later: Int {
    later <= time + stock.hold
      and flow_before(stock.steps, :inferred, time) <= shortage(stock.steps, later)
  }

  spec steps = stock.steps
  if steps.find_last_where(step => step.at < time and step.change.inferred > 0) is some(batch) {
    prove is_used_up(steps, stock.hold, batch, steps.size)
    prove every last in batch..steps.size {
      if steps[last].at - steps[batch].at <= stock.hold and level(steps[..last + 1]) == 0 {
        any later: Int {
          later <= time + stock.hold
            and flow_before(steps, :inferred, time) <= shortage(steps, later)
        }
      }
    } by {
      level_through(steps, last)
      spec later = steps[last].at + 1
      prove flow_before(steps, :inferred, time) <= flow_before(steps, :inferred, later)
      prove flow_before(steps, :inferred, time) <= shortage(steps, later)
    }
  } else {
    prove flow_before(steps, :inferred, time) == 0
    prove shortage(steps, min(time, -(1 << 40))) == 0
  }
}

// The level after a step is what was inferred by its time, less the shortage then.
pub proof fn level_through(steps: [Step], index: Int) {
  require is_in_order(steps), 0 <= index < steps.size

  spec time = steps[index].at + 1
  claim level(steps[..index + 1]) == flow_before(steps, :inferred, time) - shortage(steps, time)

  prove every flow: Flow {
    flow_before(steps, flow, time) == steps[..index + 1].sum(step => step.change.count(flow))
  }
}

// The inferred pieces are just enough for the records' worst shortage.
pub proof fn fewest_are_inferred(stock: Stock) {
  spec inferred = stock.steps.sum(step => step.change.inferred)
  claim every time: Int { shortage(stock.steps, time) <= inferred }
  claim any time: Int { shortage(stock.steps, time) == inferred }

  prove every time: Int { shortage(stock.steps, time) <= inferred } by {
    shortage_is_covered(stock, time)
    prove flow_before(stock.steps, :inferred, time) <= inferred
  }

  inferred_is_needed(stock, 1 << 41)
  prove flow_before(stock.steps, :inferred, 1 << 41) == inferred
}

pub proof fn shortage_is_covered(stock: Stock, time: Int) {
  claim shortage(stock.steps, time) <= flow_before(stock.steps, :inferred, time)

  if stock.steps.find_last_where(step => step.at < time) is some(last) {
    level_through(stock.steps, last)
    prove every flow: Flow {
      flow_before(stock.steps, flow, time)
        == flow_before(stock.steps, flow, stock.steps[last].at + 1)
    }
  } else {
    prove shortage(stock.steps, time) == 0
  }
}

// The running total before a step is at most the flow before any time after the step before it, and
// at least the flow before any time up to its own.
pub proof fn total_near(stock: Stock, index: Int, time: Int) {
  require 0 <= index <= stock.steps.size
  claim if index == 0 or stock.steps[index - 1].at < time {
    every flow: Flow {
      stock.totals[index].count(flow) <= flow_before(stock.steps, flow, time)
    }
  }

  claim if index == stock.steps.size or time <= stock.steps[index].at {
    every flow: Flow {
      stock.totals[index].count(flow) >= flow_before(stock.steps, flow, time)
    }
  }

  prove every flow: Flow {
    flow_before(stock.steps, flow, time)
        == flow_before(stock.steps[..index], flow, time)
          + flow_before(stock.steps[index..], flow, time)
      and flow_before(stock.steps[index..], flow, time) >= 0
      and flow_before(stock.steps[..index], flow, time) <= stock.totals[index].count(flow)
  }

  if index == 0 or stock.steps[index - 1].at < time {
    prove every step in stock.steps[..index] { step.at < time }
    prove every flow: Flow {
      flow_before(stock.steps[..index], flow, time) == stock.totals[index].count(flow)
    }
  }

  if index == stock.steps.size or time <= stock.steps[index].at {
    prove every step in stock.steps[index..] { step.at >= time }
    prove every flow: Flow { flow_before(stock.steps[index..], flow, time) == 0 }
  }
}
