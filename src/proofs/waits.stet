part of waits

spec fn is_filled(step: Step) -> Bool { step.change.cooked + step.change.inferred > 0 }
spec fn is_drawn_on(step: Step) -> Bool { step.change.sold + step.change.discarded > 0 }

spec fn was_empty_before(stock: Stock, time: Int) -> Bool {
  any i in 0..stock.steps.size {
    total = stock.totals[i]
    stock.steps[i].at == time and total.cooked + total.inferred == total.sold + total.discarded
  }
}

// The departures cover the first `count` steps, and the stock alone shows that their bounds hold.
spec fn are_certain(departures: [Departure], stock: Stock, count: Int) -> Bool {
  every i, step in stock.steps {
    if i < count and is_drawn_on(step) { departures.any(departure => departure.at == step.at) }
  } and departures.all(departure => is_certain(departure, stock))
}

spec fn is_certain(departure: Departure, stock: Stock) -> Bool {
  was_empty_before(stock, departure.at - departure.wait.most) and every step in stock.steps {
    if is_filled(step) and step.at <= departure.at {
      departure.wait.least <= departure.at - step.at
    }
  }
}

proof fn departures_hold(departures: [Departure], stock: Stock, end: Time) {
  require stock.ends_by(end), are_certain(departures, stock, stock.steps.size)
  claim every story: List<Lot> {
    if is_possible(story, stock, end) and is_as_shown(story, stock) {
      bounds_each(departures, story)
    }
  } by {
    prove every lot in story {
      stock.steps.any(step => step.at == lot.cooked_at and is_filled(step))
        and (lot.ending == :remaining
          or stock.steps.any(step => step.at == lot.left_at and is_drawn_on(step)))
    } by {
      lot_has_steps(story, stock, end, lot)
    }

    prove every departure in departures {
      every lot in story {
        if departure.at == lot.left_at { lot.wait() <= departure.wait.most }
      }
    } by {
      nothing_outlasts_an_empty_case(story, stock, end, departure.at - departure.wait.most)
    }
  }
}

proof fn lot_has_steps(story: [Lot], stock: Stock, end: Int, lot: Lot) {
  require is_possible(story, stock, end), is_as_shown(story, stock), story.has(lot)
  claim stock.steps.any(step => step.at == lot.cooked_at and is_filled(step))
  claim lot.ending == :remaining
    or stock.steps.any(step => step.at == lot.left_at and is_drawn_on(step))

  prove has_records(story, stock, lot.cooked_at) and has_records(story, stock, lot.cooked_at + 1)
  prove has_records(story, stock, lot.left_at) and has_records(story, stock, lot.left_at + 1)
  prove cooked_before(story, lot.origin, lot.cooked_at)
    < cooked_before(story, lot.origin, lot.cooked_at + 1)
  prove left_before(story, lot.ending, lot.left_at)
    < left_before(story, lot.ending, lot.left_at + 1)

  flow_has_step(stock.steps, if lot.origin == :logged { :cooked } else { :inferred }, lot.cooked_at)
  flow_has_step(stock.steps, if lot.ending == :sold { :sold } else { :discarded }, lot.left_at)
}

proof fn flow_has_step(steps: [Step], flow: Flow, time: Int) {
  claim if flow_before(steps, flow, time) < flow_before(steps, flow, time + 1) {
    steps.any(step => step.at == time and step.change.count(flow) > 0)
  }
}

proof fn nothing_outlasts_an_empty_case(story: [Lot], stock: Stock, end: Int, time: Int) {
  require is_possible(story, stock, end), is_as_shown(story, stock), was_empty_before(stock, time)
  claim every lot in story {
    if lot.cooked_at < time { lot.left_at < time }
  }

  prove every i in 0..stock.steps.size {
    if stock.steps[i].at == time {
      every flow: Flow {
        stock.totals[i].count(flow) == flow_before(stock.steps, flow, time)
      }
    }
  } by {
    total_near(stock, i, time)
  }

  prove has_records(story, stock, time)
  prove cooked_before(story, :logged, time) + cooked_before(story, :inferred, time)
    == left_before(story, :sold, time) + left_before(story, :discarded, time)
  prove story.sum(lot => if lot.cooked_at < time <= lot.left_at { lot.pieces } else { 0 }) <= 0
}
