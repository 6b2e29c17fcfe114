// Finds the seconds that the list of overdue sales shows.
part of overdue

// At least `overdue` of the pieces that were sold in this second were overdue, in every story.
pub data Second { at: Time, overdue: Int }

pub fn certain_seconds(stock: Stock, lookback: Seconds) -> List<Second> {
  claim every second in result { has_unexcused_sales(second, stock, lookback) }
  claim are_in_time_order(result)
  claim every story: List<Lot>, end: Time {
    if is_possible(story, stock, end) and is_within(story, stock, lookback) {
      bears_out_seconds(story, stock.hold, result)
    }
  }

  var seconds = List<Second>()
  for index, step in stock.steps {
    invariant every second in seconds { index > 0 and second.at <= stock.steps[index - 1].at }

    if step.change.sold == 0 { continue }
    overdue = unexcused_sales(stock, step.at, step.at, lookback)
    if overdue > 0 { seconds.push(Second { at: step.at, overdue }) }
  }

  proof no_story_avoids_seconds(stock, lookback, seconds)
  seconds
}

// What's promised

pub spec fn has_unexcused_sales(second: Second, stock: Stock, lookback: Int) -> Bool {
  second.overdue == unexcused(stock, second.at, second.at, lookback)
    and 0 < second.overdue <= flow_between(stock.steps, :sold, second.at, second.at)
}

pub spec fn are_in_time_order(seconds: [Second]) -> Bool {
  every i in 0..seconds.size {
    every j in 0..i { seconds[j].at < seconds[i].at }
  }
}

// The story has at least the overdue sales that are asserted, in each second and in all.
pub spec fn bears_out_seconds(story: [Lot], hold: Int, seconds: [Second]) -> Bool {
  seconds.all(second => overdue_between(story, hold, second.at, second.at) >= second.overdue)
    and overdue_in(story, hold) >= seconds.sum(second => second.overdue)
}
