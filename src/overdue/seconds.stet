// Finds the seconds that the list of overdue sales shows.
part of overdue

// The seconds that had overdue sales under every assignment, each as a window of its own. These can
// add up to less than `fewest`, since a fresh piece counts in favor of every second that it could
// have been sold in.
pub fn certain_seconds(stock: Stock, lookback: Seconds) -> List<Window> {
  claim every second in result { is_certain(second, stock, lookback) }
  claim every i in 0..result.size {
    every j in 0..i { result[j].from < result[i].from }
  }

  claim every story: List<Lot>, end: Time {
    if is_possible(story, stock, end) and is_within(story, stock, lookback) {
      bears_out(story, stock.hold, result)
    }
  }

  var seconds = List<Window>()
  for index, step in stock.steps {
    invariant every second in seconds { index > 0 and second.from <= stock.steps[index - 1].at }

    if step.change.sold == 0 { continue }
    second = count_span(stock, step.at, step.at, lookback)
    if second.overdue() > 0 { seconds.push(second) }
  }

  proof no_story_avoids(stock, lookback, seconds)
  seconds
}

// What's promised

pub spec fn is_certain(second: Window, stock: Stock, lookback: Int) -> Bool {
  second.from == second.to
    and is_counted(second, stock, lookback)
    and 0 < second.asserted() <= second.sold
}
