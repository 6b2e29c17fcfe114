import ./model
import ./samples { SmallHold, cook, discard, recorded, sale }

test "overlapping batches leave a range of waits" {
  waits = bound(stock.rebuild([cook(0, 1), cook(30, 1), sale(40, 1), discard(90, 1)], 60), 90)
  expect waits.departures.map(departure => departure.wait)
    == [Bounds { least: 10, most: 40 }, Bounds { least: 60, most: 90 }]
  expect waits.mean_until_sold == Bounds { least: 10, most: 40 }
  expect waits.longest_stay == Bounds { least: 60, most: 90 }
}

test "a piece can't have waited since before the case was empty" {
  waits = bound(stock.rebuild([cook(0, 1), sale(10, 1), cook(30, 1), sale(35, 1)], 60), 35)
  expect waits.departures[1].wait == Bounds { least: 5, most: 5 }
  expect waits.mean_until_sold == Bounds { least: 7, most: 8 }
}

test "there are no bounds without pieces" {
  expect bound(stock.rebuild([cook(0, 0)], 60), 10)
    == Waits { departures: [], mean_until_sold: none, longest_stay: none }
}

fn bounds_of(values: [Int]) -> Bounds? {
  Bounds { least: try values.min(), most: try values.max() }
}

test "the bounds are the extremes of every story" (seed: u64, hold: SmallHold) {
  records = each(model.logs(seed))
  rebuilt = stock.rebuild(records, hold)
  waits = bound(rebuilt, model.last_time)
  stories = model.stories_as_shown(records, rebuilt)

  expect waits.longest_stay
    == bounds_of(stories.filter_map(story => story.map(piece => piece.wait()).max()))

  sold = recorded(records, :sale, model.last_time)
  totals =
    stories.map(story => story.filter(piece => piece.outcome == :sold).sum(piece => piece.wait()))
  if sold > 0 and bounds_of(totals) is some(total) {
    expect waits.mean_until_sold
      == Bounds { least: total.least / sold, most: total.most.ceil_div(sold) }
  }

  departed = stories.flat_map(story => story.filter(piece => piece.outcome != :remaining))
  for time in 0..=model.last_time {
    expect waits.departures.first_where(departure => departure.at == time)?.wait
      == bounds_of(departed.filter(piece => piece.left_at == time).map(piece => piece.wait()))
  }
}
