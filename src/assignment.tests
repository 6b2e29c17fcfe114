import ./model
import ./samples { Sample, SmallHold, cook, discard, records_of, sale }

fn waits(assignment: Assignment) -> List<(Fate, Int, Int)> {
  assignment.removals.map(removal => (removal.fate, assignment.wait(removal), Int(removal.pieces)))
}

test "a stale piece is left for the discard, and a fresh one is sold" {
  rebuilt = stock.rebuild([cook(0, 3), sale(60, 1), cook(70, 2), sale(80, 3), discard(90, 1)], 60)
  expect waits(assign(rebuilt, :fewest_overdue))
    == [(:sold, 60, 1), (:sold, 10, 2), (:sold, 80, 1), (:logged_discard, 90, 1)]
}

test "an inferred batch stays apart from one that was logged at the same time" {
  expect assign(stock.rebuild([cook(5, 2), sale(5, 3)], 60), :fewest_overdue).batches == [
    Batch { cooked_at: 5, pieces: 2, origin: :logged },
    Batch { cooked_at: 5, pieces: 1, origin: :inferred },
  ]
}

test "every policy finds a piece for every removal" (
  samples: List<Sample>,
  hold: SmallHold,
  policy: Policy,
) {
  rebuilt = stock.rebuild(records_of(samples), hold)
  removals = assign(rebuilt, policy).removals
  expect removals.sum(removal => removal.pieces) == rebuilt.total().removed()
  expect removals.all(removal => removal.pieces > 0)
  expect removals.map(removal => removal.at).is_sorted()
}

test "no story has fewer overdue sales" (seed: u64, hold: SmallHold) {
  records = each(model.logs(seed))
  rebuilt = stock.rebuild(records, hold)
  overdue = waits(assign(rebuilt, :fewest_overdue))
    .sum(((fate, wait, pieces)) => if fate == :sold and wait > hold { pieces } else { 0 })
  stories = model.stories_as_shown(records, rebuilt)
  expect overdue == model.least(stories, story => story.count(piece => piece.is_overdue(hold)))
}
