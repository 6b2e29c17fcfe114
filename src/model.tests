// A slow model to test against. It labels every piece, and lists every way that a tiny log's pieces
// could have left the case. It calls none of the program's logic.
import random
import ./samples { cook, discard, sale }
import ./stock { Record, Stock }

pub const last_time = 12

// Up to six pieces go in and up to six come out, mostly in that order. Half of the logs have a
// record for each piece, and the rest have records of up to four pieces, or of none.
pub fn tiny_log(seed: u64) -> List<Record> {
  var rng = random.new(seed), records = List<Record>()
  is_grouped = rng.below(2) == 0
  for pieces in quantities(edit rng, is_grouped) {
    records.push(cook(rng.below(last_time - 3), pieces))
  }

  for pieces in quantities(edit rng, is_grouped) {
    at = max(rng.below(last_time + 1), rng.below(last_time + 1))
    records.push(if rng.below(3) == 0 { discard(at, pieces) } else { sale(at, pieces) })
  }

  records
}

fn quantities(edit rng: random.Rng, is_grouped: Bool) -> List<Int> {
  var left = rng.below(7), found = List<Int>()
  while left > 0 {
    pieces = if is_grouped { min(rng.below(5), left) } else { 1 }
    found.push(pieces)
    left -= pieces
  }

  found
}

pub type Ending = sold | discarded | remaining

// A piece that remains counts as leaving at `last_time`.
pub data Piece { cooked_at: Int, left_at: Int, ending: Ending }

pub fn Piece.wait(self) -> Int { @left_at - @cooked_at }
pub fn Piece.is_overdue(self, hold: Int) -> Bool { @ending == :sold and @wait() > hold }

// Every story of a tiny log, given when each of its unlogged pieces was cooked.
pub fn stories(records: [Record], unlogged: [Int]) -> List<List<Piece>> {
  pieces = records.flat_map(record => List.filled(record.pieces, Record { ..record, pieces: 1 }))
  cooked = pieces.filter(piece => piece.event == :cook).map(piece => Int(piece.at))
  removals = pieces.filter(piece => piece.event != :cook).sorted_by(piece => piece.at)
  endings_of((cooked + unlogged).sorted(), removals)
}

// Every story with the fewest unlogged pieces, which may have been cooked at any time.
pub fn stories_with_any_timing(records: [Record]) -> List<List<Piece>> {
  var earliest = List<Int>()
  loop {
    found = stories_no_earlier_than(records, earliest)
    if not found.is_empty() { return found }
    earliest.push(0)
  }
}

// Every story that has one unlogged piece for each of these rising times, cooked then or later.
pub fn stories_no_earlier_than(records: [Record], earliest: [Int]) -> List<List<Piece>> {
  var timings: List<List<Int>> = [[]]
  for limit in earliest {
    var longer = List<List<Int>>()
    for timing in timings {
      for at in max(timing.last() else 0, limit)..=last_time { longer.push(timing + [at]) }
    }

    timings = longer
  }

  timings.flat_map(unlogged => stories(records, unlogged))
}

fn endings_of(cooked: [Int], removals: [Record]) -> List<List<Piece>> {
  removal = removals.first() else return [
    cooked.map(cooked_at => Piece { cooked_at, left_at: last_time, ending: :remaining }),
  ]

  ending: Ending = if removal.event == :sale { :sold } else { :discarded }
  var found = List<List<Piece>>()
  for index, cooked_at in cooked {
    is_repeat = index > 0 and cooked[index - 1] == cooked_at
    if cooked_at > removal.at or is_repeat { continue }
    for rest in endings_of(cooked[..index] + cooked[index + 1..], removals[1..]) {
      found.push(rest + [Piece { cooked_at, left_at: removal.at, ending }])
    }
  }

  found
}

// The time that the rebuilt stock gives to each inferred piece.
pub fn inferred_times(stock: Stock) -> List<Int> {
  stock.steps.flat_map(step => List.filled(step.change.inferred, Int(step.at)))
}

pub fn least(stories: [List<Piece>], measure: fn([Piece]) -> Int) -> Int {
  stories.map(story => measure(story)).min() else panic("a log has at least one story")
}
