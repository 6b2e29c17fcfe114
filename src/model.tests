// A slow model to test against. It labels every piece, and lists every way that a tiny log's pieces
// could have left the case. It calls none of the program's logic.
import random
import ./samples { cook, count, discard, recorded, sale }
import ./stock { Event, Record, Stock }

pub const last_time = 12

// Up to six pieces go in and up to six come out, mostly in that order. Half of the logs have a
// record for each piece, and the rest have records of up to four pieces, or of none.
pub fn tiny_log(seed: u64) -> List<Record> {
  var rng = random.new(seed), records = List<Record>()
  is_grouped = rng.below(2) == 0
  for pieces in quantities(edit rng, is_grouped) {
    records.push(cook(rng.below(last_time - 3), pieces))
  }

  for pieces in quantities(edit rng, is_grouped) {
    at = max(rng.below(last_time + 1), rng.below(last_time + 1))
    records.push(if rng.below(3) == 0 { discard(at, pieces) } else { sale(at, pieces) })
  }

  records
}

fn quantities(edit rng: random.Rng, is_grouped: Bool) -> List<Int> {
  var left = rng.below(7), found = List<Int>()
  while left > 0 {
    pieces = if is_grouped { min(rng.below(5), left) } else { 1 }
    found.push(pieces)
    left -= pieces
  }

  found
}

// Up to five pieces, counted truly at up to three times. Up to two of them weren't logged as they
// went in, and up to two as they came out.
pub fn counted_log(seed: u64) -> List<Record> {
  var rng = random.new(seed), records = List<Record>(), stays = List<(Int, Int)>()
  for piece in 0..1 + rng.below(5) {
    cooked_at = rng.below(last_time - 1)
    left_at = cooked_at + rng.below(last_time + 2 - cooked_at)
    stays.push((cooked_at, left_at))
    if piece % 3 != 1 or rng.below(4) == 0 { records.push(cook(cooked_at, 1)) }
    if left_at > last_time or (piece < 3 and piece != 1 and rng.below(2) == 0) { continue }
    records.push(if rng.below(4) == 0 { discard(left_at, 1) } else { sale(left_at, 1) })
  }

  for _ in 0..1 + rng.below(3) {
    at = rng.below(last_time + 1)
    records.push(count(at, stays.count(((cooked_at, left_at)) => cooked_at <= at < left_at)))
  }

  records
}

pub fn logs(seed: u64) -> List<List<Record>> { [tiny_log(seed), counted_log(seed)] }

pub type Outcome = sold | logged_discard | missing | remaining

// A piece that remains counts as leaving at `last_time`.
pub data Piece { cooked_at: Int, left_at: Int, outcome: Outcome }

pub fn Piece.wait(self) -> Int { @left_at - @cooked_at }
pub fn Piece.is_overdue(self, hold: Int) -> Bool { @outcome == :sold and @wait() > hold }

data Exit { at: Int, outcome: Outcome }

// Every story of a tiny log that agrees with its counts, given when each unlogged piece was cooked,
// and when each missing piece left. That's in half seconds, with a count in the middle of its
// second.
fn stories(records: [Record], unlogged: [Int], missing: [Int]) -> List<List<Piece>> {
  for record in records {
    if record.event != :count { continue }
    in_case = recorded(records, :cook, record.at)
      + unlogged.count(at => at <= record.at)
      - recorded(records, :sale, record.at)
      - recorded(records, :discard, record.at)
      - missing.count(half => half <= 2 * record.at)
    if in_case != record.pieces { return [] }
  }

  exits = times_of(records, :sale).map(at => Exit { at, outcome: :sold })
    + times_of(records, :discard).map(at => Exit { at, outcome: :logged_discard })
    + missing.map(half => Exit { at: half / 2, outcome: :missing })
  outcomes_of((times_of(records, :cook) + unlogged).sorted(), exits.sorted_by(exit => exit.at))
}

fn times_of(records: [Record], event: Event) -> List<Int> {
  records
    .filter(record => record.event == event)
    .flat_map(record => List.filled(record.pieces, Int(record.at)))
}

// Every story whose unlogged pieces were cooked, and whose missing ones left, when they're shown.
pub fn stories_as_shown(records: [Record], stock: Stock) -> List<List<Piece>> {
  missing = stock.steps.flat_map(step => List.filled(step.change.missing, 2 * step.at))
  stories(records, inferred_times(stock), missing)
}

// Every story with the fewest unlogged and missing pieces, which may have come and gone at any
// time.
pub fn stories_with_any_timing(records: [Record]) -> List<List<Piece>> {
  has_count = records.any(record => record.event == :count)
  var pieces = 0
  loop {
    for missing in 0..=if has_count { pieces } else { 0 } {
      found = stories_no_earlier_than(records, List.filled(pieces - missing, 0), missing)
      if not found.is_empty() { return found }
    }

    pieces += 1
  }
}

// Every story whose unlogged pieces were cooked at most `lookback` before they're shown.
pub fn stories_within(records: [Record], stock: Stock, lookback: Int) -> List<List<Piece>> {
  earliest = inferred_times(stock).map(shown => shown - lookback)
  stories_no_earlier_than(records, earliest, stock.total().missing)
}

// Every story that has one unlogged piece for each of these rising times, cooked then or later.
fn stories_no_earlier_than(records: [Record], earliest: [Int], missing: Int) -> List<List<Piece>> {
  losses = timings(List.filled(missing, 0), 2 * last_time)
  timings(earliest, last_time)
    .flat_map(unlogged => losses.flat_map(halves => stories(records, unlogged, halves)))
}

// Every rising list of times through `last`, in which each is at least its limit.
fn timings(limits: [Int], last: Int) -> List<List<Int>> {
  var found: List<List<Int>> = [[]]
  for limit in limits {
    var longer = List<List<Int>>()
    for timing in found {
      for at in max(timing.last() else 0, limit)..=last { longer.push(timing + [at]) }
    }

    found = longer
  }

  found
}

fn outcomes_of(cooked: [Int], exits: [Exit]) -> List<List<Piece>> {
  exit = exits.first() else return [
    cooked.map(cooked_at => Piece { cooked_at, left_at: last_time, outcome: :remaining }),
  ]

  var found = List<List<Piece>>()
  for index, cooked_at in cooked {
    is_repeat = index > 0 and cooked[index - 1] == cooked_at
    if cooked_at > exit.at or is_repeat { continue }
    for rest in outcomes_of(cooked[..index] + cooked[index + 1..], exits[1..]) {
      found.push(rest + [Piece { cooked_at, left_at: exit.at, outcome: exit.outcome }])
    }
  }

  found
}

// The time that the rebuilt stock gives to each inferred piece.
pub fn inferred_times(stock: Stock) -> List<Int> {
  stock.steps.flat_map(step => List.filled(step.change.inferred, Int(step.at)))
}

pub fn least(stories: [List<Piece>], measure: fn([Piece]) -> Int) -> Int {
  stories.map(story => measure(story)).min() else panic("a log has at least one story")
}
