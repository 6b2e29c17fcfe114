// Short ways to write records in tests, and small generated logs.
import ./stock { Event, Record, Time }

pub fn cook(at: Time, pieces: Int) -> Record { Record { at, event: :cook, pieces } }
pub fn sale(at: Time, pieces: Int) -> Record { Record { at, event: :sale, pieces } }
pub fn discard(at: Time, pieces: Int) -> Record { Record { at, event: :discard, pieces } }
pub fn count(at: Time, pieces: Int) -> Record { Record { at, event: :count, pieces } }

// The ranges are narrow, so that records often tie, and waits often equal the holding time.
pub type SmallTime = Int where 0 <= it <= 15
pub type SmallCount = Int where 0 <= it <= 4
pub type SmallHold = Int where 1 <= it <= 6
pub data Sample { at: SmallTime, event: Event, pieces: SmallCount }

// A log with unequal counts in one second is refused, so a count gives way to any that's larger.
pub fn Sample.gives_way_to(self, other: Sample) -> Bool {
  @event == :count and other.event == :count and @at == other.at and @pieces < other.pieces
}

pub fn records_of(samples: [Sample]) -> List<Record> {
  samples
    .filter(sample => not samples.any(other => sample.gives_way_to(other)))
    .map(sample => Record { at: sample.at, event: sample.event, pieces: sample.pieces })
}

// Adds up one kind of record, through the time `last`.
pub fn recorded(records: [Record], event: Event, last: Int) -> Int {
  records.sum(record => if record.event == event and record.at <= last { record.pieces } else { 0 })
}

pub fn counted(records: [Record], at: Int) -> Int? {
  Int((try records.first_where(record => record.event == :count and record.at == at)).pieces)
}

pub data Unlogged { cooked: Int = 0, missing: Int = 0 }

// The fewest unlogged pieces that the records need through the time `last`.
pub fn needed(records: [Record], last: Int) -> Unlogged {
  var found = Unlogged {}
  for time in 0..=last {
    logged = recorded(records, :cook, time)
      - recorded(records, :sale, time)
      - recorded(records, :discard, time)
    found.cooked = max(found.cooked, found.missing - logged + (counted(records, time) else 0))
    if counted(records, time) is some(pieces) { found.missing = logged + found.cooked - pieces }
  }

  found
}
