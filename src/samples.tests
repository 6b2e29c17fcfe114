// Short ways to write records in tests, and small generated logs.
import ./stock { Event, Record, Time }

pub fn cook(at: Time, pieces: Int) -> Record { Record { at, event: :cook, pieces } }
pub fn sale(at: Time, pieces: Int) -> Record { Record { at, event: :sale, pieces } }
pub fn discard(at: Time, pieces: Int) -> Record { Record { at, event: :discard, pieces } }

// The ranges are narrow, so that records often tie, and waits often equal the holding time.
pub type SmallTime = Int where 0 <= it <= 15
pub type SmallCount = Int where 0 <= it <= 4
pub type SmallHold = Int where 1 <= it <= 6
pub data Sample { at: SmallTime, event: Event, pieces: SmallCount }

pub fn records_of(samples: [Sample]) -> List<Record> {
  samples.map(sample => Record { at: sample.at, event: sample.event, pieces: sample.pieces })
}

// Adds up one kind of record, through the time `last`.
pub fn recorded(records: [Record], event: Event, last: Int) -> Int {
  records.sum(record => if record.event == event and record.at <= last { record.pieces } else { 0 })
}
