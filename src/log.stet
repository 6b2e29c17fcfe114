// A log's records, by product. Both the reports and the list get each product's stock from here.
import time
import ./daily { TimeOfDay }
import ./stock { Emptying, Record, Seconds, Stock, Time, rebuild }
import ./times { Zone }

pub type Log {
  pub readonly products: Map<Text, List<Record>> = Map(),
  pub readonly end: Time? = none,                  // The time of the latest record, of any product.
  pub readonly zone: Zone = :wall_clock,           // The zone of that record.
  pub readonly offsets: Set<time.Offset> = Set(),  // The UTC offsets of all the records.
}
  claim every _, records in @products {
    @end is some(end) and records.all(record => record.at <= end)
  }

pub fn Log.new() -> Log { Log {} }

pub fn Log.add(edit self, product: Str, record: Record, zone: Zone) {
  @extend_to(record.at, zone)
  if zone is :offset(minutes) { @offsets.add(minutes) }
  @products.get_or_insert(product, []).push(record)
}

// A tie goes to the larger offset, so that the order of the rows doesn't matter.
fn Log.extend_to(edit self, at: Time, zone: Zone) {
  if @end is some(end) and (at, zone.minutes_east()) <= (end, @zone.minutes_east()) { return }
  @end = at
  @zone = zone
}

// Where every product's history ends. It's only for a log that has a product.
pub fn Log.ends_at(self) -> Time { @end else panic("a log with a product has a latest record") }

// Rebuilds the stock from one product's records. `emptied` is when the case is emptied each day.
pub fn Log.stock_of(self, records: [Record], hold: Seconds, emptied: TimeOfDay?) -> Stock {
  end = @ends_at()
  rebuild(records, hold, emptied.map(at => Emptying { at, end }))
}
