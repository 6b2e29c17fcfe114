// Reads the CSV files that the command is given.
import csv
import time
import unicode
import ./log { Log }
import ./stock { Event, Pieces, Record, Seconds, Time }
import ./times { Zone }

pub data BadInput { line: Int, message: Text }

// A row with several faults is refused for the first that's checked here.
pub fn read_log(text: Str) -> Log {
  var log = Log(), seen = Seen {}
  each_row(text, ["time", "product", "event", "quantity"], row => {
    seen.check_store(row)
    (at, zone) = row.time()
    record = Record { at, event: row.event(), pieces: row.quantity() }
    seen.check_total(row, record.pieces)
    check_offset(row, zone, log)
    product = row.product()
    if record.event == :count { seen.check_count(row, product, record) }
    log.add(product, record, zone)
  })

  log
}

// What the rows so far have said that later ones have to fit.
type Seen { store: Text? = none, all_pieces: Int = 0, counts: Map<(Text, Time), Pieces> = Map() }

fn Seen.check_store(edit self, row: Row) {
  store = row.store() else return
  if @store is none { @store = store }
  if @store is some(first) and first != store {
    fail row.problem(
      "the log has two stores, \"{first}\" and \"{store}\": give each a log of its own"
    )
  }
}

// Every total that's made later is at most this sum, so none of them can overflow.
fn Seen.check_total(edit self, row: Row, pieces: Pieces) {
  @all_pieces = @all_pieces.checked_add(pieces)
    else fail row.problem("the quantities add up to more than {Int.max_value()}")
}

fn Seen.check_count(edit self, row: Row, product: Str, count: Record) {
  earlier = @counts.get_or_insert((product, count.at), count.pieces)
  if earlier != count.pieces {
    fail row.problem("\"{product}\" is counted as both {earlier} and {count.pieces} in one second")
  }
}

fn check_offset(row: Row, zone: Zone, log: Log) {
  if log.end is not none and (zone is :wall_clock) != (log.zone is :wall_clock) {
    fail row.problem("times with and without a UTC offset can't be mixed")
  }
}

// Reads each product's holding time.
pub fn read_holds(text: Str) -> Map<Text, Seconds> {
  var holds = Map<Text, Seconds>()
  each_row(text, ["product", "hold"], row => {
    product = row.product()
    hold = parse_hold(row.cell("hold"))
      else fail row.bad_cell("hold", "a time in whole seconds, above 0, such as 2h or 90m")
    if holds.has(product) { fail row.problem("\"{product}\" already has a holding time") }
    holds[product] = hold
  })

  holds
}

fn parse_hold(text: Str) -> Seconds? {
  seconds = try times.whole_seconds(try time.parse_duration(text))
  if seconds > 0 { seconds } else { none }
}

type Row { reader: read csv.Reader }

fn Row.cell(self, column: Str) -> Str {
  unicode.trim(@reader.get(column) else panic("each_row checked the header"))
}

fn Row.time(self) -> (Time, Zone) {
  times.parse(@cell("time")) else fail @bad_cell("time", "a time such as 2027-01-09 10:30")
}

fn Row.event(self) -> Event {
  Event.from_name(@cell("event").lower_ascii())
    else fail @bad_cell("event", "cook, sale, discard or count")
}

fn Row.quantity(self) -> Pieces {
  parse_pieces(@cell("quantity"))
    else fail @bad_cell("quantity", "a whole number of pieces, 0 or more")
}

fn parse_pieces(text: Str) -> Pieces? { Pieces.of(try text.to_int()) }

fn Row.product(self) -> Str {
  name = @cell("product")
  if name.is_empty() { fail @problem("the product is blank") }
  name
}

// Returns none if there's no such column, or the cell is blank.
fn Row.store(self) -> Str? {
  name = unicode.trim(try @reader.get("store"))
  if name.is_empty() { none } else { name }
}

fn Row.problem(self, message: Str) -> BadInput { BadInput { line: @reader.line, message } }

fn Row.bad_cell(self, column: Str, expected: Str) -> BadInput {
  @problem("the {column} is \"{@cell(column)}\", but should be {expected}")
}

fn each_row(text: Str, columns: [Str], handle: fn(Row) fails BadInput) fails BadInput {
  {
    var reader = csv.named_reader(text, ',')
    reader.rename_columns(name => unicode.trim(name).lower_ascii())
    for column in columns {
      if not reader.names.any(name => name == column) {
        fail BadInput { line: reader.line, message: "the header has no \"{column}\" column" }
      }
    }

    while reader.next() { handle(Row { reader }) }
  } catch csv.ParseError(e) {
    fail BadInput { line: e.line, message: "{e.kind.message()}" }
  }
}
