// Reads the CSV files that the command is given.
import csv
import time
import unicode
import ./log { Log }
import ./stock { Event, Pieces, Record, Seconds, Time }
import ./times { Zone }

pub data BadInput { line: Int, message: Text }

pub fn read_log(text: Str) -> Log {
  var log = Log(), all_pieces = 0, counts = Map<(Text, Time), Pieces>()
  var first_store: Text? = none
  each_row(text, ["time", "product", "event", "quantity"], row => {
    if row.store() is some(store) {
      if first_store is none { first_store = store }
      if first_store is some(first) and first != store {
        fail row.problem(
          "the log has two stores, \"{first}\" and \"{store}\": give each a log of its own"
        )
      }
    }

    (at, zone) = times.parse(row.cell("time"))
      else fail row.bad_cell("time", "a time such as 2027-01-09 10:30")
    event = Event.from_name(row.cell("event").lower_ascii())
      else fail row.bad_cell("event", "cook, sale, discard or count")
    pieces = parse_pieces(row.cell("quantity"))
      else fail row.bad_cell("quantity", "a whole number of pieces, 0 or more")

    // Every total that's made later is at most this sum, so none of them can overflow.
    all_pieces = all_pieces.checked_add(pieces)
      else fail row.problem("the quantities add up to more than {Int.max_value()}")

    if log.end is not none and (zone is :wall_clock) != (log.zone is :wall_clock) {
      fail row.problem("times with and without a UTC offset can't be mixed")
    }

    product = row.product()
    if event == :count {
      earlier = counts.get_or_insert((product, at), pieces)
      if earlier != pieces {
        fail row.problem("\"{product}\" is counted as both {earlier} and {pieces} in one second")
      }
    }

    log.add(product, Record { at, event, pieces }, zone)
  })

  log
}

fn parse_pieces(text: Str) -> Pieces? { Pieces.of(try text.to_int()) }

// Reads each product's holding time.
pub fn read_holds(text: Str) -> Map<Text, Seconds> {
  var holds = Map<Text, Seconds>()
  each_row(text, ["product", "hold"], row => {
    product = row.product()
    hold = parse_hold(row.cell("hold"))
      else fail row.bad_cell("hold", "a time in whole seconds, above 0, such as 2h or 90m")
    if holds.has(product) { fail row.problem("\"{product}\" already has a holding time") }
    holds[product] = hold
  })

  holds
}

fn parse_hold(text: Str) -> Seconds? {
  seconds = try times.whole_seconds(try time.parse_duration(text))
  if seconds > 0 { seconds } else { none }
}

type Row { reader: read csv.Reader }

fn Row.cell(self, column: Str) -> Str {
  unicode.trim(@reader.get(column) else panic("each_row checked the header"))
}

fn Row.product(self) -> Str {
  name = @cell("product")
  if name.is_empty() { fail @problem("the product is blank") }
  name
}

// Returns none if there's no such column, or the cell is blank.
fn Row.store(self) -> Str? {
  name = unicode.trim(try @reader.get("store"))
  if name.is_empty() { none } else { name }
}

fn Row.problem(self, message: Str) -> BadInput { BadInput { line: @reader.line, message } }

fn Row.bad_cell(self, column: Str, expected: Str) -> BadInput {
  @problem("the {column} is \"{@cell(column)}\", but should be {expected}")
}

fn each_row(text: Str, columns: [Str], handle: fn(Row) fails BadInput) fails BadInput {
  {
    var reader = csv.named_reader(text, ',')
    reader.rename_columns(name => unicode.trim(name).lower_ascii())
    for column in columns {
      if not reader.names.any(name => name == column) {
        fail BadInput { line: reader.line, message: "the header has no \"{column}\" column" }
      }
    }

    while reader.next() { handle(Row { reader }) }
  } catch csv.ParseError(e) {
    fail BadInput { line: e.line, message: "{e.kind.message()}" }
  }
}
