// Lists the overdue sales of all the products, so that the store can look up their receipts.
import printf
import ./daily { TimeOfDay }
import ./log { Log }
import ./overdue { flow_between, overdue_between }
import ./stock { Emptying, Seconds, Stock, Time, agrees, rebuild }
import ./story { Lot, is_possible, is_within }
import ./times { Zone }

// That many of the product's pieces that were sold in this second were overdue.
pub data Row { at: Time, product: Str, pieces: Int }

// That many of the sales in the product's summary are in no row. They're overdue, though no one
// second is certain to have them, or they're only suspect.
pub data Unlisted { product: Str, verdict: Verdict, pieces: Int }
pub type Verdict = overdue | suspect

pub data Receipts {
  rows: List<Row>,           // By time, and then by product.
  unlisted: List<Unlisted>,  // By product, with the overdue sales first.
}

pub fn find(
  log: Log,
  holds: Map<Text, Seconds>,
  lookback: Seconds,
  emptied: TimeOfDay?,
) -> Receipts {
  claim every row in result.rows { was_sold(row, log) }
  claim every row in result.rows { is_unavoidable(row, log, holds, lookback, emptied) }

  claim are_in_order(result.rows)

  var rows = List<Row>(), unlisted = List<Unlisted>()
  for product, records in log.products {
    invariant every row in rows { was_sold(row, log) and not _rest.has(row.product) }
    invariant every row in rows { is_unavoidable(row, log, holds, lookback, emptied) }

    stock = log.stock_of(records, holds[product], emptied)
    own = rows_of(product, stock, lookback)
    prove every row in own { was_sold(row, log) } by {
      prove agrees(stock.steps, records, row.at) and agrees(stock.steps, records, row.at + 1)
    }

    prove every row in own { is_unavoidable(row, log, holds, lookback, emptied) }
    rows.extend(own)

    totals = overdue.totals(stock, lookback)
    untimed = totals.overdue - own.sum(row => row.pieces)
    if untimed > 0 {
      unlisted.push(Unlisted { product, verdict: :overdue, pieces: untimed })
    }

    if totals.suspect > 0 {
      unlisted.push(Unlisted { product, verdict: :suspect, pieces: totals.suspect })
    }
  }

  put_in_order(edit rows)
  unlisted.sort_by(sales => sales.product)
  Receipts { rows, unlisted }
}

fn rows_of(product: Str, stock: Stock, lookback: Seconds) -> List<Row> {
  claim are_distinct(result)
  claim every row in result {
    row.product == product and 0 < row.pieces <= flow_between(stock.steps, :sold, row.at, row.at)
  }

  claim every row in result {
    every story: List<Lot>, end: Time {
      if is_possible(story, stock, end) and is_within(story, stock, lookback) {
        overdue_between(story, stock.hold, row.at, row.at) >= row.pieces
      }
    }
  }

  overdue.certain_seconds(stock, lookback)
    .map(second => Row { at: second.at, product, pieces: second.overdue })
}

fn put_in_order(edit rows: List<Row>) {
  proved require are_distinct(rows)
  claim are_in_order(rows) and is_permutation(rows, old rows)

  rows.sort_by(row => (row.at, row.product))
}

pub fn Unlisted.message(self) -> Text {
  sales = @pieces.with_noun("{@verdict.name} sale")
  name = printf.replace_control_chars(@product)
  reason = if @verdict == :overdue { ", at no certain second" } else { "" }
  "the list leaves out {sales} of \"{name}\"{reason}: see the report"
}

pub const header = "time,product,pieces\n"

pub fn Row.line(self, zone: Zone) -> Text { "{zone.format(@at)},{cell(@product)},{@pieces}\n" }

// The csv package isn't used, since it also quotes a name that starts with a byte-order mark.
fn cell(name: Str) -> Text {
  if name.find_in(needs_quotes) is none { name } else { "\"{name.replace("\"", "\"\"")}\"" }
}

const needs_quotes = ascii_set(",\"\r\n")

// What's promised

// The row has some pieces, and no more than the log has as sold in its second.
spec fn was_sold(row: Row, log: Log) -> Bool {
  records = log.products.get(row.product) else return false
  0 < row.pieces <= records.sum(record => {
    if record.event == :sale and record.at == row.at { record.pieces } else { 0 }
  })
}

// Whatever really happened, that many of the pieces that were sold in its second were overdue.
spec fn is_unavoidable(
  row: Row,
  log: Log,
  holds: Map<Text, Seconds>,
  lookback: Seconds,
  emptied: TimeOfDay?,
) -> Bool {
  records = log.products.get(row.product) else return false
  hold = holds.get(row.product) else return false
  end = log.end else return false
  if rebuild(records, hold, emptied.map(at => Emptying { at, end })) returns stock {
    every story: List<Lot> {
      if is_possible(story, stock, end) and is_within(story, stock, lookback) {
        overdue_between(story, hold, row.at, row.at) >= row.pieces
      }
    }
  }
}

// They're by time and then by product, and no two are for the same sales.
spec fn are_in_order(rows: [Row]) -> Bool {
  every i in 0..rows.size {
    every j in 0..i {
      (rows[j].at, rows[j].product) < (rows[i].at, rows[i].product)
    }
  }
}

spec fn are_distinct(rows: [Row]) -> Bool {
  every i in 0..rows.size {
    every j in 0..i {
      rows[j].at != rows[i].at or rows[j].product != rows[i].product
    }
  }
}
