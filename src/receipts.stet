// Lists the overdue sales of all the products, so that the store can look up their receipts.
import printf
import ./daily { TimeOfDay }
import ./input { Log }
import ./overdue
import ./stock { Emptying, Seconds, Time, rebuild }
import ./times { Zone }

// That many of the product's pieces that were sold in this second were overdue.
pub data Row { at: Time, product: Str, pieces: Int }

// That many of the overdue sales in the product's summary are in no row, as no one second is
// certain to have them.
pub data Unlisted { product: Str, pieces: Int }

pub data Receipts {
  rows: List<Row>,           // By time, and then by product.
  unlisted: List<Unlisted>,  // By product.
}

pub fn find(
  log: Log,
  holds: Map<Text, Seconds>,
  lookback: Seconds,
  emptied: TimeOfDay?,
) -> Receipts {
  var rows = List<Row>(), unlisted = List<Unlisted>()
  for product, records in log.products {
    end = log.end else panic("a log with a product has a latest record")
    stock = rebuild(records, holds[product], emptied.map(at => Emptying { at, end }))
    seconds = overdue.certain_seconds(stock, lookback)
    for second in seconds {
      rows.push(Row { at: second.from, product, pieces: second.overdue() })
    }

    pieces = overdue.fewest(stock, lookback) - seconds.sum(second => second.overdue())
    if pieces > 0 { unlisted.push(Unlisted { product, pieces }) }
  }

  rows.sort_by(row => (row.at, row.product))
  unlisted.sort_by(sales => sales.product)
  Receipts { rows, unlisted }
}

pub fn Unlisted.message(self) -> Text {
  sales = @pieces.with_noun("overdue sale", "overdue sales")
  name = printf.replace_control_chars(@product)
  "the list leaves out {sales} of \"{name}\", at no certain second: see the report"
}

pub const header = "time,product,pieces\n"

pub fn Row.line(self, zone: Zone) -> Text { "{zone.format(@at)},{cell(@product)},{@pieces}\n" }

// The csv package isn't used, since it also quotes a name that starts with a byte-order mark.
fn cell(name: Str) -> Text {
  if name.find_in(needs_quotes) is none { name } else { "\"{name.replace("\"", "\"\"")}\"" }
}

const needs_quotes = ascii_set(",\"\r\n")
