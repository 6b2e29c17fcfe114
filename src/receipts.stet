// Lists the overdue sales of all the products, so that the store can look up their receipts.
import ./daily { TimeOfDay }
import ./input { Log }
import ./overdue
import ./stock { Emptying, Seconds, Time, rebuild }
import ./times { Zone }

// That many of the product's pieces that were sold in this second were overdue.
pub data Row { at: Time, product: Str, pieces: Int }

// The rows are in time order, and then in the order of their names.
pub fn list(
  log: Log,
  holds: Map<Text, Seconds>,
  lookback: Seconds,
  emptied: TimeOfDay?,
) -> List<Row> {
  var rows = List<Row>()
  for product, records in log.products {
    end = log.end else panic("a log with a product has a latest record")
    stock = rebuild(records, holds[product], emptied.map(at => Emptying { at, end }))
    for second in overdue.certain_seconds(stock, lookback) {
      rows.push(Row { at: second.from, product, pieces: second.overdue() })
    }
  }

  rows.sort_by(row => (row.at, row.product))
  rows
}

pub const header = "time,product,pieces\n"

pub fn Row.line(self, zone: Zone) -> Text { "{zone.format(@at)},{cell(@product)},{@pieces}\n" }

// The csv package isn't used, since it also quotes a name that starts with a byte-order mark.
fn cell(name: Str) -> Text {
  if name.find_in(needs_quotes) is none { name } else { "\"{name.replace("\"", "\"\"")}\"" }
}

const needs_quotes = ascii_set(",\"\r\n")
