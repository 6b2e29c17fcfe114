// Writes a product's history for a person: its totals, and then what was found, in time order.
import printf
import ./history { History }
import ./stock { Time }
import ./times { Zone, format_length }

data Finding { at: Time, label: Str, detail: Text }

const label_width = 8

pub fn render(history: History, zone: Zone) -> Text {
  name = printf.replace_control_chars(history.product)
  total = history.stock.total()
  var text = "{name} (holding time {format_length(history.stock.hold)})\n"
  text.add("  Pieces: {total.cooked} cooked + {total.inferred} inferred")
  text.add(" = {total.sold} sold + {total.discarded} discarded + {total.remaining()} remaining\n")

  for finding in findings(history).sorted_by(finding => finding.at) {
    text.add(
      "  {zone.format(finding.at)}  {finding.label.pad_end(label_width)}  {finding.detail}\n"
    )
  }

  text
}

fn findings(history: History) -> List<Finding> {
  var found = List<Finding>()
  for step in history.stock.steps {
    if step.change.inferred == 0 { continue }
    detail = "an unlogged batch of {pieces(step.change.inferred)} was cooked by this time"
    found.push(Finding { at: step.at, label: "inferred", detail })
  }

  found
}

fn pieces(count: Int) -> Text { count.with_noun("piece", "pieces") }
