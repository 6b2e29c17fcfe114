// Writes a product's history for a person: its totals, and then what was found, in time order.
import printf
import ./history { History }
import ./overdue
import ./overlap { Overlap }
import ./spells { EmptySpell, Overstay }
import ./stock { Flows, Step, Stock, Time }
import ./times { Zone, format_length }
import ./waits { Bounds }

data Finding { at: Time, label: Str, detail: Text }

const label_width = 8

pub fn render(history: History, zone: Zone) -> Text {
  claim result.contains(pieces_line(history.stock.total()))
  claim every step in history.stock.steps {
    if step.change.inferred > 0 {
      result.contains(inferred_line(step.at, batch_detail(history.stock, step), zone))
    }
  }

  var text = summary(history)
  found = findings(history, zone).sorted_by(finding => finding.at)
  for index, finding in found {
    invariant every i in 0..index {
      if is_inferred(found[i]) {
        text.contains(inferred_line(found[i].at, found[i].detail, zone))
      }
    }

    line = "  {zone.format(finding.at)}  {finding.label.pad_end(label_width)}  {finding.detail}\n"
    prove if is_inferred(finding) { line == inferred_line(finding.at, finding.detail, zone) }

    text.add(line)
  }

  text
}

fn summary(history: History) -> Text {
  claim result.contains(pieces_line(history.stock.total()))

  name = printf.replace_control_chars(history.product)
  total = history.stock.total()
  var text = "{name} (holding time {format_length(history.stock.hold)})\n"
  spec start = text.size
  text.add("  Pieces: {total.cooked} cooked + {total.inferred} inferred")
  missing = if total.missing > 0 { " ({total.missing} missing)" } else { "" }
  text.add(" = {total.sold} sold + {total.discarded} discarded{missing}")
  text.add(" + {total.remaining()} remaining\n")
  spec opening = text
  prove appears_at(opening, pieces_line(total), start)
  if history.waits.mean_until_sold is some(mean) {
    text.add(
      "  Mean wait until sold: {range(mean)}{caveat(total.inferred > 0, assumes_missing: false)}\n"
    )
  }

  if history.waits.longest_stay is some(stay) {
    text.add("  Longest stay: {range(stay)}{caveat(total.inferred > 0, total.missing > 0)}\n")
  }

  text.add("  Overdue sales: {overdue_summary(history)}\n")
  if total.discarded > 0 {
    text.add("  Waste from overlaps: an estimated {history.overlap_waste()}")
    text.add(" of {total.discarded} discarded\n")
  }

  text
}

// What a bound on waiting takes for granted about the pieces that nobody logged.
table caveat(assumes_inferred: Bool, assumes_missing: Bool) -> Str {
  false | false => ""
  true  | false => ", if the inferred batches were cooked when shown"
  false | true  => ", if the missing pieces left when shown"
  true  | true  => ", if the inferred batches were cooked when shown and the missing pieces left when shown"
}

fn overdue_summary(history: History) -> Text {
  if history.overdue_windows.is_empty() { return "none, as every sale can have been in time" }
  var text = if history.overdue > 0 { "at least {history.overdue}" } else { "none for certain" }
  untimed = history.overdue - history.overdue_windows.sum(window => window.overdue())
  if untimed > 0 { text.add(" ({untimed} at no certain time)") }
  if history.suspect > 0 { text.add(", and {history.suspect} suspect") }
  text
}

fn findings(history: History, zone: Zone) -> List<Finding> {
  claim every step in history.stock.steps { lists_inferred(result, history.stock, step) }

  var found = List<Finding>()
  for index, step in history.stock.steps {
    invariant every i in 0..index { lists_inferred(found, history.stock, history.stock.steps[i]) }

    if step.change.inferred > 0 { found.push(inferred_finding(history.stock, step)) }
  }

  for step in history.stock.steps {
    if step.change.missing > 0 { found.push(missing_finding(step)) }
  }

  for window in history.overdue_windows { found.push(overdue_finding(window, zone)) }
  for spell in history.empty_spells { found.push(empty_finding(spell)) }
  for overstay in history.overstays { found.push(overstay_finding(overstay)) }
  for overlap in history.overlaps { found.push(overlap_finding(overlap)) }

  found
}

fn inferred_finding(stock: Stock, step: Step) -> Finding {
  needed = stock.needed_at(step)
  certain = if needed == step.change.inferred { " was" } else { ", with at least {needed}" }
  detail = "an unlogged batch of {pieces(step.change.inferred)}{certain} cooked by this time"
  Finding { at: step.at, label: "inferred", detail }
}

fn missing_finding(step: Step) -> Finding {
  detail = "{pieces(step.change.missing)} left the case unlogged by this time"
  Finding { at: step.at, label: "missing", detail }
}

fn empty_finding(spell: EmptySpell) -> Finding {
  bound = if spell.may_be_shorter() { "up to " } else { "" }
  length = "{bound}{format_length(spell.to - spell.from)}"
  detail = match spell.ended_by {
    :logged_batch => "for {length}"
    :inferred_batch => "for {length}, until an inferred batch"
    :end_of_log => "for {length}, until the log ends"
    :closing => "for {length}, until closing"
  }

  Finding { at: spell.from, label: "empty", detail }
}

fn overstay_finding(overstay: Overstay) -> Finding {
  length = format_length(overstay.to - overstay.from)
  detail =
    "for {length}, something was past the holding time (peak: at least {pieces(overstay.pieces)})"
  Finding { at: overstay.from, label: "too old", detail }
}

fn overdue_finding(window: overdue.Window, zone: Zone) -> Finding {
  when = if window.from == window.to { "" } else { " through {zone.format(window.to)}" }
  inferred = if window.inferred > 0 { " + {window.inferred} inferred" } else { "" }
  evidence = "{window.sold} sold{when}, with {window.cooked}{inferred} fresh to sell"
  excuse = "unless a later inferred batch was cooked by then"
  if window.overdue() == 0 {
    detail = "{evidence}: {window.suspect()} overdue, {excuse}"
    return Finding { at: window.from, label: "suspect", detail }
  }

  more = if window.suspect() > 0 { ", and {window.suspect()} more {excuse}" } else { "" }
  detail = "{evidence}: at least {window.overdue()} overdue{more}"
  Finding { at: window.from, label: "overdue", detail }
}

fn overlap_finding(overlap: Overlap) -> Finding {
  detail =
    "a batch went in on top of {pieces(overlap.older_pieces)}, wasting about {overlap.wasted}"
  Finding { at: overlap.at, label: "overlap", detail }
}

fn range(bounds: Bounds) -> Text {
  if bounds.least == bounds.most { return format_length(bounds.least) }
  "{format_length(bounds.least)} to {format_length(bounds.most)}"
}

fn pieces(number: Int) -> Text { number.with_noun("piece", "pieces") }

// What's promised

spec fn pieces_line(total: Flows) -> [u8] {
  remaining = total.cooked + total.inferred - total.sold - total.discarded
  missing = if total.missing == 0 { "" } else { " ({total.missing} missing)" }
  "  Pieces: {total.cooked} cooked + {total.inferred} inferred"
    + " = {total.sold} sold + {total.discarded} discarded{missing} + {remaining} remaining\n"
}

spec fn inferred_line(at: Time, detail: [u8], zone: Zone) -> [u8] {
  "  {zone.format(at)}  inferred  " + detail + "\n"
}

spec fn batch_detail(stock: Stock, step: Step) -> [u8] {
  needed = stock.needed_at(step)
  if needed == step.change.inferred {
    "an unlogged batch of {pieces(needed)} was cooked by this time"
  } else {
    "an unlogged batch of {pieces(step.change.inferred)}, with at least {needed} cooked by this time"
  }
}

spec fn is_inferred(finding: Finding) -> Bool { finding.label == "inferred" }

spec fn lists_inferred(found: [Finding], stock: Stock, step: Step) -> Bool {
  step.change.inferred == 0 or found.any(finding => {
    is_inferred(finding) and finding.at == step.at and finding.detail == batch_detail(stock, step)
  })
}
