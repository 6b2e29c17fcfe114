// The report that --json prints.
import server/scenarios
import ../main {
  Product, Report, Rows, Totals, lines_with, log_of, log_of_rows, minute_of, printed, reports_in,
  run_on, with_tool,
}
import ../overdue { totals, unlimited_lookback }
import ../samples { SmallHold, counted, needed, recorded, records_of }
import ../stock { Record }

const last_minute = 15

fn Report.added(self, origin: Str, last: Int) -> Int {
  @batches
    .filter(batch => batch.origin == origin and minute_of(batch.cooked_at) <= last)
    .sum(batch => batch.pieces)
}

fn Report.removed(self, fate: Str, last: Int) -> Int {
  @example_assignment
    .filter(removal => removal.fate == fate and minute_of(removal.at) <= last)
    .sum(removal => removal.pieces)
}

fn expect_recorded_pieces(report: Report, records: [Record], hold: SmallHold) {
  for minute in 0..=last_minute {
    cooked = recorded(records, :cook, minute)
    sold = recorded(records, :sale, minute)
    discarded = recorded(records, :discard, minute)
    missing = needed(records, minute).missing
    expect report.added("logged", minute) == cooked
    expect report.removed("sold", minute) == sold
    expect report.removed("discarded", minute) == discarded
    expect report.removed("missing", minute) == missing

    departures = report.departures.filter(departure => minute_of(departure.at) <= minute)
    expect departures.sum(departure => departure.discarded) == discarded + missing
    expect departures.sum(departure => departure.missing) == missing

    in_case = cooked + report.added("inferred", minute) - sold - discarded - missing
    expect in_case == (counted(records, minute) else in_case)
    expect (report.stock.last_where(level => minute_of(level.at) <= minute)?.pieces else 0)
      == in_case
  }

  expect report.stock.map(level => minute_of(level.at))
    == Set.of(records.map(record => Int(record.at))).keys().sorted()

  unlogged = needed(records, last_minute)
  expect report.added("inferred", last_minute) == unlogged.cooked
  overdue = totals(stock.rebuild(records, hold), unlimited_lookback).overdue
  expect report.totals == Totals {
    cooked: report.added("logged", last_minute),
    inferred: unlogged.cooked,
    sold: report.removed("sold", last_minute),
    discarded: report.removed("discarded", last_minute) + unlogged.missing,
    missing: unlogged.missing,
    remaining: report.batches.sum(batch => batch.remaining),
    overdue,
    suspect: report.overdue_windows.sum(window => window.overdue + window.suspect) - overdue,
  }
}

fn expect_balanced_batches(report: Report) {
  for index, batch in report.batches {
    removals = report.example_assignment.filter(removal => removal.batch == batch.id)
    expect batch.id == index and batch.remaining >= 0
    expect batch.pieces == batch.remaining + removals.sum(removal => removal.pieces)
    for removal in removals {
      minutes = minute_of(removal.at) - minute_of(batch.cooked_at)
      expect minutes >= 0 and removal.wait_seconds == 60 * minutes
      expect removal.origin == batch.origin
    }
  }
}

test "--json gives the whole history" with scenarios {
  rows = [
    "10:00,wings,cook,1",
    "10:20,wings,cook,3",
    "10:30,wings,sale,2",
    "11:30,wings,sale,1",
    "11:40,wings,discard,1",
    "12:00,wings,sale,1",
    "12:00,rolls,cook,0",
  ]
  expected = """
    \{"product":"rolls","hold_seconds":3600,"totals":\{"cooked":0,"inferred":0,"sold":0,
    "discarded":0,"missing":0,"remaining":0,"overdue":0,"suspect":0,"overlap_waste":0},
    "mean_wait_until_sold_seconds":null,"longest_stay_seconds":null,"batches":[],
    "stock":[\{"at":"12:00","pieces":0}],"departures":[],"example_assignment":[],
    "overdue_windows":[],"empty_spells":[],"overstays":[],"overlaps":[]}
    \{"product":"wings","hold_seconds":3600,"totals":\{"cooked":4,"inferred":1,"sold":4,
    "discarded":1,"missing":0,"remaining":0,"overdue":1,"suspect":0,"overlap_waste":1},
    "mean_wait_until_sold_seconds":\{"least":1350,"most":1650},
    "longest_stay_seconds":\{"least":4800,"most":6000},
    "batches":[\{"id":0,"origin":"logged","cooked_at":"10:00","pieces":1,"remaining":0},
    \{"id":1,"origin":"logged","cooked_at":"10:20","pieces":3,"remaining":0},
    \{"id":2,"origin":"inferred","cooked_at":"12:00","pieces":1,"remaining":0}],
    "stock":[\{"at":"10:00","pieces":1},\{"at":"10:20","pieces":4},\{"at":"10:30","pieces":2},
    \{"at":"11:30","pieces":1},\{"at":"11:40","pieces":0},\{"at":"12:00","pieces":0}],
    "departures":[\{"at":"10:30","sold":2,"discarded":0,"missing":0,"wait_seconds":\{"least":600,"most":1800}},
    \{"at":"11:30","sold":1,"discarded":0,"missing":0,"wait_seconds":\{"least":4200,"most":5400}},
    \{"at":"11:40","sold":0,"discarded":1,"missing":0,"wait_seconds":\{"least":4800,"most":6000}},
    \{"at":"12:00","sold":1,"discarded":0,"missing":0,"wait_seconds":\{"least":0,"most":0}}],
    "example_assignment":[
    \{"at":"10:30","fate":"sold","pieces":1,"batch":0,"origin":"logged","wait_seconds":1800},
    \{"at":"10:30","fate":"sold","pieces":1,"batch":1,"origin":"logged","wait_seconds":600},
    \{"at":"11:30","fate":"sold","pieces":1,"batch":1,"origin":"logged","wait_seconds":4200},
    \{"at":"11:40","fate":"discarded","pieces":1,"batch":1,"origin":"logged","wait_seconds":4800},
    \{"at":"12:00","fate":"sold","pieces":1,"batch":2,"origin":"inferred","wait_seconds":0}],
    "overdue_windows":[
    \{"from":"11:30","to":"11:30","sold":1,"cooked":0,"inferred":0,"overdue":0,"suspect":1}],
    "empty_spells":[\{"from":"11:40","to":"12:00","ended_by":"inferred_batch"}],
    "overstays":[\{"from":"11:20","to":"11:40","pieces":2}],
    "overlaps":[\{"at":"10:20","batch":1,"older_pieces":1,"wasted":1}]}
    """
  with_tool(() => {
    lines = lines_with("product", printed(log_of(rows), "--hold 1h --json"))
    expect lines.size == 2

    // The date and the seconds are left out, to keep the expected text short.
    expect lines.join("").replace("2027-01-09T", "").replace(`:00"`, `"`)
      == expected.replace("\n", "")
  })
}

test "--json labels the missing pieces, and includes them in the discards" with scenarios {
  rows = [
    "08:00,karaage,cook,2", "09:00,karaage,cook,2", "09:30,karaage,sale,1", "10:00,karaage,count,0",
    "10:00,karaage,discard,1",
  ]
  expected = """
    \{"product":"karaage","hold_seconds":7200,"totals":\{"cooked":4,"inferred":0,"sold":1,
    "discarded":3,"missing":2,"remaining":0,"overdue":0,"suspect":0,"overlap_waste":1},
    "mean_wait_until_sold_seconds":\{"least":1800,"most":5400},
    "longest_stay_seconds":\{"least":7200,"most":7200},
    "batches":[\{"id":0,"origin":"logged","cooked_at":"08:00","pieces":2,"remaining":0},
    \{"id":1,"origin":"logged","cooked_at":"09:00","pieces":2,"remaining":0}],
    "stock":[\{"at":"08:00","pieces":2},\{"at":"09:00","pieces":4},\{"at":"09:30","pieces":3},
    \{"at":"10:00","pieces":0}],"departures":[
    \{"at":"09:30","sold":1,"discarded":0,"missing":0,"wait_seconds":\{"least":1800,"most":5400}},
    \{"at":"10:00","sold":0,"discarded":3,"missing":2,"wait_seconds":\{"least":3600,"most":7200}}],
    "example_assignment":[
    \{"at":"09:30","fate":"sold","pieces":1,"batch":0,"origin":"logged","wait_seconds":5400},
    \{"at":"10:00","fate":"discarded","pieces":1,"batch":0,"origin":"logged","wait_seconds":7200},
    \{"at":"10:00","fate":"missing","pieces":2,"batch":1,"origin":"logged","wait_seconds":3600}],
    "overdue_windows":[],"empty_spells":[],"overstays":[],
    "overlaps":[\{"at":"09:00","batch":1,"older_pieces":2,"wasted":1}]}
    """
  with_tool(() => {
    line = run_on(log_of(rows), "--hold 2h --json").stdout
    expect line.replace("2027-01-09T", "").replace(`:00"`, `"`) == expected.replace("\n", "") + "\n"
  })
}

test "the JSON has just each product's recorded pieces, and labels the rest as inferred" (
  rows: Rows,
  hold: SmallHold,
) with scenarios {
  with_tool(() => {
    found = reports_in(printed(log_of_rows(rows), "--hold {hold}m --json"))
    products = Product.all.filter(product => rows.any(row => row.product == product))
    expect found.map(report => report.product) == products.map(product => "{product.name}")
    for index, report in found {
      samples = rows.filter(row => row.product == products[index]).map(row => row.sample)
      expect_recorded_pieces(report, records_of(samples), hold)
      expect_balanced_batches(report)
    }
  })
}
