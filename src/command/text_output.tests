// The text report.
import server/scenarios { CommandResult, run_command, write_file }
import ../main {
  Row, Rows, Totals, example_holds, example_log, example_report, expect_report, header, lines_with,
  log_of, log_of_rows, minute_of, printed, reports_in, run_on, with_tool,
}
import ../samples { Sample, SmallHold, needed, records_of }

// The number that follows `words` in a line, or 0 if the line doesn't have them.
fn number_after(words: Str, line: Str) -> Int {
  (_, some(rest)) = line.cut_text(words) else return 0
  rest.cut(' ').0.replace(",", "").to_int() else panic("no number follows {words} in {line}")
}

test "the README's example" with scenarios {
  with_tool(() => {
    write_file("log.csv", example_log)
    write_file("holds.csv", example_holds)
    expect run_command("log.csv --holds holds.csv")
      == CommandResult { stdout: example_report.utf8_lossy() }
  })
}

test "a log with no records has nothing to report" with scenarios {
  with_tool(() => { expect run_on(header, "") == CommandResult {} })
}

test "products come in order, each with its own holding time" with scenarios {
  with_tool(() => {
    rows = ["10:00,wings,cook,2", "10:00,rolls\u{1b},cook,1"]
    expect lines_with("(holding time", printed(log_of(rows), "--hold 1h --holds holds.csv"))
      == ["rolls\u{fffd} (holding time 1h)", "wings (holding time 1h30m)"]
  })
}

// Inferred and missing pieces

test "the totals balance, and an inferred batch is labeled" with scenarios {
  with_tool(() => {
    rows = [
      "10:00,wings,cook,2", "10:30,wings,sale,3", "11:00,wings,cook,4", "11:05,wings,discard,1",
    ]
    expect lines_with("inferred", printed(log_of(rows), "--hold 1h")) == [
      "Pieces: 6 cooked + 1 inferred = 3 sold + 1 discarded + 3 remaining",
      "Mean wait until sold: 20m, if the inferred batches were cooked when shown",
      "Longest stay: 30m, if the inferred batches were cooked when shown",
      "2027-01-09T10:30:00  inferred  an unlogged batch of 1 piece was cooked by this time",
    ]
  })
}

test "only the pieces that were needed at a time are said to be cooked by then" with scenarios {
  with_tool(() => {
    log = log_of(["10:00,wings,sale,1", "10:50,wings,sale,5"])
    expect lines_with("unlogged", printed(log, "--hold 1h")) == [
      "2027-01-09T10:00:00  inferred  an unlogged batch of 6 pieces, with at least 1 cooked by this time",
    ]
  })
}

test "a count's extra pieces are reported as an inferred batch" with scenarios {
  log = log_of(["10:00,karaage,sale,1", "10:30,karaage,count,2", "11:00,karaage,sale,3"])
  report = """
    karaage (holding time 2h)
      Pieces: 0 cooked + 4 inferred = 4 sold + 0 discarded + 0 remaining
      Mean wait until sold: 15m, if the inferred batches were cooked when shown
      Longest stay: 30m, if the inferred batches were cooked when shown
      Overdue sales: none, as every sale can have been in time
      2027-01-09T10:00:00  inferred  an unlogged batch of 1 piece was cooked by this time
      2027-01-09T10:00:00  empty     for up to 30m, until an inferred batch
      2027-01-09T10:30:00  inferred  an unlogged batch of 2 pieces was cooked by this time
      2027-01-09T11:00:00  inferred  an unlogged batch of 1 piece was cooked by this time
    """
  with_tool(() => expect_report(log, "--hold 2h", report))
}

test "missing pieces are shown at their counts, but may have left earlier" with scenarios {
  log = log_of([
    "08:00,karaage,cook,6", "08:30,karaage,sale,2", "11:00,karaage,count,3",
    "12:00,karaage,count,0", "13:00,karaage,cook,2", "13:30,karaage,count,1",
    "13:30,karaage,sale,1", "13:30,karaage,count,1",
  ])
  report = """
    karaage (holding time 2h)
      Pieces: 8 cooked + 0 inferred = 3 sold + 4 discarded (4 missing) + 1 remaining
      Mean wait until sold: 30m
      Longest stay: 4h, if the missing pieces left when shown
      Overdue sales: none, as every sale can have been in time
      Waste from overlaps: an estimated 0 of 4 discarded
      2027-01-09T10:00:00  too old   for 1h, something was past the holding time (peak: at least 3 pieces)
      2027-01-09T11:00:00  missing   1 piece left the case unlogged by this time
      2027-01-09T12:00:00  missing   3 pieces left the case unlogged by this time
      2027-01-09T12:00:00  empty     for 1h
    """
  with_tool(() => expect_report(log, "--hold 2h", report))
}

// Overdue sales

test "an overdue sale is asserted only if no inferred batch could explain it" with scenarios {
  with_tool(() => {
    rows = ["10:00,wings,cook,2", "11:10,wings,sale,1", "11:20,wings,sale,1"]
    evidence = "2 sold through 2027-01-09T11:20:00, with 0 fresh to sell"
    excuse = "unless a later inferred batch was cooked by then"
    asserted = [
      "Overdue sales: at least 2",
      "2027-01-09T11:10:00  overdue   {evidence}: at least 2 overdue",
    ]
    expect lines_with("verdue", printed(log_of(rows), "--hold 1h")) == asserted

    one_inferred = log_of(rows[..] + ["15:00,wings,discard,1"])
    expect lines_with("verdue", printed(one_inferred, "--hold 1h")) == [
      "Overdue sales: at least 1, and 1 suspect",
      "2027-01-09T11:10:00  overdue   {evidence}: at least 1 overdue, and 1 more {excuse}",
    ]

    two_inferred = log_of(rows[..] + ["15:00,wings,discard,2"])
    expect lines_with("verdue", printed(two_inferred, "--hold 1h")) == [
      "Overdue sales: none for certain, and 2 suspect",
      "2027-01-09T11:10:00  suspect   {evidence}: 2 overdue, {excuse}",
    ]
    expect lines_with("verdue", printed(two_inferred, "--hold 1h --lookback 3h")) == asserted
    expect lines_with("verdue", printed(log_of(rows[..1]), "--hold 1h"))
      == ["Overdue sales: none, as every sale can have been in time"]
  })
}

test "one inferred piece excuses only one sale" with scenarios {
  with_tool(() => {
    rows = [
      "08:00,wings,cook,1", "10:00,wings,sale,1", "11:00,wings,cook,1", "13:00,wings,sale,1",
      "14:00,wings,cook,1", "16:00,wings,sale,1", "18:00,wings,discard,1",
    ]
    expect lines_with("Overdue", printed(log_of(rows), "--hold 1h"))
      == ["Overdue sales: at least 2 (2 at no certain time), and 1 suspect"]

    // Whichever sale had the unlogged piece, the other had the stale one.
    log = log_of(["10:00,wings,cook,1", "12:00,wings,sale,1", "18:00,wings,sale,1"])
    expect lines_with("Overdue", printed(log, "--hold 1h"))
      == ["Overdue sales: at least 1 (1 at no certain time)"]
  })
}

test "two sales can each be suspect, though one of them was overdue" with scenarios {
  log = log_of([
    "08:00,karaage,cook,1", "11:00,karaage,sale,1", "12:00,karaage,cook,1", "15:00,karaage,sale,1",
    "18:00,karaage,discard,1",
  ])
  report = """
    karaage (holding time 2h)
      Pieces: 2 cooked + 1 inferred = 2 sold + 1 discarded + 0 remaining
      Mean wait until sold: 3h, if the inferred batches were cooked when shown
      Longest stay: 3h, if the inferred batches were cooked when shown
      Overdue sales: at least 1 (1 at no certain time), and 1 suspect
      Waste from overlaps: an estimated 0 of 1 discarded
      2027-01-09T10:00:00  too old   for 1h, something was past the holding time (peak: at least 1 piece)
      2027-01-09T11:00:00  suspect   1 sold, with 0 fresh to sell: 1 overdue, unless a later inferred batch was cooked by then
      2027-01-09T11:00:00  empty     for 1h
      2027-01-09T14:00:00  too old   for 1h, something was past the holding time (peak: at least 1 piece)
      2027-01-09T15:00:00  suspect   1 sold, with 0 fresh to sell: 1 overdue, unless a later inferred batch was cooked by then
      2027-01-09T15:00:00  empty     for up to 3h, until an inferred batch
      2027-01-09T18:00:00  inferred  an unlogged batch of 1 piece was cooked by this time
    """
  with_tool(() => expect_report(log, "--hold 2h", report))
}

test "an inferred piece is labeled in the evidence for an overdue sale" with scenarios {
  with_tool(() => {
    log = log_of(["10:00,wings,cook,1", "12:00,wings,sale,3"])
    expect lines_with("fresh", printed(log, "--hold 1h")) == [
      "2027-01-09T12:00:00  overdue   3 sold, with 0 + 2 inferred fresh to sell: at least 1 overdue",
    ]
  })
}

test "a sale before a count is overdue, whatever is inferred after it" with scenarios {
  log = log_of([
    "08:00,karaage,cook,2", "11:00,karaage,sale,2", "12:00,karaage,count,0",
    "15:00,karaage,discard,2",
  ])
  report = """
    karaage (holding time 2h)
      Pieces: 2 cooked + 2 inferred = 2 sold + 2 discarded + 0 remaining
      Mean wait until sold: 3h, if the inferred batches were cooked when shown
      Longest stay: 3h, if the inferred batches were cooked when shown
      Overdue sales: at least 2
      Waste from overlaps: an estimated 0 of 2 discarded
      2027-01-09T10:00:00  too old   for 1h, something was past the holding time (peak: at least 2 pieces)
      2027-01-09T11:00:00  overdue   2 sold, with 0 fresh to sell: at least 2 overdue
      2027-01-09T11:00:00  empty     for up to 4h, until an inferred batch
      2027-01-09T15:00:00  inferred  an unlogged batch of 2 pieces was cooked by this time
    """
  with_tool(() => expect_report(log, "--hold 2h{each("", " --lookback 24h")}", report))
}

// Empty spells, waits and overlaps

test "empty spells and overstays run to the last record of any product" with scenarios {
  with_tool(() => {
    rows = ["10:00,wings,cook,2", "10:20,wings,sale,2", "10:30,rolls,cook,3", "12:00,pies,cook,1"]
    expect lines_with(" for ", printed(log_of(rows), "--hold 1h")) == [
      "2027-01-09T11:30:00  too old   for 30m, something was past the holding time (peak: at least 3 pieces)",
      "2027-01-09T10:20:00  empty     for 1h40m, until the log ends",
    ]
  })
}

test "an empty spell is in the latest record's zone, and a logged batch ends it" with scenarios {
  with_tool(() => {
    rows = [
      "01:00Z,wings,cook,1", "01:10Z,wings,sale,1", "11:00+09:00,wings,cook,1",
      "02:00Z,wings,sale,2",
    ]
    expect lines_with("empty", printed(log_of(rows), "--hold 1h"))
      == ["2027-01-09T10:10:00+09:00  empty     for 50m"]
  })
}

test "waits are given as ranges" with scenarios {
  with_tool(() => {
    rows = [
      "10:00,wings,cook,1", "10:30,wings,cook,1", "10:40,wings,sale,1", "10:50,wings,discard,1",
    ]
    expect lines_with("Mean", printed(log_of(rows), "--hold 1h"))
      == ["Mean wait until sold: 10m to 40m"]
    expect lines_with("Longest", printed(log_of(rows), "--hold 1h")) == ["Longest stay: 40m to 50m"]
  })
}

test "waste from an overlap is reported" with scenarios {
  with_tool(() => {
    rows = [
      "10:00,wings,cook,2", "10:20,wings,cook,6", "10:30,wings,sale,5", "11:20,wings,discard,3",
    ]
    expect lines_with("overlap", printed(log_of(rows), "--hold 1h")) == [
      "Waste from overlaps: an estimated 2 of 3 discarded",
      "2027-01-09T10:20:00  overlap   a batch went in on top of 2 pieces, wasting about 2",
    ]
  })
}

test "findings of different kinds come in time order" with scenarios {
  log = log_of([
    "10:00,karaage,cook,2", "10:20,karaage,cook,6", "10:30,karaage,sale,5",
    "12:20,karaage,discard,3", "13:00,karaage,sale,1", "14:00,karaage,sale,2",
  ])
  report = """
    karaage (holding time 2h)
      Pieces: 8 cooked + 3 inferred = 8 sold + 3 discarded + 0 remaining
      Mean wait until sold: 21m15s to 26m15s, if the inferred batches were cooked when shown
      Longest stay: 2h to 2h20m, if the inferred batches were cooked when shown
      Overdue sales: none, as every sale can have been in time
      Waste from overlaps: an estimated 2 of 3 discarded
      2027-01-09T10:20:00  overlap   a batch went in on top of 2 pieces, wasting about 2
      2027-01-09T12:20:00  empty     for up to 40m, until an inferred batch
      2027-01-09T13:00:00  inferred  an unlogged batch of 3 pieces, with at least 1 cooked by this time
    """
  with_tool(() => expect_report(log, "--hold 2h", report))
}

// Generated logs

test "the text has the JSON's totals, unlogged pieces and overdue sales" (
  rows: Rows,
  hold: SmallHold,
  lookback: SmallHold,
) with scenarios {
  with_tool(() => {
    options = "--hold {hold}m --lookback {lookback}m"
    log = log_of_rows(rows)
    text = printed(log, options)
    for index, report in reports_in(printed(log, "{options} --json")) {
      section = text.split_text("\n\n").get(index) else panic("{report.product} is left out")
      lines = section.lines().map(line => line.trim())
      Totals { cooked, inferred, sold, discarded, missing, remaining, overdue, suspect } =
        report.totals
      note = if missing > 0 { " ({missing} missing)" } else { "" }
      expect lines[0] == "{report.product} (holding time {hold}m)"
      expect lines[1]
        == "Pieces: {cooked} cooked + {inferred} inferred"
          + " = {sold} sold + {discarded} discarded{note} + {remaining} remaining"

      expect lines
          .filter(line => line.contains("  inferred  "))
          .map(line => ("{line.cut(' ').0}", number_after("batch of ", line)))
        == report.batches
          .filter(batch => batch.origin == "inferred")
          .map(batch => (batch.cooked_at, batch.pieces))
      expect lines
          .filter(line => line.contains("  missing  "))
          .map(line => ("{line.cut(' ').0}", number_after("missing   ", line)))
        == report.departures
          .filter(departure => departure.missing > 0)
          .map(departure => (departure.at, departure.missing))
      for line in lines.filter(line => line.starts_with("Mean") or line.starts_with("Longest")) {
        var caveats = List<Str>()
        if inferred > 0 { caveats.push("the inferred batches were cooked when shown") }
        if missing > 0 and line.starts_with("Longest") {
          caveats.push("the missing pieces left when shown")
        }

        expect (line.cut_text(", if ").1 else "") == caveats.join(" and ")
      }

      headline = lines.first_where(line => line.starts_with("Overdue")) else panic("no headline")
      expect number_after("at least ", headline) == overdue
      expect number_after("(", headline)
        == overdue - report.overdue_windows.sum(window => window.overdue)
      expect number_after(", and ", headline) == suspect
      expect headline.contains("can have been in time") == (overdue + suspect == 0)
      expect lines
          .filter(line => line.contains("  overdue  "))
          .map(line => ("{line.cut(' ').0}", number_after("at least ", line)))
        == report.overdue_windows
          .filter(window => window.overdue > 0)
          .map(window => (window.from, window.overdue))
    }
  })
}

test "the unlogged pieces that are said to be cooked by a time are those that the records need" (
  samples: List<Sample>,
  hold: SmallHold,
) with scenarios {
  records = records_of(samples)
  with_tool(() => {
    rows = samples.map(sample => Row { product: :wings, sample, offset: 0 })
    text = printed(log_of_rows(rows), "--hold {hold}m")
    var earlier = 0
    for line in text.lines().filter(line => line.contains("  inferred  ")) {
      minute = minute_of(line.trim().cut(' ').0)
      batch = number_after("batch of ", line)
      stated = if line.contains("at least ") { number_after("at least ", line) } else { batch }
      expect stated > 0 and earlier + stated == needed(records, minute).cooked
      earlier += batch
    }
  })
}
