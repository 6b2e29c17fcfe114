// --emptied and --open, and the UTC offset that their times are read in.
import server/scenarios { CommandResult, run_command, write_file }
import ../main {
  Line, Rows, day, expect_report, header, hour, last_report, lines_with, listed, log_of,
  mixed_offsets, printed, run_on, time_at, time_of_day, with_tool,
}
import ../samples { Sample, SmallHold, count, counted, needed, records_of }
import ../stock { Record }

type Quarter = Int where 0 <= it <= 3
type Eighth = Int where 0 <= it <= 7
type ZoneIndex = Int where 0 <= it <= 2

const last_quarter = 16

// In a log of several days, a sample's time is in quarters of a day, from the start of 2027-01-10.
fn minute_at(quarter: Int) -> Int { day + 6 * hour * quarter }

// The hours from the start of a log of several days.
fn hour_of(time: Str) -> Int {
  (days, some(rest)) = time.trim_prefix("2027-01-1").cut('T') else panic("{time} has no T")
  24 * (days.to_int() else panic("no day")) + (rest.cut(':').0.to_int() else panic("no hour"))
}

fn log_of_days(records: [Record], zone: ZoneIndex) -> Text {
  offset = ["", "+09:00", "-03:30"][zone]
  lines = records.map(record => {
    Record { at, event, pieces } = record
    Line { minute: minute_at(at), offset, product: "wings", event, pieces }
  })

  // Another product ends the log.
  end = Line { minute: minute_at(last_quarter), offset, product: "rolls", event: :cook, pieces: 0 }
  log_of(lines + [end])
}

// Each product's JSON, before its `stock` and after it.
fn around_stock(output: Str) -> List<(Text, Text)> {
  output.lines().map(line => {
    ("{line.cut_text(`"stock":`).0}", "{line.cut_text(`"departures":`).1 else ""}")
  })
}

// Ways to write an offset, in order from west to east.
table Suffix | written: Str | offset: Str {
  west       | "-03:30"     | "-03:30"
  just_west  | "-00:30"     | "-00:30"
  zulu       | "Z"          | "+00:00"
  zero       | "+00:00"     | "+00:00"
  minus_zero | "-00:00"     | "+00:00"
  east       | "+09:00"     | "+09:00"
}

// Emptying

test "emptying is in the report's zone, and goes on until the log ends" with scenarios {
  with_tool(() => {
    rows = ["22:00+09:00,wings,cook,2", "23:00+09:00,rolls,count,1", "23:00+09:00,pies,cook,3"]
    expect lines_with("left the case", printed(log_of(rows), "--hold 1h --emptied 23:00")) == [
      "2027-01-09T23:00:00+09:00  missing   3 pieces left the case unlogged by this time",
      "2027-01-09T23:00:00+09:00  missing   2 pieces left the case unlogged by this time",
    ]
    too_late = each("23:01", "14:00")
    expect lines_with("left the case", printed(log_of(rows), "--hold 1h --emptied {too_late}"))
      == []
  })
}

test "the night is left out of empty spells, and emptying keeps the days apart" with scenarios {
  log = log_of([
    "2027-01-09 17:00,karaage,cook,4",
    "2027-01-09 20:00,karaage,sale,2",
    "2027-01-10 07:00,karaage,sale,1",
    "2027-01-10 08:00,karaage,cook,2",
    "2027-01-10 08:30,karaage,sale,1",
  ])
  report = """
    karaage (holding time 2h)
      Pieces: 6 cooked + 1 inferred = 4 sold + 2 discarded (2 missing) + 1 remaining
      Mean wait until sold: 1h37m30s, if the inferred batches were cooked when shown
      Longest stay: 6h, if the inferred batches were cooked when shown and the missing pieces left when shown
      Overdue sales: at least 2
      Waste from overlaps: an estimated 0 of 2 discarded
      2027-01-09T19:00:00  too old   for 1h, something was past the holding time (peak: at least 2 pieces)
      2027-01-09T20:00:00  overdue   2 sold, with 0 fresh to sell: at least 2 overdue
      2027-01-09T23:00:00  missing   2 pieces left the case unlogged by this time
      2027-01-10T06:00:00  empty     for up to 1h, until an inferred batch
      2027-01-10T07:00:00  inferred  an unlogged batch of 1 piece was cooked by this time
      2027-01-10T07:00:00  empty     for 1h
    """
  with_tool(() => expect_report(log, "--hold 2h --emptied 23:00 --open 06:00-22:00", report))
}

test "a discard that's logged just after an emptying counts twice" with scenarios {
  log = log_of(["21:30,karaage,cook,4", "23:02,karaage,discard,4"])
  report = """
    karaage (holding time 2h)
      Pieces: 4 cooked + 4 inferred = 0 sold + 8 discarded (4 missing) + 0 remaining
      Longest stay: 1h30m, if the inferred batches were cooked when shown and the missing pieces left when shown
      Overdue sales: none, as every sale can have been in time
      Waste from overlaps: an estimated 0 of 8 discarded
      2027-01-09T23:00:00  missing   4 pieces left the case unlogged by this time
      2027-01-09T23:00:00  empty     for up to 2m, until an inferred batch
      2027-01-09T23:02:00  inferred  an unlogged batch of 4 pieces was cooked by this time
    """
  with_tool(() => expect_report(log, "--hold 2h --emptied 23:00", report))
}

test "--emptied is a count of 0 each day, which only shows if it finds something" (
  samples: List<Sample>,
  hold: SmallHold,
  quarter: Quarter,
  zone: ZoneIndex,
) with scenarios {
  records = records_of(samples)
  first = records.map(record => record.at).min() else return
  var with_counts = copy records, hidden = List<Text>()
  for at in first..=last_quarter {
    if at % 4 != quarter or counted(records, at) is not none { continue }
    with_counts.push(count(at, 0))
    finds_nothing = needed(with_counts, at).missing == needed(with_counts, at - 1).missing
    if finds_nothing and records.all(record => record.at != at) {
      hidden.push(time_at(minute_at(at)))
    }
  }

  with_tool(() => {
    write_file("log.csv", log_of_days(records, zone))
    write_file("counts.csv", log_of_days(with_counts, zone))
    emptied = "log.csv --hold {3 * hold}h --emptied {time_of_day(minute_at(quarter))}"
    explicit = "counts.csv --hold {3 * hold}h"
    expect run_command(emptied) == CommandResult { stdout: run_command(explicit).stdout }

    emptied_json = run_command("{emptied} --json").stdout
    explicit_json = run_command("{explicit} --json").stdout
    expect around_stock(emptied_json) == around_stock(explicit_json)
    expect last_report(emptied_json).stock == last_report(explicit_json).stock
      .filter(level => not hidden.any(time => level.at.starts_with(time)))
  })
}

// Opening hours

test "opening hours are in the report's zone, and may pass midnight" with scenarios {
  log = log_of([
    "2027-01-09T17:00:00+09:00,karaage,cook,2",
    "2027-01-09T17:30:00+09:00,karaage,sale,2",
    "2027-01-10T19:00:00+09:00,karaage,cook,1",
    "2027-01-10T19:30:00+09:00,karaage,sale,1",
    "2027-01-10T20:00:00+09:00,karaage,count,0",
  ])
  report = """
    karaage (holding time 2h)
      Pieces: 3 cooked + 0 inferred = 3 sold + 0 discarded + 0 remaining
      Mean wait until sold: 30m
      Longest stay: 30m
      Overdue sales: none, as every sale can have been in time
      2027-01-09T18:00:00+09:00  empty     for 8h, until closing
      2027-01-10T18:00:00+09:00  empty     for 1h
      2027-01-10T19:30:00+09:00  empty     for 30m, until the log ends
    """
  with_tool(() => {
    expect_report(log, "--hold 2h --open 18:00-02:00", report)
    expect run_on(log, "--hold 2h --open 18:00-02:00 --json").stdout
      .contains(`"to":"2027-01-10T02:00:00+09:00","ended_by":"closing"`)

    mixed = log.replace("17:00:00+09:00", "08:00:00Z").replace("17:30:00+09:00", "08:30:00Z")
    expect run_on(mixed, "--hold 2h --open 18:00-02:00") == mixed_offsets("+00:00", "+09:00")
  })
}

test "a spell that an inferred batch ends is uncertain at closing, back to a count" with scenarios {
  log = log_of([
    "2027-01-09 08:00,croquette,cook,2",
    "2027-01-09 09:00,croquette,sale,2",
    "2027-01-11 12:00,croquette,discard,2",
    "2027-01-09 22:00,croquette,count,0",
    "2027-01-09 08:00,karaage,cook,2",
    "2027-01-09 09:00,karaage,sale,2",
    "2027-01-11 12:00,karaage,discard,2",
  ])
  sections = [("croquette", "13h"), ("karaage", "up to 13h")].map(((product, first_day)) => """
    {product} (holding time 2h)
      Pieces: 2 cooked + 2 inferred = 2 sold + 2 discarded + 0 remaining
      Mean wait until sold: 1h, if the inferred batches were cooked when shown
      Longest stay: 1h, if the inferred batches were cooked when shown
      Overdue sales: none, as every sale can have been in time
      Waste from overlaps: an estimated 0 of 2 discarded
      2027-01-09T09:00:00  empty     for {first_day}, until closing
      2027-01-10T06:00:00  empty     for up to 16h, until closing
      2027-01-11T06:00:00  empty     for up to 6h, until an inferred batch
      2027-01-11T12:00:00  inferred  an unlogged batch of 2 pieces was cooked by this time
    """)
  with_tool(() => expect_report(log, "--hold 2h --open 06:00-22:00", sections.join("\n\n")))
}

test "every emptying before the inferred batch's second makes a day certain" with scenarios {
  log = log_of([
    "2027-01-09 08:00,karaage,cook,2",
    "2027-01-09 09:00,karaage,sale,2",
    "2027-01-11 23:00,karaage,discard,2",
  ])
  with_tool(() => {
    run = run_on(log, "--hold 2h --emptied 23:00 --open 06:00-22:00")
    expect run.stdout.lines().filter(line => line.contains("  empty  ")) == [
      "  2027-01-09T09:00:00  empty     for 13h, until closing",
      "  2027-01-10T06:00:00  empty     for 16h, until closing",
      "  2027-01-11T06:00:00  empty     for up to 16h, until closing",
    ]
  })
}

test "--json shows an emptying that finds pieces, and the open parts of a spell" with scenarios {
  log = log_of([
    "2027-01-09 21:00,karaage,cook,2",
    "2027-01-09 21:30,karaage,sale,1",
    "2027-01-11 07:00,karaage,cook,1",
  ])
  expected = """
    \{"product":"karaage","hold_seconds":7200,"totals":\{"cooked":3,"inferred":0,"sold":1,
    "discarded":1,"missing":1,"remaining":1,"overdue":0,"suspect":0,"overlap_waste":0},
    "mean_wait_until_sold_seconds":\{"least":1800,"most":1800},
    "longest_stay_seconds":\{"least":7200,"most":7200},"batches":[\{"id":0,"origin":"logged",
    "cooked_at":"09T21:00","pieces":2,"remaining":0},\{"id":1,"origin":"logged",
    "cooked_at":"11T07:00","pieces":1,"remaining":1}],"stock":[\{"at":"09T21:00","pieces":2},
    \{"at":"09T21:30","pieces":1},\{"at":"09T23:00","pieces":0},\{"at":"11T07:00","pieces":1}],
    "departures":[\{"at":"09T21:30","sold":1,"discarded":0,"missing":0,
    "wait_seconds":\{"least":1800,"most":1800}},\{"at":"09T23:00","sold":0,"discarded":1,
    "missing":1,"wait_seconds":\{"least":7200,"most":7200}}],
    "example_assignment":[\{"at":"09T21:30","fate":"sold","pieces":1,"batch":0,"origin":"logged",
    "wait_seconds":1800},\{"at":"09T23:00","fate":"missing","pieces":1,"batch":0,
    "origin":"logged","wait_seconds":7200}],"overdue_windows":[],
    "empty_spells":[\{"from":"10T06:00","to":"10T22:00","ended_by":"closing"},\{"from":"11T06:00",
    "to":"11T07:00","ended_by":"logged_batch"}],"overstays":[],"overlaps":[]}
    """
  with_tool(() => {
    // The year, the month and the seconds are left out, to keep the expected text short.
    line = printed(log, "--hold 2h --emptied 23:00 --open 06:00-22:00 --json")
    expect line.replace("2027-01-", "").replace(`:00"`, `"`) == expected.replace("\n", "") + "\n"
  })
}

test "daily times find nothing in a log with no records" with scenarios {
  with_tool(() => {
    expect printed(header, "--hold 2h --open 06:00-22:00 --emptied 23:00 --json") == ""
  })
}

test "--open changes nothing but the empty spells" (
  samples: List<Sample>,
  hold: SmallHold,
  zone: ZoneIndex,
) with scenarios {
  with_tool(() => {
    write_file("log.csv", log_of_days(records_of(samples), zone))
    texts = ["", " --open 07:00-13:00"].map(option => {
      run_command("log.csv --hold {3 * hold}h{option}").stdout
    })

    expect texts[0].lines().filter(line => not line.contains("  empty  "))
      == texts[1].lines().filter(line => not line.contains("  empty  "))
  })
}

test "an empty line says \"up to\" just if the batch that ends its spell may have been there" (
  samples: List<Sample>,
  opens: Eighth,
  closes: Eighth,
  quarter: Quarter,
  zone: ZoneIndex,
) with scenarios {
  if opens == closes { return }
  records = records_of(samples)
  is_emptied = each(false, true)
  checked_hours = List
    .filled_by(last_quarter, at => at)
    .filter(at => counted(records, at) is not none or (is_emptied and at % 4 == quarter))
    .map(at => 6 * at)
  with_tool(() => {
    write_file("log.csv", log_of_days(records, zone))
    emptied = if is_emptied { " --emptied {time_of_day(minute_at(quarter))}" } else { "" }
    whole = "log.csv --hold 3h{emptied}"
    cut = "{whole} --open {time_of_day(3 * hour * opens)}-{time_of_day(3 * hour * closes)}"
    spells = last_report(run_command("{whole} --json").stdout).empty_spells
    for command in [whole, cut] {
      var expected = List<Text>()
      for part in last_report(run_command("{command} --json").stdout).empty_spells {
        from = hour_of(part.from)
        to = hour_of(part.to)
        spell = spells.last_where(spell => hour_of(spell.from) <= from) else panic("no such spell")
        is_unsure = spell.ended_by == "inferred_batch"
          and not checked_hours.any(checked => to <= checked < hour_of(spell.to))
        expected.push(
          "  {part.from}  empty     for {if is_unsure { "up to " } else { "" }}{to - from}h"
        )
      }

      text = run_command(command).stdout
      section = text.split_text("\n\n").last() else panic("nothing was printed")
      expect section.lines()
          .filter(line => line.contains("  empty  "))
          .map(line => "{line.cut(',').0}")
        == expected
    }
  })
}

// UTC offsets

test "a record after the clock change can't move --emptied" with scenarios {
  log = log_of([
    "2026-03-07T19:00-05:00,karaage,cook,2",
    "2026-03-07T22:30-05:00,karaage,sale,2",
  ])
  later = "{log}2026-03-09T08:00-04:00,karaage,cook,1\n"
  with_tool(() => {
    options = "--hold 2h --emptied 23:00 --receipts"
    expect run_on(log, options)
      == CommandResult { stdout: "time,product,pieces\n2026-03-07T22:30:00-05:00,karaage,2\n" }
    expect run_on(later, options) == mixed_offsets("-05:00", "-04:00")
  })
}

test "Z and +00:00 are one offset" with scenarios {
  log = log_of([
    "2027-01-09T19:00Z,karaage,cook,2",
    "2027-01-09T22:30+00:00,karaage,sale,2",
    "2027-01-10T08:00Z,karaage,discard,1",
  ])
  with_tool(() => {
    expect run_on(log, "--hold 2h --emptied 23:00 --receipts") == listed(["22:30:00Z,karaage,2"])
  })
}

test "daily times are on the clock of every row, or else the log is refused in any order" (
  rows: Rows,
  usual: Suffix,
  others: List<Suffix>,
  hold: SmallHold,
) with scenarios {
  // Counts are left out, as two could land in one second and be refused for that.
  kept = rows.filter(row => row.sample.event != :count)
  suffixes = List.filled_by(kept.size, index => others.get(index) else usual)
  local = kept.map(row => row.line())
  zoned =
    List.filled_by(kept.size, index => Line { ..local[index], offset: suffixes[index].written })
  west = (suffixes.min_by(suffix => Int(suffix)) else usual).offset
  east = (suffixes.max_by(suffix => Int(suffix)) else usual).offset
  with_tool(() => {
    options = "--hold {hold}m{each("", " --json", " --receipts")}"
    expect run_on(log_of(zoned), options).exit_code == 0

    daily_options = "{options} {each("--emptied 10:08", "--open 10:03-10:11")}"
    run = run_on(log_of(zoned), daily_options)
    expect run_on(log_of(zoned.reversed()), daily_options) == run
    if west != east {
      expect run == mixed_offsets(west, east)
      return
    }

    // It says just what it would of the same clock times, with no offset.
    printed_offset = if west == "+00:00" { "Z" } else { west }
    expect CommandResult { ..run, stdout: run.stdout.replace(printed_offset, "") }
      == run_on(log_of(local), daily_options)
    expect run.exit_code == 0
  })
}
