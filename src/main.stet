// The command: reads its options and files, and prints each product's history, or the overdue
// sales.
import cli
import io
import system
import ./daily { Hours, Routine, TimeOfDay }
import ./history { History }
import ./input { BadInput }
import ./json_report
import ./log { Log }
import ./overdue
import ./receipts { Receipts }
import ./stock { Emptying, Seconds }
import ./text_report
import ./times { Zone }

type Lookback = Duration
  where times.whole_seconds(it) is not none, "must be whole seconds, and not negative"

type Hold = Duration
  where (times.whole_seconds(it) else 0) > 0, "must be whole seconds, and more than 0"

type Emptied = GivenTime where it.at is not none, "must be HH:MM, from 00:00 to 23:59"

type Open = GivenHours where it.hours is not none, "must be HH:MM-HH:MM, with two different times"

// These keep what an option was parsed as. They leave it to a `where` to refuse a wrong one, so
// that its message has the same form as those of --hold and --lookback.
data GivenTime { text: Text, at: TimeOfDay? }
data GivenHours { text: Text, hours: Hours? }

GivenTime is Shown, FromText {
  fn read(text: Str) -> GivenTime? { GivenTime { text, at: daily.parse_time(text) } }
  fn text(self) -> Text { @text }
}

GivenHours is Shown, FromText {
  fn read(text: Str) -> GivenHours? { GivenHours { text, hours: daily.parse_hours(text) } }
  fn text(self) -> Text { @text }
}

// Rebuilds the shelf history of hot counter food from cooking, sale and disposal records.
data Options {
  log: cli.FileOrDash,  // a CSV file with the columns time, product, event and quantity
  holds: cli.File?,     // a CSV file with the columns product and hold
  hold: Hold?,          // the holding time of any product that --holds doesn't list, such as 2h
  lookback: Lookback?,  // how much earlier an inferred batch may have been cooked (default: any)
  emptied: Emptied?,    // when the case is emptied each day, such as 23:00
  open: Open?,          // the opening hours, which empty spells are cut to, such as 06:00-22:00
  json: Bool,           // print each product's whole history, as one line of JSON
  receipts: Bool,       // print the overdue sales as CSV, in place of the report
} where not (json and receipts), "--receipts can't be used with --json"

Options is cli.Cli {
  log as "LOG", emptied as "--emptied HH:MM", open as "--open HH:MM-HH:MM"
}

data Failure { exit_code: u8, message: Text }

const invalid_input = 1
const unreadable_input = 2
const lost_output = 3

// Each report is of one product's records in the log that was read. Its holding time, lookback and
// emptying are those that were found, and finding them is only tested.
claim before text_report.render(history, zone) { is_from_the_input(history, zone) }
claim before json_report.render(history, zone) { is_from_the_input(history, zone) }

spec fn is_from_the_input(history: History, zone: Zone) -> Bool {
  any read_csv<Log>(_, _, _) returned log {
    log.products.get(history.product) is some(records)
      and records == history.records
      and log.end == history.end
      and log.zone == zone
  }
    and any holding_times(_, _) returned holds { holds.get(history.product) == history.stock.hold }
    and any lookback_of(_) returned lookback { lookback == history.lookback }
    and any routine_of(_, given_zone) returned routine {
      given_zone == zone
        and history.stock.emptying == routine.emptied.map(at => Emptying { at, end: history.end })
    }
}

// So is the list of overdue sales.
claim before print_receipts(found, zone) {
  any receipts.find(log, holds, lookback, emptied) returned given {
    given == found
      and log.zone == zone
      and any read_csv<Log>(_, _, _) returned input_log { input_log == log }
      and any holding_times(_, _) returned times_found { times_found == holds }
      and any lookback_of(_) returned seconds_found { seconds_found == lookback }
      and any routine_of(_, given_zone) returned routine {
        given_zone == log.zone and routine.emptied == emptied
      }
  }
}

fn main() -> u8 {
  options = cli.read<Options>("hotcase", reject_repeats: true) catch e { return cli.report(e) }
  run(options) catch failure {
    return io.report(failure.exit_code, "hotcase: {system.unquoted_line(failure.message)}")
  }

  0
}

fn run(options: Options) {
  log_name = if options.log.file() is none { "standard input" } else { "{options.log.text()}" }
  log = read_csv(options.log.path(), log_name, input.read_log)
  holds = holding_times(log, options)
  lookback = lookback_of(options)
  if options.emptied is not none or options.open is not none { check_one_clock(log, log_name) }
  routine = routine_of(options, log.zone)
  if options.receipts {
    print_receipts(receipts.find(log, holds, lookback, routine.emptied), log.zone)
    return
  }

  io.with_stdout(add => {
    for index, product in log.products.keys().sorted() {
      history = History(log, product, holds[product], lookback, routine)
      if options.json {
        add(json_report.render(history, log.zone))
      } else {
        if index > 0 { add("\n") }
        add(text_report.render(history, log.zone))
      }
    }
  }) catch e {
    fail incomplete(e)
  }
}

fn print_receipts(found: Receipts, zone: Zone) {
  claim if succeeds {
    io.printed() == receipts.header.bytes + found.rows.flat_map(row => row.line(zone).bytes)
  }

  io.with_stdout(add => {
    add(receipts.header)
    for row in found.rows { add(row.line(zone)) }
  }) catch e {
    fail incomplete(e)
  }

  for sales in found.unlisted { io.print_error("hotcase: {sales.message()}") }
}

fn incomplete(error: io.Error) -> Failure {
  Failure { exit_code: lost_output, message: "the output is incomplete: {error}" }
}

// Finds a holding time for every product in the log, before anything is printed.
fn holding_times(log: Log, options: Options) -> Map<Text, Seconds> {
  var holds = Map<Text, Seconds>()
  if options.holds is some(file) { holds = read_csv(file.path(), file.text(), input.read_holds) }

  for product in log.products.keys().sorted() {
    if holds.has(product) { continue }
    fallback = options.hold else fail Failure {
      exit_code: invalid_input,
      message: "\"{product}\" has no holding time: give --hold, or list it in --holds",
    }

    holds[product] = fallback.seconds()
  }

  holds
}

fn lookback_of(options: Options) -> Seconds {
  options.lookback.map(lookback => lookback.seconds()) else overdue.unlimited_lookback
}

// Daily times are on the store's clock. A log with several offsets can't say which that is.
fn check_one_clock(log: Log, log_name: Str) {
  if log.offsets.size <= 1 { return }
  offsets = log.offsets.keys().sorted().map(minutes => times.format_offset(minutes))
  fail Failure {
    exit_code: invalid_input,
    message: "{log_name} has the UTC offsets {offsets[0]} and {offsets[offsets.size - 1]}, but "
      + "--emptied and --open need just one: "
      + "write the log in one offset, or split it at the clock change",
  }
}

fn routine_of(options: Options, zone: Zone) -> Routine {
  Routine {
    emptied: (options.emptied?.at).map(local => zone.to_utc(local)),
    open: (options.open?.hours).map(local => {
      Hours { opens: zone.to_utc(local.opens), closes: zone.to_utc(local.closes) }
    }),
  }
}

// Reads standard input if there's no path.
fn read_csv<T: Owned>(path: Path?, name: Str, parse: fn(Str) -> T fails BadInput) -> T {
  bytes = io.reader_or_stdin(path).read_all() catch e {
    fail Failure { exit_code: unreadable_input, message: "{e}" }
  }

  text = bytes.utf8() else fail Failure { exit_code: invalid_input, message: "{name} isn't UTF-8" }
  parse(text) catch e {
    fail Failure { exit_code: invalid_input, message: "{name}, line {e.line}: {e.message}" }
  }
}
