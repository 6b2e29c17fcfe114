// The helpers for the tests in command/, which has a file for each subject. Those tests run the
// real main on a simulated machine.
import json { Json }
import server/scenarios { CommandResult, run_command }
import ./samples { Sample }
import ./stock { Event }

// Running the tool

// Runs a scene on a machine that has the tool, and a small log.csv and holds.csv.
pub fn with_tool(scene: fn()) {
  log = log_of(["10:00,wings,cook,2", "10:30,wings,sale,2"])
  holds = "product,hold\nwings,90m\n"
  scenarios.run(main, autostart: false, files: [("log.csv", log), ("holds.csv", holds)], scene)
}

// Runs the tool with the log on its standard input.
pub fn run_on(log: Str, options: Str) -> CommandResult { run_command("- {options}", input: log) }

// The output of a run that has to succeed, with nothing on standard error.
pub fn printed(log: Str, options: Str) -> Text {
  run = run_on(log, options)
  expect (run.exit_code, run.stderr) == (0, "")
  run.stdout
}

// Checks the whole text of a report.
pub fn expect_report(log: Str, options: Str, report: Str) {
  expect printed(log, options) == "{report}\n"
}

// Writing logs

pub const header = "time,product,event,quantity\n"

// Writes a log from Lines, or from rows such as "10:00,wings,cook,6". A row that gives no date is
// on 2027-01-09.
pub fn log_of<T: Shown>(rows: [T]) -> Text {
  header
    + rows
      .map(row => "{row}")
      .map(row => if row.find(':') == 2 { "2027-01-09 {row}\n" } else { "{row}\n" })
      .join("")
}

// A row of a generated log. `minute` is its clock time, counted from the start of 2027-01-09.
pub data Line { minute: Int, offset: Text = "", product: Text, event: Event, pieces: Int }

Line is Shown {
  fn text(self) -> Text {
    "{time_at(@minute)}{@offset},{@product},{@event.name},{@pieces}"
  }
}

pub const hour = 60
pub const day = 24 * hour

pub fn time_at(minute: Int) -> Text {
  "2027-01-{(9 + minute / day).zero_pad(2)}T{time_of_day(minute)}"
}

pub fn time_of_day(minute: Int) -> Text {
  "{(minute % day / hour).zero_pad(2)}:{(minute % hour).zero_pad(2)}"
}

pub type Product = pies | rolls | wings
pub type Offset = Int where 0 <= it <= 2  // In hours.

// A row for a test to draw. Its time is in minutes after 10:00 UTC.
pub data Row { product: Product, sample: Sample, offset: Offset }

pub type Rows = List<Row> where it.size <= 40

pub fn Row.line(self) -> Line {
  Sample { at, event, pieces } = @sample
  Line { minute: 10 * hour + at, product: @product.name, event, pieces }
}

// The same moment, on the clock of the row's own offset.
fn Row.line_with_offset(self) -> Line {
  line = @line()
  Line { ..line, minute: line.minute + @offset * hour, offset: "+0{@offset}:00" }
}

pub fn log_of_rows(rows: [Row], has_offsets: Bool = false) -> Text {
  kept = rows.filter(row => not rows.any(other => {
    other.product == row.product and row.sample.gives_way_to(other.sample)
  }))

  log_of(kept.map(row => if has_offsets { row.line_with_offset() } else { row.line() }))
}

pub const example_log: [u8] = embed "../examples/day.csv"
pub const example_holds: [u8] = embed "../examples/holds.csv"
pub const example_report: [u8] = embed "../examples/report.txt"

// What the tool should print

pub fn refused(exit_code: u8, message: Str) -> CommandResult {
  CommandResult { exit_code, stderr: "hotcase: {message}\n" }
}

pub fn mixed_offsets(west: Str, east: Str) -> CommandResult {
  refused(
    1,
    "standard input has the UTC offsets {west} and {east}, but --emptied and --open need just one: "
      + "write the log in one offset, or split it at the clock change",
  )
}

// A successful run of --receipts that lists these rows, which are all on 2027-01-09.
pub fn listed(rows: [Str]) -> CommandResult {
  CommandResult { stdout: "time,product,pieces\n" + rows.map(row => "2027-01-09T{row}\n").join("") }
}

// The line on standard error about sales such as "2 overdue sales" or "1 suspect sale".
pub fn left_out(sales: Str, product: Str) -> Text {
  reason = if sales.contains("overdue") { ", at no certain second" } else { "" }
  "hotcase: the list leaves out {sales} of \"{product}\"{reason}: see the report\n"
}

// Reading what it printed

// The lines that contain `word`, without their indentation.
pub fn lines_with(word: Str, output: Str) -> List<Text> {
  output.lines().filter(line => line.contains(word)).map(line => "{line.trim()}")
}

// The minutes after 10:00 of a time that was printed for a log of Rows.
pub fn minute_of(time: Str) -> Int {
  time.trim_prefix("2027-01-09T10:").trim_suffix(":00").to_int() else panic("{time} isn't 10:MM")
}

// The parts of README.md's format that these tests read.
pub data Report is Json {
  product: Text,
  totals: Totals,
  batches: List<Batch>,
  stock: List<Level>,
  departures: List<Departure>,
  example_assignment: List<Removal>,
  overdue_windows: List<Window>,
  empty_spells: List<Spell>,
}

pub data Totals {
  cooked: Int,
  inferred: Int,
  sold: Int,
  discarded: Int,
  missing: Int,
  remaining: Int,
  overdue: Int,
  suspect: Int,
}

pub data Batch { id: Int, origin: Text, cooked_at: Text, pieces: Int, remaining: Int }
pub data Level { at: Text, pieces: Int }
pub data Departure { at: Text, discarded: Int, missing: Int }
pub data Removal { at: Text, fate: Text, pieces: Int, batch: Int, origin: Text, wait_seconds: Int }
pub data Window { from: Text, to: Text, overdue: Int, suspect: Int }
pub data Spell { from: Text, to: Text, ended_by: Text }

pub fn reports_in(output: Str) -> List<Report> {
  output.lines().map(line => json.decode<Report>(line))
}

pub fn last_report(output: Str) -> Report {
  reports_in(output).last() else panic("nothing was printed")
}
