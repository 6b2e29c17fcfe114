# Life in the Hot Case

`hotcase` rebuilds the shelf history of hot counter food from cooking, sale and disposal records,
and any stock counts. Pieces carry no labels, so it gives bounds that hold whichever piece was sold.

## Running it
Build it with `stet build`, which writes tmp/main. Then:

    tmp/main examples/day.csv --holds examples/holds.csv

    croquette (holding time 3h)
      Pieces: 6 cooked + 0 inferred = 5 sold + 1 discarded + 0 remaining
      Mean wait until sold: 1h44m to 2h32m
      Longest stay: 4h30m to 6h
      Overdue sales: at least 1
      Waste from overlaps: an estimated 0 of 1 discarded
      2027-01-09T10:00:00  too old   for 1h30m, something was past the holding time (peak: at least 2 pieces)
      2027-01-09T11:30:00  overdue   3 sold through 2027-01-09T12:10:00, with 2 fresh to sell: at least 1 overdue
      2027-01-09T13:00:00  empty     for 30m, until the log ends

    karaage (holding time 2h)
      Pieces: 12 cooked + 6 inferred = 13 sold + 5 discarded + 0 remaining
      Mean wait until sold: 25m23s to 39m14s, if the inferred batches were cooked when shown
      Longest stay: 2h to 3h, if the inferred batches were cooked when shown
      Overdue sales: none, as every sale can have been in time
      Waste from overlaps: an estimated 3 of 5 discarded
      2027-01-09T08:00:00  overlap   a batch went in on top of 3 pieces, wasting about 3
      2027-01-09T10:00:00  empty     for up to 1h40m, until an inferred batch
      2027-01-09T11:40:00  inferred  an unlogged batch of 6 pieces, with at least 2 cooked by this time

Either croquette sale could have had a fresh piece, so neither is named. But three pieces were sold
and only two were fresh.

**The log** is a CSV file for one hot case, or `-` for standard input. Its rows may be in any order,
and other columns are ignored, though no two columns may have the same name.

| Column | What it holds |
|-|-|
| `time` | `2027-01-09 07:00`, with optional seconds. Either every row has a UTC offset, as in `2027-01-09T07:00:00+09:00`, or none does. Use offsets if the clocks change during the log. With `--emptied` or `--open`, every row has to have the same offset. |
| `product` | Any name |
| `event` | `cook`, `sale`, `discard` or `count`. A count gives the pieces in the case after that second's other records. A product's counts in one second have to be equal. |
| `quantity` | A whole number of pieces, 0 or more |
| `store` | Optional. Every cell that isn't blank has to name the same store. |

| Option | What it does |
|-|-|
| `--holds FILE` | Reads holding times from a CSV file with the columns `product` and `hold`. |
| `--hold 2h` | Sets the holding time of every other product. |
| `--lookback 6h` | Assumes that no inferred batch was cooked more than this much earlier than shown. By default there's no limit but the count before, so in a long log without counts, many windows will only be suspect. |
| `--emptied 23:00` | Acts as a count of 0 at that time each day, from each product's first record through the log's end. A product's own count in that second wins. |
| `--open 06:00-22:00` | Cuts empty spells to those hours, which may pass midnight. It changes nothing else in the report. |
| `--json` | Prints each product's whole history, as one line of JSON. |
| `--receipts` | Prints the overdue sales as CSV, in place of the report. It can't be used with `--json`. |

An option that takes a value can't be given twice.

Daily times are HH:MM, from 00:00 to 23:59, in the log's UTC offset.

It exits with 0 whatever it finds, with 1 for an invalid file or a missing holding time, with 2 for
a wrong option or an unreadable file, with 3 if output was lost, and with 141 if its reader went
away, as after `| head`. A million records take about a second.

## What it reports
- **inferred:** More left the case than was logged as cooked. The batch is as small as it can be,
  and is shown when the stock ran short, though it may have been cooked earlier. Later shortages
  within its holding time join it. Those pieces may have been cooked later, so the line then says
  how many were needed by the time shown. A count that finds extra pieces also infers a batch.
  Nothing joins a batch across a count, and a batch that's inferred after a count was cooked after
  it.
- **missing:** A count or an emptying found fewer pieces than the records leave. They're discards
  that nobody logged, and are included wherever discards are added up. They may have left at any
  moment since the count before, and overdue sales and "too old" periods hold whenever they did.
- **overdue:** More was sold in a window of time than was cooked within the holding time for it. No
  assignment avoids this, even if the inferred batches were cooked earlier than shown.
- **suspect:** The same, except that a batch that's inferred later could explain it.
- **Overdue sales**, in the summary, are the fewest that any assignment has. An inferred piece can
  excuse only one sale, so this may be more than the overdue lines add up to. The difference is said
  to be "at no certain time". The suspect ones are the rest of what those lines list.
- **too old:** Something in the case was past its holding time, even if it was never sold.
- **empty:** The case had none of the product. With `--open`, a spell across a night is two. A spell
  that ends in an inferred batch lasted "up to" its length, as the batch may have been there
  earlier. So did each part of it that's cut at closing, unless there was a count or an emptying at
  or after that part's end, and before the batch's second.
- **overlap:** A batch went in while older pieces were still good, lost sales to them, and was
  partly thrown out. This is an estimate, from selling the oldest fresh piece first.
- **Waits** are the least and the most that any assignment gives.

## Limits
- Everything assumes that the sales and counts are right, that no more was cooked than is logged or
  inferred, and that no more was thrown out than is logged or missing.
- Waits, empty spells and overlaps follow the rebuilt history. They take each inferred batch to have
  been cooked when it's shown, and each missing piece to have been discarded when it's shown. So an
  empty spell may be wrong if a later inferred batch was already in the case.
- `--lookback` has no default, so an inferred batch can excuse a sale as far back as the count
  before.
- With `--lookback`, a window may assert too few overdue sales, but never too many. The total isn't
  affected.
- Times are whole seconds, and any fraction is dropped. So a sale at 10:30:00.1 can take a piece
  that was cooked at 10:30:00.9.
- Product names have to match exactly. "Karaage" and "karaage" are two products, as are names that
  differ only in their Unicode form. One that doesn't match `--holds` gets `--hold`, if that's
  given.
- A log is of one hot case, so one whose `store` column has two different values is refused, with
  exit code 1. Values have to match exactly, apart from spaces around them, and blank cells are
  skipped. Stores in a column of another name, such as `shop`, aren't noticed, and are read as one
  hot case.
- Daily times don't follow clock changes, and a log can't say which of its UTC offsets is the
  store's. So with `--emptied` or `--open`, a log that has more than one is refused (exit code 1).
  Write it in one offset, or split it at the clock change. `Z` and `+00:00` are one offset. Daily
  times are read in that offset, so for a log that's all in UTC, give them in UTC.
- `--emptied` should be well after the last discard and before the first cook. A discard that's
  logged just after it counts twice, and a batch that's cooked in the second of an emptying or a
  count of 0 goes missing at once.
- With `--emptied`, one forgotten cook record can put fresh sales on the list.
- With `--lookback`, the report can call a sale suspect that the list rightly has.
- A lone `"` in two rows makes one cell of the records between them.
- With `--open`, a mistyped year prints an "empty" line for every day between.
- Lines that can't be written to standard error are lost, and the exit code is still 0.

## JSON
    tmp/main examples/day.csv --hold 2h --json

| Field | What it holds |
|-|-|
| `product`, `hold_seconds` | The name and the holding time |
| `totals` | `cooked`, `inferred`, `sold`, `discarded`, `missing`, `remaining`, `overdue`, `suspect` and `overlap_waste`, in pieces. `discarded` includes `missing`. `overdue` is the summary's, so it may be more than the windows' sum. |
| `mean_wait_until_sold_seconds`, `longest_stay_seconds` | `least` and `most`, or null if there were no such pieces |
| `batches` | `id`, `origin` (`logged` or `inferred`), `cooked_at`, `pieces`, and what's `remaining` in the example assignment |
| `stock` | The `pieces` in the case after each time `at` that has a record, such as a count, or an emptying that finds pieces missing |
| `departures` | What was `sold` and `discarded` `at` each time, how many of those discards were `missing`, and the `least` and `most` `wait_seconds` of any of those pieces |
| `example_assignment` | One possible history, with the fewest overdue sales: `at`, `fate` (`sold`, `discarded` or `missing`), `pieces`, `batch`, `origin` and `wait_seconds`. A long wait here isn't evidence against that sale. |
| `overdue_windows` | `from`, `to`, what was `sold`, the fresh pieces `cooked` and `inferred`, and how many sales were `overdue` or `suspect` |
| `empty_spells` | `from`, `to` and `ended_by` (`logged_batch`, `inferred_batch`, `closing` or `end_of_log`) |
| `overstays` | The "too old" periods: `from`, `to`, and the `pieces` that were too old at the peak |
| `overlaps` | `at`, `batch`, the `older_pieces` in the case, and the pieces `wasted` |

## The list of overdue sales
    tmp/main examples/day.csv --hold 1h --receipts

    time,product,pieces
    2027-01-09T08:15:00,croquette,2
    2027-01-09T12:10:00,croquette,1

There's a row for each second in which a product had overdue sales under every assignment, with the
fewest of that second's pieces that can have been overdue. Suspect sales are left out. Rows are in
time order, and then in the report's order of products. Holding times, `--lookback`, `--emptied` and
the exit codes work as they do for the report, and `--open` changes no row.

**The rows can add up to less than the summary.** In the first example a croquette was overdue at
11:30 or at 12:10, but either sale could have been in time, so neither is listed. Standard error
then has a line for that product, and the exit code is still 0:

    hotcase: the list leaves out 1 overdue sale of "croquette", at no certain second: see the report

A product whose summary has suspect sales gets a line with their number, after any line about its
overdue ones. So the rows and these lines add up to the summary's overdue and suspect sales.

    hotcase: the list leaves out 1 suspect sale of "karaage": see the report

The header is always printed, and each line ends with a line feed. A name is put in double quotes
only if it has a comma, a double quote or a line break, and a double quote in it is doubled. Nothing
else in a name is changed, so a spreadsheet may take one that starts with `=` for a formula.

## What's proved, and what's only tested
A *story* is one way that things could really have gone: when each piece was cooked, and when and
how it left (src/story.stet). It has just the logged batches, sales and discards, and agrees with
every count and emptying. Nothing in it leaves before it's cooked. It may also have unlogged pieces.
It has no more missing pieces than the report shows, and each may have left at any moment since the
count before.

So the proofs don't cover mistakes that cancel out. If staff threw out an old batch and cooked a new
one, and logged neither, then fresh pieces can be called overdue or too old, even if every count is
right.

Proved about each product's history, for any records:
- Pieces cooked or inferred equal pieces sold, discarded or remaining, in total and for each batch.
- No piece is sold or discarded before its batch is cooked, and the stock is never below zero.
- The logged batches, sales and discards are just the recorded ones, at their times. Any other batch
  is labeled as inferred. Any other discard is labeled as missing, and is shown at a count or an
  emptying.
- The stock equals every count. It's 0 after every emptying, unless the product is counted then.
- No more pieces are inferred, or shown as missing, than the records need.
- When an "inferred" line says that some pieces were cooked by its time, that's so in every story,
  on top of the earlier inferred batches.
- Every story has at least the overdue sales that are reported, in each window and in total. This
  assumes no more unlogged pieces than are inferred. With `--lookback`, it also assumes that none
  was cooked more than that much earlier than shown.
- In every story, something is too old all through each "too old" period, and at some moment as many
  pieces as the peak. That's so whenever the unlogged pieces were cooked.
- Every story is within the bounds on each departure's wait, on the mean wait and on the longest
  stay. This assumes that the unlogged pieces are just the inferred batches, cooked when shown. A
  missing piece's wait runs until it's shown.
- The example assignment is a story that meets all these assumptions, so every log has one.
- The order of a product's records doesn't change its stock, its inferred batches or its missing
  pieces.

Proved about the reports:
- Each is made from its product's records as they were read, and that log's end and UTC offset.
- The JSON's totals balance, and have just the recorded pieces, apart from those that are labeled as
  inferred or missing.
- The JSON has the history's batches and example assignment, with their labels, and its overdue
  counts, "too old" periods and bounds on waiting. Each overdue window counts the inferred pieces
  apart from the logged ones.
- The text has the history's "Pieces" line, and an "inferred" line for each inferred batch.

Proved about the list of overdue sales:
- It's made from the log as it was read, and is printed as the header and a line for each row.
- Each row has at least one piece, and no more than were sold of that product in that second.
- The rows are in order of time and then of name, and no two are for the same product and second.
- In every story, at least a row's pieces were sold overdue in its second. This has the same
  assumptions as the report's overdue sales.

**It isn't proved that everything is found.** A report or a list that missed an overdue sale, or gave
bounds that were too wide, would still meet the proofs. That's tested against a model, which lists
every story of a log of up to six pieces (five if it has counts). On those logs:
- The total of overdue sales, the "too old" periods and the bounds on waiting are exact. So is each
  window's count, without `--lookback`.
- The list has all the overdue sales that a second is certain to have.
- The example assignment has the fewest overdue sales.

Only tested, on examples and generated logs:
- That the log's rows become the right records, that their order changes nothing that's printed, and
  that each product is printed once.
- That "every sale can have been in time" is true, and that the windows miss no overdue sale.
- The suspect counts, the overlaps, and the empty spells and their cutting to opening hours,
  including which lines say "up to".
- That `--emptied` prints what daily counts of 0 would.
- That a log is refused if its `store` column names two stores.
- That daily times are in every row's UTC offset, or else the log is refused.
- The JSON's `stock` and each departure's pieces, and the text's overdue counts, "missing" lines and
  caveats.
- That the list and what it's said to leave out add up to each summary's overdue and suspect sales.

Only tested, on examples:
- Reading the options, and giving each product the right holding time. The proofs take these as
  given.
- Refusing bad input, such as unequal counts or a repeated option, before anything is printed.
- Which shortages join one batch.
- How times and the list's lines are written, and the rest of both reports.

Checked at run time: that there's a batch to take each piece from, that indexes are in range, that
no number overflows, that a second's counts are equal, and that no range's least is above its most.
The proofs are about runs that pass those checks.
