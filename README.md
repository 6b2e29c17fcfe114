# Life in the Hot Case

`hotcase` is for developers who are building a cooking planner for convenience stores, and need a
believable history of what was in the hot case. A store records when fried snacks are cooked, sold
and thrown out, but the pieces carry no labels, so nobody knows which one was sold.

From those records and any stock counts, `hotcase` rebuilds each product's stock and infers the
batches that nobody logged. It says how long pieces waited, when the case was empty, and what was
wasted by cooking too soon. It calls a sale *overdue* only if it was past the product's holding time
under every *assignment*, which is a way of matching the pieces that left with those that went in.

## A first run
From the top of this project, build the tool and give it a day's log and the holding times:

    stet build
    tmp/main examples/day.csv --holds examples/holds.csv

It prints a summary for each product, and then what it found, in time order:

    croquette (holding time 3h)
      Pieces: 6 cooked + 0 inferred = 5 sold + 1 discarded + 0 remaining
      Mean wait until sold: 1h44m to 2h32m
      Longest stay: 4h30m to 6h
      Overdue sales: at least 1
      Waste from overlaps: an estimated 0 of 1 discarded
      2027-01-09T10:00:00  too old   for 1h30m, something was past the holding time (peak: at least 2 pieces)
      2027-01-09T11:30:00  overdue   3 sold through 2027-01-09T12:10:00, with 2 fresh to sell: at least 1 overdue
      2027-01-09T13:00:00  empty     for 30m, until the log ends

    karaage (holding time 2h)
      Pieces: 12 cooked + 6 inferred = 13 sold + 5 discarded + 0 remaining
      Mean wait until sold: 25m23s to 39m14s, if the inferred batches were cooked when shown
      Longest stay: 2h to 3h, if the inferred batches were cooked when shown
      Overdue sales: none, as every sale can have been in time
      Waste from overlaps: an estimated 3 of 5 discarded
      2027-01-09T08:00:00  overlap   a batch went in on top of 3 pieces, wasting about 3
      2027-01-09T10:00:00  empty     for up to 1h40m, until an inferred batch
      2027-01-09T11:40:00  inferred  an unlogged batch of 6 pieces, with at least 2 cooked by this time

Three croquettes were sold from 11:30 through 12:10, and only two were fresh, so at least one was
overdue. Either sale could have had the fresh ones, so neither is named. Karaage was sold at 11:40
from a case that the log leaves empty, so a batch must have gone unlogged.

## The log and the options
The log is a CSV file for one hot case, or `-` for standard input. It starts like this:

    time,product,event,quantity
    2027-01-09 07:00,karaage,cook,6
    2027-01-09 07:20,karaage,sale,2

Its rows may be in any order. Other columns are ignored, though no two may have the same name.

| Column | What it holds |
|-|-|
| `time` | `2027-01-09 07:00`, with optional seconds. Either every row has a UTC offset, as in `2027-01-09T07:00:00+09:00`, or none does. Use offsets if the clocks change during the log. |
| `product` | Any name |
| `event` | `cook`, `sale`, `discard` or `count`. A count gives the pieces in the case after that second's other records. A product's counts in one second have to be equal. |
| `quantity` | A whole number of pieces, 0 or more. A negative one, such as a refund, is refused. |
| `store` | This column is optional. The log is refused unless every cell that isn't blank names the same store, in exactly the same way. |

| Option | What it does |
|-|-|
| `--holds FILE` | Reads holding times from a CSV file with the columns `product` and `hold`. Any others are ignored, even `store`. |
| `--hold 2h` | Sets the holding time of every other product. |
| `--lookback 6h` | Assumes that no inferred batch was cooked more than this much earlier than shown. By default there's no limit but the count before, so in a long log without counts, many windows will only be suspect. |
| `--emptied 23:00` | Acts as a count of 0 at that time each day, from each product's first record through the log's end. A product's own count in that second wins. |
| `--open 06:00-22:00` | Cuts empty spells to those hours, which may pass midnight. It changes nothing else in the report. |
| `--json` | Prints each product's whole history, as one line of JSON. |
| `--receipts` | Prints the overdue sales as CSV, in place of the report. It can't be used with `--json`. |

An option can be given twice only if it takes no value.

The times of `--emptied` and `--open` are HH:MM, from 00:00 to 23:59. They're read in the log's UTC
offset, so for a log that's all in UTC, give them in UTC. They don't follow clock changes, so with
either option, a log that has more than one offset is refused. Write it in one offset, or split it
at the clock change. `Z` and `+00:00` are one offset.

The tool exits with 0 whatever it finds, with 1 for a file that's refused or a missing holding time,
with 2 for a wrong option or an unreadable file, with 3 if output was lost, and with 141 if its
reader went away, as after `| head`. A million records take about a second.

## What it reports
- **inferred:** More left the case than was logged as cooked. The batch is as small as it can be,
  and is shown when the stock ran short, though it may have been cooked earlier. Later shortages
  within its holding time join it. Those pieces may have been cooked later, so the line then says
  how many were needed by the time shown. A count that finds extra pieces also infers a batch.
  Nothing joins a batch across a count, and a batch that's inferred after a count was cooked after
  it.
- **missing:** A count or an emptying found fewer pieces than the records leave. They're discards
  that nobody logged, and are included wherever discards are added up. They may have left at any
  moment since the count before, and overdue sales and "too old" periods hold whenever they did.
- **overdue:** More was sold in a window of time than was cooked within the holding time for it. No
  assignment avoids this, even if the inferred batches were cooked earlier than shown.
- **suspect:** The sales would be overdue, but a batch that's inferred later could explain them.
- **Overdue sales**, in the summary, are the fewest that any assignment has. An inferred piece can
  excuse only one sale, so this may be more than the overdue lines add up to. The difference is said
  to be "at no certain time". The suspect ones are the rest of what those lines list.
- **too old:** Something in the case was past its holding time, even if it was never sold.
- **empty:** The case had none of the product. With `--open`, a spell across a night is two. A spell
  that ends in an inferred batch lasted "up to" its length, as the batch may have been there
  earlier. So did each part of it that's cut at closing, unless there was a count or an emptying at
  or after that part's end, and before the batch's second.
- **overlap:** A batch went in while older pieces were still good, lost sales to them, and was
  partly thrown out. This is an estimate, from selling the oldest fresh piece first.
- **Waits** are the least and the most that any assignment gives.

## Limits
**The answers are only as good as the log.** They assume that its sales and counts are right, that
no more was cooked than is logged or inferred, and that no more was thrown out than is logged or
missing.
- Mistakes that cancel out aren't noticed. If staff threw out an old batch and cooked a new one, and
  logged neither, fresh pieces can be called overdue or too old, even if every count is right.
- With `--emptied`, one forgotten cook record can put fresh sales on the list of overdue sales.
- `--emptied` should be well after the last discard and before the first cook. A discard that's
  logged just after it counts twice, and a batch that's cooked in the second of an emptying or a
  count of 0 goes missing at once.
- With `--open`, a mistyped year prints an "empty" line for every day between.

**Nobody knows when the unlogged pieces came and went.**
- Waits, empty spells and overlaps take each inferred batch to have been cooked when it's shown, and
  each missing piece to have been discarded when it's shown. So an empty spell may be wrong if a
  later inferred batch was already in the case.
- With `--lookback`, a window may assert too few overdue sales, but never too many, and the total
  isn't affected. So the report can call a sale suspect that the list rightly has.

**The log is read just as it's written.**
- Times are whole seconds, and any fraction is dropped. So a sale at 10:30:00.1 can take a piece
  that was cooked at 10:30:00.9.
- Product names have to match exactly. "Karaage" and "karaage" are two products, as are names that
  differ only in their Unicode form. One that doesn't match `--holds` gets `--hold`, if that's
  given.
- Stores in a column that isn't named `store`, such as `shop`, are read as one hot case.
- A lone `"` in two rows makes one cell of the records between them.

**Lines that can't be written to standard error are lost,** and the exit code is still 0.

## JSON
For a program to read, `--json` prints one line for each product, with the fields below.

    tmp/main examples/day.csv --hold 2h --json

| Field | What it holds |
|-|-|
| `product`, `hold_seconds` | The name and the holding time |
| `totals` | `cooked`, `inferred`, `sold`, `discarded`, `missing`, `remaining`, `overdue`, `suspect` and `overlap_waste`, in pieces. `discarded` includes `missing`. `overdue` is the summary's, so it may be more than the windows' sum. |
| `mean_wait_until_sold_seconds`, `longest_stay_seconds` | `least` and `most`, or null if there were no such pieces |
| `batches` | `id`, `origin` (`logged` or `inferred`), `cooked_at`, `pieces`, and what's `remaining` in the example assignment |
| `stock` | The `pieces` in the case after each time `at` that has a record, such as a count, or an emptying that finds pieces missing |
| `departures` | What was `sold` and `discarded` `at` each time, how many of those discards were `missing`, and the `least` and `most` `wait_seconds` of any of those pieces |
| `example_assignment` | One possible history, with the fewest overdue sales: `at`, `fate` (`sold`, `discarded` or `missing`), `pieces`, `batch`, `origin` and `wait_seconds`. A long wait here isn't evidence against that sale. |
| `overdue_windows` | `from`, `to`, what was `sold`, the fresh pieces `cooked` and `inferred`, and how many sales were `overdue` or `suspect` |
| `empty_spells` | `from`, `to` and `ended_by` (`logged_batch`, `inferred_batch`, `closing` or `end_of_log`) |
| `overstays` | The "too old" periods: `from`, `to`, and the `pieces` that were too old at the peak |
| `overlaps` | `at`, `batch`, the `older_pieces` in the case, and the pieces `wasted` |

## The list of overdue sales
So that a store can look up the receipts, `--receipts` lists the sales that were certainly overdue:

    tmp/main examples/day.csv --hold 1h --receipts

On standard output, that prints:

    time,product,pieces
    2027-01-09T08:15:00,croquette,2
    2027-01-09T12:10:00,croquette,1

There's a row for each second in which a product had overdue sales under every assignment, with the
fewest of that second's pieces that can have been overdue. Suspect sales are left out. Rows are in
time order, and then in the report's order of products. Holding times, `--lookback`, `--emptied` and
the exit codes work as they do for the report, and `--open` changes no row.

**The rows can add up to less than the summary.** In the first example a croquette was overdue at
11:30 or at 12:10, but either sale could have been in time, so neither is listed. Standard error
then has a line for that product, and the exit code is still 0:

    hotcase: the list leaves out 1 overdue sale of "croquette", at no certain second: see the report

A product whose summary has suspect sales gets a line with their number, after any line about its
overdue ones. So the rows and these lines add up to the summary's overdue and suspect sales.

    hotcase: the list leaves out 1 suspect sale of "karaage": see the report

The header is always printed, and each line ends with a line feed. A name is put in double quotes
only if it has a comma, a double quote or a line break, and a double quote in it is doubled. Nothing
else in a name is changed, so a spreadsheet may take one that starts with `=` for a formula.

## What's proved, and what's only tested
It's proved that the pieces add up, and that the overdue sales, "too old" periods and bounds on
waiting that the tool works out are true, under the assumptions below. **It isn't proved that everything
is found.** A report that missed an overdue sale, or gave bounds that were too wide, would still
meet the proofs. Reading the log and the options is only tested, too.

### Proved, for any records
**The pieces add up.** Pieces cooked or inferred equal pieces sold, discarded or remaining, in total
and for each batch. None leaves before its batch is cooked, and the stock is never below zero. The
stock equals every count, and is 0 after every emptying, unless the product is counted then.

**Nothing is made up without a label.** The logged batches, sales and discards are just the recorded
ones, at their times. Any other batch is labeled as inferred, and any other discard is labeled as
missing, at a count or an emptying. There are no more of either kind of piece than the records need.
The order of a product's records changes neither them nor its stock.

**What's asserted is true in every story.** A *story* is one way that things could really have gone
(src/story.stet). It has just the logged batches, sales and discards, agrees with every count and
emptying, and has no more missing pieces than are shown. It may also have unlogged batches, and the
last column says what each proof assumes about those. The example assignment is a story that meets
all these assumptions, so every log has one.

| What's reported | What's so in every story | What's assumed |
|-|-|-|
| An "inferred" line | The pieces that it says were cooked by its time were, on top of the earlier inferred batches. | Nothing more is assumed. |
| A "too old" period | Something was too old all through it, and at some moment as many pieces as its peak. | Nothing more is assumed. |
| Overdue sales | There were at least that many in each window, in each listed second and in total. | No more pieces went unlogged than are inferred, and none was cooked more than `--lookback` earlier than shown. |
| Bounds on waiting | Each departure's wait, the mean wait and the longest stay are within them. | The unlogged pieces are just the inferred batches, cooked when shown. A missing piece waits until it's shown. |

**The output has those answers.** The reports and the list are made from the log as it was read. The
JSON has the totals, the labeled batches and example assignment, the overdue counts, the "too old"
periods and the bounds on waiting, and its windows keep inferred pieces apart from logged ones. Of
the text, just the "Pieces" line and the "inferred" lines are proved. The list is printed as its
header and its rows, in order of time and then of name, with no two for the same product and second.
Each row has at least one piece, and no more than were sold then.

The proofs are about runs that pass some checks, which are made on every run: that there's a batch
to take each piece from, that indexes are in range, that no number overflows, that a second's counts
are equal, and that no range's least is above its most.

### Only tested
**That everything is found** is tested against a slow model, which lists every story of a log of up
to six pieces (five if it has counts). On those logs, the overdue total, the list, the "too old"
periods and the bounds on waiting are exact, as is each window's count without `--lookback`. The
example assignment has the fewest overdue sales.

**The other findings** are tested on examples and generated logs. Those are the suspect sales, the
overlaps, the empty spells with their opening hours and their "up to", the JSON's `stock` and each
departure's pieces, and the text's overdue counts, "missing" lines and caveats. Tests also check
that the windows miss no overdue sale, that "every sale can have been in time" is true, and that the
list and what it's said to leave out add up to each summary.

**Reading the log** is tested in the same way. Its rows become the right records, their order
changes nothing that's printed, and each product is printed once. `--emptied` prints what daily
counts of 0 would, and a log is refused if it has two stores, or mixed offsets with a daily time.

**The rest** is tested on examples alone: reading the options, giving each product its holding time,
refusing other bad input before anything is printed, which shortages join one batch, and how times,
the list's lines and the rest of both reports are written.

## Working on it
The command is in src/main.stet. For each product, src/stock.stet rebuilds the stock, and
src/history.stet gathers what the other modules find in it. A module's tests are beside it, the
tests of the whole command are in src/command/, and the longer proofs are in src/proofs/. NOTES.md
has the rules that must always hold. To check a change, run `stet prove --thorough` and then
`stet test --thorough --scripts`.
