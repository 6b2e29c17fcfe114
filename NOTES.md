# Notes

## Open questions
None.

## Rules that must always hold
1. Pieces cooked or inferred always equal pieces sold, discarded or remaining. The discarded ones
   include those that are missing, but a missing piece never passes for a logged discard.
2. Nothing is sold, or discarded, before it's cooked.
3. A sale is only called overdue if no assignment of the pieces avoids it. The total is the fewest
   that any assignment has. A row of `--receipts` has only the pieces that were overdue in its own
   second under every assignment, even if the rows then add up to less than the total.
4. An inferred batch is always labeled, and no more pieces are inferred than the records need. No
   more are said to have been cooked by a time than had to be.
5. Something is only said to have stayed too long if it did so under every assignment.
6. The bounds on waiting hold for every assignment of the rebuilt batches.
7. The order of the log's rows never changes the answer, or whether the log is refused.
8. The rebuilt stock equals every count, and no more pieces are missing than the records need.
9. An assignment agrees with every count, and has no more missing pieces than are shown. Rules 3 and
   5 hold whenever those left, since the count before. Rule 6 takes them as discarded when shown.
10. No row of `--receipts` has more pieces than were sold of that product in that second, and no sale
    is listed twice.
11. A refused run prints nothing on standard output.
12. `--emptied` and `--open` are only applied to a log whose rows are all on one clock.
13. For each product, the list and what it's said to leave out add up to the summary's overdue and
    suspect sales.
14. A log whose `store` column names two stores is never read as one hot case.

## Other rules
- Within a second, cooking comes first, then sales, discards and the count. A missing piece may have
  left just after a count, in the same second.
- A product's cook records in one second are one batch.
- A piece whose wait equals the holding time is still in time.
- Shortages join one inferred batch until its holding time ends, another batch is logged or the case
  is counted or emptied. A count's extra pieces join no earlier batch.
- A shortage and a count's extra pieces in one second are one batch, unless the shortage joins an
  earlier one.
- An overdue window doesn't end at a count.
- A later inferred batch counts in favor of every sale in each window that its lookback reaches,
  apart from those up to a count that came before the batch.
- An emptying is a count of 0, even if it finds nothing. One in the second of a product's first
  record, or of the log's end, counts too.
- An empty spell that ends just at closing time isn't cut short, so it keeps its own ending.
- A spell that ends in a second with both a logged and an inferred batch is ended by the logged one,
  so it doesn't say "up to". `--lookback` never changes which lines do.
- Pieces that were in the case before the log began show up as an inferred batch.
- A product's history starts at its own first record, and ends at the last record of any product.
  A count, or a row with a quantity of 0, can extend either end.
- Times are printed with the UTC offset of the log's latest record, if it has one.
- A log that's refused for its offsets is told the westmost and the eastmost, with UTC as `+00:00`.
  `-00:00` is UTC too. `--open` gets it refused even with `--receipts`, which doesn't use the hours.
- `--json` and `--receipts` may be repeated, as they take no value.
- Spaces of any kind around a product's or a store's name are ignored. Column names and events may
  be in any case.
- A log of two stores is refused at the first row of the second. A `store` column in `--holds` is
  ignored.
- A negative quantity, such as a refund, is refused. So is a log whose quantities add up to more than
  a 64-bit integer holds, counts included.
- The longest stay includes pieces that are discarded or remain. The mean wait's bounds are rounded
  outward to whole seconds.
- Only overlaps that wasted something are listed, and an inferred batch is never blamed for one.
- The numbers of sales that the list leaves out have commas, as in "1,200 suspect sales".
- In `--receipts`, a line break in a name is a line feed or a carriage return.
