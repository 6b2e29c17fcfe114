# Notes

## Open questions
None.

## Rules that must always hold
1. **The pieces add up.** Pieces cooked or inferred always equal pieces sold, discarded or
   remaining, and the rebuilt stock equals every count. The discarded ones include the missing.
2. **Nothing is sold, or discarded, before it's cooked.**
3. **What nobody logged is labeled, and is as little as it can be.** An inferred batch never passes
   for a logged one, nor a missing piece for a logged discard. No more pieces are inferred, are
   missing, or are said to have been cooked by a time, than the records need.
4. **Only what's so under every assignment is asserted.** An assignment agrees with every count, and
   has no more missing pieces than are shown.
   - A sale is only called overdue, and something is only said to have stayed too long, if no
     assignment avoids it, whenever the missing pieces left since the count before. The overdue
     total is the fewest that any assignment has.
   - The bounds on waiting hold for every assignment of the rebuilt batches, with the missing pieces
     discarded when they're shown.
5. **The list has only certain sales, and accounts for the rest.** A row of `--receipts` has only
   the pieces that were overdue in its own second under every assignment, and never more than were
   sold of that product then. No sale is listed twice. For each product, the rows and what they're
   said to leave out add up to the summary's overdue and suspect sales.
6. **A log is answered or refused as a whole.** The order of its rows never changes the answer, or
   whether it's refused, and a refused run prints nothing on standard output. It's always refused if
   its `store` column names two stores, or if it's given `--emptied` or `--open` and its rows aren't
   all on one clock.

## Other rules
- Within a second, cooking comes first, then sales, discards and the count. A product's cook records
  in one second are one batch. A missing piece may have left just after a count, in the same second.
- A piece whose wait equals the holding time is still in time.
- No shortage joins an inferred batch once another batch is logged. A count's extra pieces join no
  earlier batch, but are one batch with a shortage in their own second that joins none either.
- Pieces that were in the case before the log began show up as an inferred batch.
- An overdue window can span a count. A later inferred batch counts in favor of every sale in each
  window that its lookback reaches, apart from those up to a count that came before the batch.
- An emptying counts even if it finds nothing, and even in the second of a product's first record or
  of the log's end.
- An empty spell that ends just at closing time isn't cut short, so it keeps its own ending.
- A spell that ends in a second with both a logged and an inferred batch is ended by the logged one,
  so it doesn't say "up to". Any other that an inferred batch ends says so at any `--lookback`.
- A product's history starts at its own first record, and ends at the last record of any product.
  A count, or a row with a quantity of 0, can extend either end.
- The longest stay includes pieces that are discarded or remain. The mean wait's bounds are rounded
  outward to whole seconds.
- An inferred batch is never blamed for an overlap.
- Times are printed with the UTC offset of the log's latest record, if it has one.
- Spaces of any kind around a product's or a store's name are ignored. Column names and events may
  be in any case.
- A log is refused if its quantities add up to more than a 64-bit integer holds, counts included.
- A log of two stores is refused at the first row of the second.
- A log that's refused for its offsets is told the westmost and the eastmost, with UTC as `+00:00`.
  `-00:00` is UTC too. `--open` gets it refused even with `--receipts`, which doesn't use the hours.
- In `--receipts`, a line break in a name is a line feed or a carriage return. The numbers of sales
  that the list leaves out have commas, as in "1,200 suspect sales".
