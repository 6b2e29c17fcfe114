# Notes

## Open questions
- **When was an unlogged batch cooked?** The records only show when the stock ran short. The rebuilt
  history puts the batch there, which is the latest that its first piece can have been. But had it
  been cooked earlier, it might explain sales that look overdue. So by default, any batch that's
  inferred later counts in those sales' favor, and their window is reported as suspect instead of
  overdue. In a long log, the total may then be high while few windows are asserted. `--lookback`
  limits how much earlier a batch may have been cooked. Should it have a default?
- **Is a run of shortages one unlogged batch?** It's taken to be. After a sale of 1 at 10:00 and of 5
  at 10:50, with nothing logged, the history has a batch of 6 at 10:00, though 5 may have been cooked
  later. Overdue sales and "too old" periods hold either way, but the waits and the empty spells
  don't. The alternative is a batch for each shortage, with no wait and an empty case between them.
- **Should an empty spell be certain?** It's taken from the rebuilt history, so "empty for 1h" may be
  wrong if a later inferred batch was already in the case. The alternative is to mark those spells,
  as suspect sales are marked.
- **Does the order within a second matter?** Fractions are dropped, so a sale at 10:30:00.1 can take
  a piece that was cooked at 10:30:00.9. The alternative is to keep them and infer a batch there,
  which could also excuse an earlier overdue sale.
- **Are "Karaage" and "karaage" one product?** They're two, as are names that differ only in their
  Unicode form. A name that doesn't match `--holds` quietly gets `--hold`, if that's given.
- **What waste does an overlap cause?** The spec doesn't define it. Here it's a discarded piece that
  lost a sale to an older batch, in the rebuilt history. That's an estimate, and not a bound.
- **Do closed hours count as empty spells?** They do, since the records don't give opening hours.

## Rules that must always hold
1. Pieces cooked or inferred always equal pieces sold, discarded or remaining.
2. Nothing is sold, or discarded, before it's cooked.
3. A sale is only called overdue if no assignment of the pieces avoids it. The total is the fewest
   that any assignment has.
4. An inferred batch is always labeled, and no more pieces are inferred than the records need. No
   more are said to have been cooked by a time than had to be.
5. Something is only said to have stayed too long if it did so under every assignment.
6. The bounds on waiting hold for every assignment of the rebuilt batches.
7. The order of the log's rows never changes the answer.

## Other rules
- Times are in whole seconds, and any fraction is dropped. Within a second, cooking comes first.
- A product's cook records in one second are one batch.
- A piece whose wait equals the holding time is still in time.
- Shortages join one inferred batch until its holding time ends or another batch is logged.
- A later inferred batch counts in favor of every sale in each window that its lookback reaches. So
  a window may assert fewer overdue sales than every assignment has there, but never more.
- Pieces that were in the case before the log began show up as an inferred batch.
- A product's history starts at its own first record, and ends at the last record of any product.
  A row with a quantity of 0 can extend either end.
- Times are printed with the UTC offset of the log's latest record, if it has one.
- Product names have to match exactly, apart from spaces of any kind around them. Column names and
  events may be in any case.
- A negative quantity, such as a refund, is refused. So is a log whose quantities add up to more than
  a 64-bit integer holds.
- The longest stay includes pieces that are discarded or remain. The mean wait's bounds are rounded
  outward to whole seconds.
- Only overlaps that wasted something are listed, and an inferred batch is never blamed for one.
