# Reviews

## 2027-01-09, at ab02b87 (after `--receipts`)
**No bug was found.** The gaps below are for the owner to decide.

### What was tried
- 160,000 random product histories of up to 16 records, mixing counts, `--emptied`, `--lookback` and
  `--open`, against a separate model that matches single pieces. The stock, inferred batches, empty
  spells, overdue and suspect totals, and the list's rows and what it leaves out all agreed. So did
  the "too old" periods, on a sample. Windows differed only as in gap 5.
- A simulated year in which each piece's age was known. Every listed sale really was overdue.
- Odd CSV, names, times, offsets, quantities and durations. A log cut short at every byte, given
  twice, or reached through a link. Each output piped back in, or written to a full disk.
- Eight shapes of a million records, such as a million products or one long window full of counts,
  through both reports and the list. None took over 1.5 s or 900 MB.

### For the owner to decide
Each of these was seen, exits with 0, and could hurt a user. README.md or NOTES.md allows all but the
last. The examples are for one product, with `--hold 2h`.

1. **After a clock change, `--emptied` changes who is refunded on earlier days.** Cook 2 at
   2026-03-07T19:00-05:00 and sell 2 at 22:30, with `--emptied 23:00 --receipts`: both are listed.
   Add a cook at 2026-03-09T08:00-04:00, and the list is empty. The emptying has moved to 22:00 on
   the store's clock, so the report has 2 missing, 2 inferred and "every sale can have been in time".
   In autumn it goes the other way, and lists a sale that wasn't listed before. Even without
   `--emptied`, the row says 23:30-04:00 for a receipt that says 22:30. Should such a log get a
   warning, or each day its own offset?
2. **One stray record can take a sale off the list, with no notice.** Cook 1 at 08:00 and sell it at
   14:00. A discard of 1 a month later makes that sale suspect, so `--receipts` prints only its
   header, and nothing on standard error. A count, `--emptied` or `--lookback` prevents it. Should
   standard error also say how many sales are suspect?
3. **The list doesn't cover all that the summary counts,** though the ticket asks for that. This is
   the open question in NOTES.md. The simulated year had 6,956 overdue sales, of which the summary
   counted 3,808 and the list had 3,729. Standard error gave the other 79, but not their days.
4. **A name that's spelled two ways hides overdue sales.** Cook 2 "Karaage" at 08:00 and sell 2
   "karaage" at 11:00: the list is empty, with no notice. Likewise, a name that just misses its row
   in `--holds` silently gets `--hold`, and the list doesn't show which holding time was used.
5. **With `--lookback`, the report can call a sale suspect that the list has.** Cook 2 at 08:00, and
   sell 1 at 11:00, 1 at 18:00 and 2 at 19:00, with `--lookback 1h`. The list rightly has 11:00. The
   report says "2 at no certain time", and that 11:00 through 18:00 is suspect "unless a later
   inferred batch was cooked by then", though that batch can't have been cooked before 18:00. Someone
   who checks the list against the report may refuse the refund.
6. **A discard that's logged just after `--emptied` counts twice.** Cook 4 at 21:30 and discard 4 at
   23:02, with `--emptied 23:00`: "4 cooked + 4 inferred = 0 sold + 8 discarded (4 missing)".
7. **With `--open`, an uncertain empty spell reads as certain.** Cook 2 at 08:00, sell 2 at 09:00,
   and discard 2 at noon the next day, with `--open 06:00-22:00`. The first day is "empty for 13h,
   until closing", though the 2 unlogged pieces may have been there. Only the second says "up to".
8. **A name that starts with `=` goes into the list unchanged,** so a spreadsheet may run it.
9. **Only the last `--holds` is read.** With `--holds a.csv --holds b.csv --hold 9h`, the products in
   a.csv silently get 9h.
