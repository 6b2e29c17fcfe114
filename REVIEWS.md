# Reviews
Each review describes the program at its own commit. Gaps 2, 7, 9 and 13 have since been mended, and
the owner has settled gap 3: the list has only certain sales. The logs of gaps 1 and 11 are refused
with `--emptied` or `--open`, and that of gap 15 if its column is named `store`.

## 2027-01-09, at ab02b87 (after `--receipts`)
**No bug was found.** The gaps below are for the owner to decide.

### What was tried
- 160,000 random product histories of up to 16 records, mixing counts, `--emptied`, `--lookback` and
  `--open`, against a separate model that matches single pieces. The stock, inferred batches, empty
  spells, overdue and suspect totals, and the list's rows and what it leaves out all agreed. So did
  the "too old" periods, on a sample. Windows differed only as in gap 5.
- A simulated year in which each piece's age was known. Every listed sale really was overdue.
- Odd CSV, names, times, offsets, quantities and durations. A log cut short at every byte, given
  twice, or reached through a link. Each output piped back in, or written to a full disk.
- Eight shapes of a million records, such as a million products or one long window full of counts,
  through both reports and the list. None took over 1.5 s or 900 MB.

### For the owner to decide
Each of these was seen, exits with 0, and could hurt a user. README.md or NOTES.md allows all but the
last. The examples are for one product, with `--hold 2h`.

1. **After a clock change, `--emptied` changes who is refunded on earlier days.** Cook 2 at
   2026-03-07T19:00-05:00 and sell 2 at 22:30, with `--emptied 23:00 --receipts`: both are listed.
   Add a cook at 2026-03-09T08:00-04:00, and the list is empty. The emptying has moved to 22:00 on
   the store's clock, so the report has 2 missing, 2 inferred and "every sale can have been in time".
   In autumn it goes the other way, and lists a sale that wasn't listed before. Even without
   `--emptied`, the row says 23:30-04:00 for a receipt that says 22:30. Should such a log get a
   warning, or each day its own offset?
2. **One stray record can take a sale off the list, with no notice.** Cook 1 at 08:00 and sell it at
   14:00. A discard of 1 a month later makes that sale suspect, so `--receipts` prints only its
   header, and nothing on standard error. A count, `--emptied` or `--lookback` prevents it. Should
   standard error also say how many sales are suspect?
3. **The list doesn't cover all that the summary counts,** though the ticket asks for that. This is
   the open question in NOTES.md. The simulated year had 6,956 overdue sales, of which the summary
   counted 3,808 and the list had 3,729. Standard error gave the other 79, but not their days.
4. **A name that's spelled two ways hides overdue sales.** Cook 2 "Karaage" at 08:00 and sell 2
   "karaage" at 11:00: the list is empty, with no notice. Likewise, a name that just misses its row
   in `--holds` silently gets `--hold`, and the list doesn't show which holding time was used.
5. **With `--lookback`, the report can call a sale suspect that the list has.** Cook 2 at 08:00, and
   sell 1 at 11:00, 1 at 18:00 and 2 at 19:00, with `--lookback 1h`. The list rightly has 11:00. The
   report says "2 at no certain time", and that 11:00 through 18:00 is suspect "unless a later
   inferred batch was cooked by then", though that batch can't have been cooked before 18:00. Someone
   who checks the list against the report may refuse the refund.
6. **A discard that's logged just after `--emptied` counts twice.** Cook 4 at 21:30 and discard 4 at
   23:02, with `--emptied 23:00`: "4 cooked + 4 inferred = 0 sold + 8 discarded (4 missing)".
7. **With `--open`, an uncertain empty spell reads as certain.** Cook 2 at 08:00, sell 2 at 09:00,
   and discard 2 at noon the next day, with `--open 06:00-22:00`. The first day is "empty for 13h,
   until closing", though the 2 unlogged pieces may have been there. Only the second says "up to".
8. **A name that starts with `=` goes into the list unchanged,** so a spreadsheet may run it.
9. **Only the last `--holds` is read.** With `--holds a.csv --holds b.csv --hold 9h`, the products in
   a.csv silently get 9h.

## 2027-01-09, at 78169d1 (a second look at the same code)
**No bug was found.** The gaps below are new, and are numbered on from those above.

### What was tried
- 24,000 random product histories of up to 45 records and 91 pieces, twelve products to a log, with
  `--holds`, offsets, counts and the other options. A separate model matched the single pieces of
  each rebuilt history. The bounds on the mean wait, the longest stay and a sampled departure were
  exact. The example assignment had the fewest overdue sales, no sale outside the windows had to be
  overdue, and the waste from overlaps was the most that the example's lost sales can account for.
- On the same logs, the text agreed with the JSON. Multiplying one product's quantities up to the
  64-bit limit multiplied its JSON's pieces and its rows in the list, and left its times alone.
- Repeated, empty and misspelled options, stray quotes, ragged rows, other line endings, control
  characters, leap seconds, and file names that aren't UTF-8.
- Signals while reading and writing, closed streams, and pipes that stall for 35 s. None gave a
  cut-short report or list with exit 0.
- A million records with 204 columns (2.2 s), and a header of 200,000 columns.

### For the owner to decide
Each of these was seen, and exits with 0 and no warning. The examples are for one product, with
`--hold 2h`.

10. **With `--emptied`, one forgotten cook record can get fresh sales refunded.** Cook 4 at 08:00,
    cook 4 more at 11:00 without logging them, and sell 2 of those at 11:30. With `--emptied 23:00`
    and a log that runs past it, both sales are listed. If the 6 leftovers are logged as discarded,
    neither is. README.md says that mistakes which cancel out aren't covered, but here the second
    "mistake" is only the unlogged emptying that the option is for. Should the list mark a sale that
    has missing pieces at its next count?
11. **One record in UTC can move `--emptied` by many hours.** Cook 2 at 07:00+09:00 and sell 2 at
    10:00+09:00, with `--emptied 23:00`: both are listed. Add another product's record at 03:00Z, and
    the list is empty, as the case is now emptied at 08:00 on the store's clock. This is the rule of
    gap 1, but needs no clock change. If the till and the fryer write different offsets, the answer
    depends on which wrote last. Should there be an option for the store's offset?
12. **A batch that's cooked in the minute of a count or an emptying goes missing at once.** Count 0
    and then cook 4, both logged as 06:00, and sell 4 at 09:00. The report has 4 missing, 4 inferred
    and "every sale can have been in time", and the list is empty. So does `--emptied 06:00` in place
    of the count, while `--emptied 05:59` lists all 4. The rule is the owner's, but in a log without
    seconds it covers a whole minute, and counting just before refilling is natural.
13. **A second `--emptied` or `--open` replaces the first,** as in gap 9. For a store that empties the
    case twice a day, cook 2 at 12:00 and sell 2 at 17:00. `--emptied 14:00 --emptied 23:00` lists
    both, and the other order lists neither. Should a repeated option be refused?
14. **Ditto marks in a column of notes swallow records.** If two rows have just `"` in their last
    cell, CSV makes one cell of all that's between them. Cook 2 at 08:00, discard 1 at 11:00 (`"`),
    cook 2 at 11:01 (`"`) and sell 1 at 11:30: the second batch is lost, and the sale is listed.
15. **A log of two hot cases is read as one,** since a column such as `store` is ignored. A cooks 2
    at 08:00 and sells them at 11:00, and B cooks 2 at 10:30: the list is empty.
16. **One wrong year stretches every product's history.** With `--open 06:00-22:00`, a record in 2207
    gives a sold-out product over 65,000 "empty" lines. With one at 9999-12-31, a log of 41 records
    and 21 products printed 3.3 GB, in 14 s.
17. **If standard error can't be written, a short list passes for a whole one.** The first example in
    README.md, with `--receipts 2>/dev/full`, prints only the header. The line about the sale that's
    left out is lost, and the exit code isn't the 3 of lost output.
