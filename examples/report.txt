croquette (holding time 3h)
  Pieces: 6 cooked + 0 inferred = 5 sold + 1 discarded + 0 remaining
  Mean wait until sold: 1h44m to 2h32m
  Longest stay: 4h30m to 6h
  Overdue sales: at least 1
  Waste from overlaps: an estimated 0 of 1 discarded
  2027-01-09T10:00:00  too old   for 1h30m, something was past the holding time (peak: at least 2 pieces)
  2027-01-09T11:30:00  overdue   3 sold through 2027-01-09T12:10:00, with 2 fresh to sell: at least 1 overdue
  2027-01-09T13:00:00  empty     for 30m, until the log ends

karaage (holding time 2h)
  Pieces: 12 cooked + 6 inferred = 13 sold + 5 discarded + 0 remaining
  Mean wait until sold: 25m23s to 39m14s, if the inferred batches were cooked when shown
  Longest stay: 2h to 3h, if the inferred batches were cooked when shown
  Overdue sales: none, as every sale can have been in time
  Waste from overlaps: an estimated 3 of 5 discarded
  2027-01-09T08:00:00  overlap   a batch went in on top of 3 pieces, wasting about 3
  2027-01-09T10:00:00  empty     for up to 1h40m, until an inferred batch
  2027-01-09T11:40:00  inferred  an unlogged batch of 6 pieces, with at least 2 cooked by this time
