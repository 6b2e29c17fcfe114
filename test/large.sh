#!/bin/sh
# Runs a million records of one product through both reports, with and without counts, and then the
# largest quantities over the longest time.
set -e

# Random records, a minute apart, with more cooked than removed, so that old batches pile up.
awk 'BEGIN {
  srand(1)
  print "time,product,event,quantity"
  for (i = 0; i < 1000000; i++) {
    day = int(i / 1440)
    roll = rand()
    event = roll < 0.12 ? "cook" : roll < 0.9 ? "sale" : "discard"
    quantity = event == "cook" ? 12 : 1 + int(rand() * 2)
    total[event] += quantity
    printf "%d-%02d-%02d %02d:%02d,wings,%s,%d\n", 2027 + int(day / 336), 1 + int(day / 28) % 12,
      1 + day % 28, int(i / 60) % 24, i % 60, event, quantity
  }
  printf "Pieces: %d cooked + [0-9]* inferred = %d sold + %d discarded\n",
    total["cook"], total["sale"], total["discard"] > "expected"
}' > log.csv

"$PROGRAM" log.csv --hold 20m > out
grep -q -f expected out
"$PROGRAM" log.csv --hold 20m --json > out
test "$(wc -l < out)" -eq 1

# The same, with a count in place of each discard.
sed 's/,discard,/,count,/' log.csv > counts.csv
"$PROGRAM" counts.csv --hold 20m --emptied 23:00 --open 06:00-22:00 > out
grep -q '^  Pieces: .* \([0-9]*\) discarded (\1 missing)' out
"$PROGRAM" counts.csv --hold 20m --emptied 23:00 --open 06:00-22:00 --json > out
test "$(wc -l < out)" -eq 1

cat > log.csv <<'END'
time,product,event,quantity
0000-01-01 00:00,wings,cook,4000000000000000000
9999-12-31 23:59,wings,sale,5223372036854775807
END
"$PROGRAM" log.csv --hold 1s > out
grep -qF '4000000000000000000 cooked + 1223372036854775807 inferred' out
grep -qF 'Overdue sales: at least 4000000000000000000' out

cat > log.csv <<'END'
time,product,event,quantity
0000-01-01 00:00,wings,count,4000000000000000000
9999-12-31 23:59,wings,sale,5223372036854775807
END
"$PROGRAM" log.csv --hold 1s --emptied 23:00 > out
grep -qF '9223372036854775807 inferred = 5223372036854775807 sold' out
grep -qF '4000000000000000000 discarded (4000000000000000000 missing)' out

# The case is empty for all but the first of the 3,652,425 days.
test "$("$PROGRAM" log.csv --hold 1s --emptied 23:00 --open 06:00-22:00 | grep -c 'until closing')" \
  -eq 3652424
