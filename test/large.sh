#!/bin/sh
# Runs a million records of one product through both reports and the list, with and without counts,
# and with a store and an offset. Then it runs a list of nearly a million rows, and the largest
# quantities over the longest time.
set -e

# Adds up the sales of one kind that the file notes says are left out.
left_out() {
  tr -d , < notes | awk -v kind="$1" '$7 == kind { total += $6 } END { print total + 0 }'
}

# Checks that the list and what it leaves out add up to the summary in the file out.
expect_whole_list() {
  "$PROGRAM" "$@" --receipts > list 2> notes
  listed=$(awk -F, 'NR > 1 { total += $3 } END { print total + 0 }' list)
  grep -qE "Overdue sales: at least $((listed + $(left_out overdue)))( |,|$)" out
  suspect=$(sed -n 's/^  Overdue sales: .*, and \([0-9]*\) suspect$/\1/p' out)
  test "$(left_out suspect)" -eq "${suspect:-0}"
}

# Random records, a minute apart, with more cooked than removed, so that old batches pile up.
awk 'BEGIN {
  srand(1)
  print "time,product,event,quantity"
  for (i = 0; i < 1000000; i++) {
    day = int(i / 1440)
    roll = rand()
    event = roll < 0.12 ? "cook" : roll < 0.9 ? "sale" : "discard"
    quantity = event == "cook" ? 12 : 1 + int(rand() * 2)
    total[event] += quantity
    printf "%d-%02d-%02d %02d:%02d,wings,%s,%d\n", 2027 + int(day / 336), 1 + int(day / 28) % 12,
      1 + day % 28, int(i / 60) % 24, i % 60, event, quantity
  }
  printf "Pieces: %d cooked + [0-9]* inferred = %d sold + %d discarded\n",
    total["cook"], total["sale"], total["discard"] > "expected"
}' > log.csv

"$PROGRAM" log.csv --hold 20m > out
grep -q -f expected out
expect_whole_list log.csv --hold 20m
"$PROGRAM" log.csv --hold 20m --json > out
test "$(wc -l < out)" -eq 1

# The same, with a count in place of each discard.
sed 's/,discard,/,count,/' log.csv > counts.csv
"$PROGRAM" counts.csv --hold 20m --emptied 23:00 --open 06:00-22:00 > out
grep -q '^  Pieces: .* \([0-9]*\) discarded (\1 missing)' out
expect_whole_list counts.csv --hold 20m --emptied 23:00 --open 06:00-22:00
"$PROGRAM" counts.csv --hold 20m --emptied 23:00 --open 06:00-22:00 --json > out
test "$(wc -l < out)" -eq 1

# The same, with a store and an offset. One more row with another of either gets it refused.
sed '1s/$/,store/; 1!s/,\(.*\)/+09:00,\1,Ueno/' counts.csv > store.csv
"$PROGRAM" store.csv --hold 20m --emptied 23:00 --receipts 2> notes | sed 's/+09:00//' | cmp - list

expect_refused() {
  code=0
  echo "$1" | cat store.csv - | "$PROGRAM" - --hold 20m --emptied 23:00 > out 2> notes || code=$?
  test "$code" -eq 1
  test ! -s out
  grep -qF -- "$2" notes
}
expect_refused '2027-01-01 00:00+09:00,wings,cook,1,Kanda' 'line 1000002: the log has two stores'
expect_refused '2027-01-01 00:00Z,wings,cook,1,Ueno' 'offsets +00:00 and +09:00'

# A thousand products each sell a stale piece in each of the same 999 seconds.
awk 'BEGIN {
  print "time,product,event,quantity"
  print "time,product,pieces" > "expected"
  for (product = 0; product < 1000; product++) printf "2027-01-09 08:00,%03d,cook,999\n", product
  for (i = 0; i < 999000; i++) {
    time = sprintf("2027-01-09T12:%02d:%02d", int(i / 60000), int(i / 1000) % 60)
    printf "%s,%03d,sale,1\n", time, i * 7 % 1000
    printf "%s,%03d,1\n", time, i % 1000 > "expected"
  }
}' > log.csv
"$PROGRAM" log.csv --hold 2h --receipts > out
cmp out expected

cat > log.csv <<'END'
time,product,event,quantity
0000-01-01 00:00,wings,cook,4000000000000000000
9999-12-31 23:59,wings,sale,5223372036854775807
END
"$PROGRAM" log.csv --hold 1s > out
grep -qF '4000000000000000000 cooked + 1223372036854775807 inferred' out
grep -qF 'Overdue sales: at least 4000000000000000000' out
"$PROGRAM" log.csv --hold 1s --receipts > out
grep -qxF '9999-12-31T23:59:00,wings,4000000000000000000' out

cat > log.csv <<'END'
time,product,event,quantity
0000-01-01 00:00,wings,count,4000000000000000000
9999-12-31 23:59,wings,sale,5223372036854775807
END
"$PROGRAM" log.csv --hold 1s --emptied 23:00 > out
grep -qF '9223372036854775807 inferred = 5223372036854775807 sold' out
grep -qF '4000000000000000000 discarded (4000000000000000000 missing)' out

# The case is empty for all but the first of the 3,652,425 days.
test "$("$PROGRAM" log.csv --hold 1s --emptied 23:00 --open 06:00-22:00 | grep -c 'until closing')" \
  -eq 3652424
