#!/bin/sh
# Runs a busy year, half a million slips among 2,000 parties, through every command that reads them.
set -eu

trolleys() { "$PROGRAM" --today 2025-12-29 "$@"; }

awk 'BEGIN {
  srand(1)
  print "slip,date,type,from,to,kind,count"
  for (party = 1; party <= 2000; party++)
    printf "P%d,2025-01-01,purchase,,p%d,trolley,10000\n", party, party
  for (day = 0; day < 336; day++) for (slip = 0; slip < 1500; slip++) {
    from = int(rand() * 2000) % 2000
    to = (from + 1 + int(rand() * 1998)) % 2000
    printf "%d-%d,2025-%02d-%02d,handover,p%d,p%d,trolley,%d\n",
      day, slip, 1 + day / 28, 1 + day % 28, from + 1, to + 1, 1 + rand() * 20
  }
}' > year.csv

parties=$(seq -f p%g 2000)
{
  trolleys init
  trolleys party buyer $parties
  trolleys agree $parties
  trolleys kind trolley --free-days 3 --rent 0.50
} > setup
test "$(trolleys load year.csv)" = 'Loaded 506,000 new slips.'

# Canceling leaves no circle, and changes neither what anyone has nor their net holding.
trolleys stock > before
trolleys cancel > canceled
trolleys stock > after
grep -q '^Canceled circle 1000,' canceled
grep -q '20000000 purchased, 0 lost, 20000000 in use' after
test "$(awk '{ print $1, $2, $5 }' before)" = "$(awk '{ print $1, $2, $5 }' after)"
test "$(trolleys circles)" = 'There are no circles.'

# All the rent that's paid is received.
trolleys close 2025-12-28 > closed
trolleys statement 2025-12-28 > statements
awk '/^to / { paid += $NF } /^from / { received += $NF }
  END { exit !(paid > 0 && paid == received) }' statements

trolleys debts > debts
trolleys pickups > pickups
grep -q '^Borrower' debts
grep -q '^Pickups for' pickups

# A rename changes only the name, and not even that on a final statement.
test "$(trolleys rename P7 q7)" = 'Renamed p7 to q7.'
trolleys debts | sed 's/q7/p7/' | sort > renamed
sort debts | cmp - renamed
trolleys statement 2025-12-28 | cmp - statements
trolleys pickups --party p7 > pickups
grep -q '^Pickups for q7 ' pickups

# The same slips are recognized though every name in them has a zero-width space after it.
awk -v unseen="$(printf '\342\200\213')" '{ gsub(/,p[0-9]+/, "&" unseen); print }' \
  year.csv > respelled.csv
test "$(trolleys load respelled.csv)" \
  = 'Loaded 0 new slips. Skipped 506000 that the book had already.'
