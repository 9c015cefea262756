#!/bin/sh
# Half a million buyouts of the largest count, at the largest price, are charged exactly.
set -eu

awk 'BEGIN {
  print "slip,date,type,from,to,kind,count,price"
  for (loan = 0; loan < 500000; loan++) {
    printf "B%d,2025-03-04,buyout,Snel,Roos,trolley,1000000,10000.00\n", loan
    printf "P%d,2025-03-03,purchase,,Roos,trolley,1000000,\n", loan
    printf "H%d,2025-03-03,handover,Roos,Snel,trolley,1000000,\n", loan
  }
  print "L1,2025-03-03,loss,Snel,,trolley,1000000,"
}' > slips.csv

{
  "$PROGRAM" init
  "$PROGRAM" party grower Roos Snel
  "$PROGRAM" kind trolley --free-days 0 --rent 1000.00
  "$PROGRAM" load slips.csv
} > setup

"$PROGRAM" shortfalls --today 2025-03-03 > short
grep -qx 'Snel  *Roos  *trolley  2025-03-03  1000000' short
test "$("$PROGRAM" shortfalls)" = 'Nobody is short.'

# That's one day's rent, and the price.
"$PROGRAM" statement 2025-03-03 > statements
grep -qF 'Snel pays EUR 5500000000000000.00.' statements
grep -qF 'Roos receives EUR 5500000000000000.00.' statements

code=0
"$PROGRAM" void P0 H0 2> refusal || code=$?
test "$code" = 1
grep -qF 'slip B499999, of 2025-03-04, would buy out' refusal
