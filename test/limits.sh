#!/bin/sh
# A final statement is exact with half a million loans of the largest count, at the largest rent.
set -eu

awk 'BEGIN {
  print "slip,date,type,from,to,kind,count"
  for (loan = 0; loan < 500000; loan++) {
    printf "%07d,2025-03-03,purchase,,Roos,trolley,1000000\n", 2 * loan
    printf "%07d,2025-03-03,handover,Roos,Snel,trolley,1000000\n", 2 * loan + 1
  }
}' > slips.csv

{
  "$PROGRAM" init
  "$PROGRAM" party grower Roos Snel
  "$PROGRAM" kind trolley --free-days 0 --rent 1000.00
  "$PROGRAM" load slips.csv
  "$PROGRAM" close 2025-03-03
} > setup

"$PROGRAM" statement 2025-03-03 > statements
grep -qF 'Snel pays EUR 3500000000000000.00.' statements
