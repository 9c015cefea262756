#!/bin/sh
# Finding the circles in half a million slips has to take about as long as listing the debts,
# however many stages the trolleys pass through before they're back at the first.
set -eu

trolleys() { "$PROGRAM" --today 2025-12-29 "$@"; }

seconds_for() {
  start=$(date +%s)
  trolleys "$1" > "$1"
  echo $(($(date +%s) - start + 1))
}

for stages in 3 5 16 100; do
  awk -v stages="$stages" 'BEGIN {
    srand(1)
    print "slip,date,type,from,to,kind,count"
    for (party = 0; party < 2000; party++)
      printf "P%d,2025-01-01,purchase,,p%d,trolley,10000\n", party, party
    for (slip = 0; slip < 500000; slip++) {
      from = int(rand() * 2000) % 2000
      to = (int(rand() * 2000 / stages) * stages + (from + 1) % stages) % 2000
      printf "%d,2025-01-02,handover,p%d,p%d,trolley,%d\n", slip, from, to, 1 + rand() * 20
    }
  }' > slips.csv

  rm -f trolleys.json
  {
    trolleys init
    trolleys party buyer $(seq -f p%g 0 1999)
    trolleys kind trolley --free-days 3 --rent 0.50
    trolleys load slips.csv
  } > setup

  listing=$(seconds_for debts)
  search=$(seconds_for circles)
  grep -q 'waiting for' circles
  if [ "$search" -gt $((8 * listing)) ]; then
    echo "with $stages stages, circles took $search s and debts $listing s"
    exit 1
  fi
done
