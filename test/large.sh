#!/bin/sh
# Imports a file of 200,000 rows, far more than a supplier lists, and accounts for every one.
set -eu

export XDG_DATA_HOME="$PWD/data"
mkdir in
awk 'BEGIN {
  print "Prices, as promised"
  print "Code;Name;Pack;Trade;RRP"
  for (i = 1; i <= 200000; i++) {
    cost = i % 1000 == 0 ? "POA" : sprintf("%d,%02d", i % 90 + 1, i % 100)
    printf "A%d;Item %d, large;12 x 400g;%s;199,99\n", i, i, cost
  }
}' > in/big.csv

"$PROGRAM" import in list > summary
grep -qF 'big.csv: 199800 imported, 201 set aside' summary
[ "$(wc -l < list/prices.csv)" -eq 199801 ]
[ "$(wc -l < list/set-aside.csv)" -eq 203 ]
grep -qF 'big,A199999,"Item 199999, large",12 x 400g,20.99,' list/prices.csv

# With terms, each of those rows still comes through.
"$PROGRAM" terms in/big.csv --pence --per 4 --discount 12.5 --vat 20 > /dev/null
"$PROGRAM" import in list > summary
grep -qF 'big.csv: 199800 imported, 201 set aside' summary
grep -qF 'big,A199999,"Item 199999, large",12 x 400g,0.0383,' list/prices.csv

# Under a name that she has given, a file with more words in its own has those terms too.
mv in/big.csv 'in/big offers.csv'
"$PROGRAM" supplier Big > /dev/null
"$PROGRAM" import in list > summary
grep -qF 'big offers.csv: 199800 imported, 201 set aside' summary
grep -qF 'big,A199999,"Item 199999, large",12 x 400g,0.0383,' list/prices.csv
