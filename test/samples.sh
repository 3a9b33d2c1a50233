#!/bin/sh
# Imports the sample files with the built program, answers its questions by pasting the commands
# that it offers, and compares what it writes with test/expected/.
set -eu

project=$(dirname "$0")/..
export XDG_DATA_HOME="$PWD/data"
cp -R "$project/samples" samples
pricelist() { "$PROGRAM" "$@"; }

# Fenwick.csv gives one item two costs, so there's always a question left.
import_samples() {
  code=0
  pricelist import samples list > /dev/null || code=$?
  [ "$code" = 1 ] || { echo "expected exit code 1, but got $code"; exit 1; }
}

answer() { eval "$(grep -F -- "$1" list/questions.txt)" > /dev/null; }

import_samples
diff "$project/test/expected/questions.txt" list/questions.txt

answer "--cost 'Net price'"
answer "--decimal comma"
answer "--cost 4"
import_samples
diff "$project/test/expected/prices.csv" list/prices.csv
diff "$project/test/expected/set-aside.csv" list/set-aside.csv
diff -r "$project/samples" samples
