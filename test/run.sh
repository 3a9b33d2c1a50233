#!/bin/sh
# Tests the output and exit codes of the built program, $PROGRAM. It runs in an empty folder.
set -eu

# Runs a command, saves what it prints in the files out and err, and checks its exit code.
expect_exit() {
  expected_code=$1
  shift
  code=0
  "$@" > out 2> err || code=$?
  if [ "$code" != "$expected_code" ]; then
    echo "$*: expected exit code $expected_code, but got $code: $(cat err)"
    exit 1
  fi
}

expect_text() {
  grep -qF -- "$2" "$1" || { echo "expected '$2' in $1, but got: $(cat "$1")"; exit 1; }
}

export XDG_DATA_HOME="$PWD/data"
mkdir in
printf 'SKU;Trade;RRP\nA1;8,40;12,99\n' > in/acme.csv
expect_exit 0 "$PROGRAM" import in list
expect_text list/prices.csv 'acme,A1,,,8.40,'

# No link leads the results into the suppliers' folder, even if that's inside OUT.
ln -s in alias
expect_exit 2 "$PROGRAM" import in alias
mkdir -p outer/in
cp in/acme.csv outer/in
for name in prices.csv set-aside.csv questions.txt; do
  rm -f "outer/$name"
  ln -s in/acme.csv "outer/$name"
  expect_exit 2 "$PROGRAM" import outer/in outer
  cmp in/acme.csv outer/in/acme.csv
  rm "outer/$name"
done

# A supplier's file that's a link into OUT isn't replaced, however the link gets there.
mkdir linked kept
for name in prices.csv set-aside.csv questions.txt; do
  cp in/acme.csv "kept/$name"
  ln -s "kept/$name" relay
  for target in "../kept/$name" "$PWD/kept/$name" ../relay; do
    ln -s "$target" linked/acme.csv
    expect_exit 2 "$PROGRAM" import linked kept
    cmp in/acme.csv linked/acme.csv
    rm linked/acme.csv
  done
  rm "kept/$name" relay
done

# A link to anywhere else is just reported, on the first import and on later ones.
ln -s ../in/acme.csv linked/acme.csv
expect_exit 1 "$PROGRAM" import linked list
expect_exit 1 "$PROGRAM" import linked list
expect_exit 1 "$PROGRAM" import linked kept
expect_text out 'acme.csv: not read'

# A named pipe is reported, and not waited for.
mkfifo in/pipe
expect_exit 1 "$PROGRAM" import in list
expect_text out 'pipe: not read'

expect_exit 0 "$PROGRAM" --help
expect_text out usage
expect_text out 'supplier NAME'
