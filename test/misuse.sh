#!/bin/sh
# Checks that each misuse in test/misused panics or doesn't compile. Either would end an ordinary
# test, so each is a program. They aren't .stet files, or Stet would check and prove them too.
set -eu
folder=tmp/misused
mkdir -p $folder
trap 'rm -rf $folder' EXIT

# build PROGRAM
build() {
  cp "test/misused/$1.stet.in" "$folder/$1.stet"
  stet build "$folder/$1.stet" --dev -o "$folder/$1"
}

# expect_negative_panics PROGRAM RULE ARGUMENTS...
# The program's last argument is a weight. It has to store 0, and for -1 it has to panic on the line
# whose comment is RULE, and not for some other reason.
expect_negative_panics() {
  program=$folder/$1
  line=$(grep -nF "// $2" "$program.stet" | cut -d: -f1)
  shift 2
  echo "$program $*"
  test "$("$program" "$@" 0)" = stored
  "$program" "$@" -1 2>&1 | grep -qw "${program##*/}.stet:${line:?}"
}

# expect_refused PROGRAM ERROR [TYPE]
# TYPE takes the place of that word in the program.
expect_refused() {
  echo "$*"
  sed "s/TYPE/${3:-}/" "test/misused/$1.stet.in" > "$folder/$1.stet"
  stet check "$folder/$1.stet" 2>&1 | grep -q "error: $2"
}

build negative
for call in load insert overwrite update; do
  # These keys are in the front, the root and the back.
  for key in 0 1000 1998; do
    expect_negative_panics negative "The book's rule" $call $key
  done
done

build negative_move
for kind in set map; do
  # These keys are in the front, the root and the back, and 1000 is the present one.
  for key in 1 1001 1999 1000; do
    expect_negative_panics negative_move "The $kind's rule" $kind $key
  done
done

expect_refused plain_total unmet-trait
expect_refused stale_cursor borrow-conflict
for type in 'SortedSet<Owed>' 'SortedMap<Owed, Int>' 'SortedMap<Int, List<Owed>>' \
  'SortedSet<Str>' 'SortedMap<Str, Int>' 'SortedMap<Int, Str>'; do
  expect_refused refused_type unmet-trait "$type"
done
