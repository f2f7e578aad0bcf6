#!/bin/sh
# Runs the built program on the examples. It starts in an empty folder.
set -eu
examples=$(dirname "$0")/../examples
table=$(dirname "$0")/../tables/standard.csv

# Takes the name of the example's output, and then the command.
check() {
  expected=$examples/$1
  shift
  "$PROGRAM" "$@" --table "$table" > output.txt
  diff "$expected" output.txt

  # Output that couldn't be written is never taken for success.
  if [ -w /dev/full ]; then
    status=0
    "$PROGRAM" "$@" --table "$table" > /dev/full 2> error.txt || status=$?
    [ "$status" -eq 3 ]
    grep -q 'the output is incomplete' error.txt
  fi
}

check short.figures.txt figures "$examples/short.csv"
check short.compare.txt compare "$examples/short.csv"
check league.results.txt results "$examples/league.csv" --matches "$examples/league.matches.csv"
