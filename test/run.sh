#!/bin/sh
# Runs the built program on the examples. It starts in an empty folder.
set -eu
project=$(dirname "$0")/..
table=$project/tables/standard.csv

"$PROGRAM" figures "$project/examples/short.csv" --table "$table" > figures.txt
diff "$project/examples/short.figures.txt" figures.txt

"$PROGRAM" compare "$project/examples/short.csv" --table "$table" > compare.txt
diff "$project/examples/short.compare.txt" compare.txt

"$PROGRAM" results "$project/examples/league.csv" --table "$table" --matches "$project/examples/league.matches.csv" > results.txt
diff "$project/examples/league.results.txt" results.txt

# Output that couldn't be written is never taken for success.
if [ -w /dev/full ]; then
  for command in figures compare; do
    status=0
    "$PROGRAM" $command "$project/examples/short.csv" --table "$table" > /dev/full 2> error.txt || status=$?
    [ "$status" -eq 3 ]
    grep -q 'the output is incomplete' error.txt
  done

  status=0
  "$PROGRAM" results "$project/examples/league.csv" --table "$table" --matches "$project/examples/league.matches.csv" > /dev/full 2> error.txt || status=$?
  [ "$status" -eq 3 ]
  grep -q 'the output is incomplete' error.txt
fi
