#!/bin/sh
# Tests the output and exit codes of the built program, $PROGRAM. It runs in an empty folder.
set -eu
project=$(dirname "$0")/..

# Runs a command, saves what it prints in the files out and err, and checks its exit code.
expect_exit() {
  expected_code=$1
  shift
  code=0
  "$@" > out 2> err || code=$?
  if [ "$code" != "$expected_code" ]; then
    echo "$*: expected exit code $expected_code, but got $code: $(cat err)"
    exit 1
  fi
}

expect_text() {
  grep -qF -- "$2" "$1" || { echo "expected '$2' in $1, but got: $(cat "$1")"; exit 1; }
}

cp "$project/examples/cod.json" "$project/examples/cod_stressed.json" .

# Each example's report is the same on every run, however the trials fall on the cores.
for run in 1 2 3; do
  expect_exit 0 "$PROGRAM" cod.json
  diff "$project/examples/cod.txt" out
  expect_exit 0 "$PROGRAM" cod_stressed.json
  diff "$project/examples/cod_stressed.txt" out
done

expect_exit 0 "$PROGRAM" cod.json --trials 200000
expect_text out 'Limit: at most 10,000 of 200,000 trials may collapse'

# The most years and the most trials that are allowed, and then too many.
expect_exit 0 "$PROGRAM" cod.json --trials 2 --years 1000000
expect_text out '2 trials of 1,000,000 years'

expect_exit 0 "$PROGRAM" cod.json --trials 10000000 --trace 10000000
expect_text out '"Keep 70,000 t",50,'

expect_exit 2 "$PROGRAM" cod.json --trials 10000000000
expect_text err "trials: can't be more than 10,000,000"

# One late survey holds up 100,000 others, which then come out together.
sed 's/"survey_bias": 1.3/"to_year": 1, "extra_delay_years": 100000/' cod_stressed.json > late.json
expect_exit 0 "$PROGRAM" late.json --trials 2 --years 200000
expect_text out 'Stress: Poorer breeding'

# README.md's depleted stock, and then the same with the latest deadline that a long study can have.
sed 's/unfished": 0.5/unfished": 0.1/; s/"limit": 0.05/&, "rebuild_years": 12/' cod.json > low.json
expect_exit 0 "$PROGRAM" low.json
expect_text out '1  Ramp to 15%                        8,453           6,538  43.2%         98.4%         36'
expect_text out '2  Keep 70,000 t                      6,661           4,777  57.7%         98.0%         12'

sed 's/"rebuild_years": 12/"rebuild_years": 200000/' low.json > patient.json
expect_exit 0 "$PROGRAM" patient.json --trials 2 --years 200000
expect_text out 'it has only the first 200,000 years to get above it.'

echo '{}' > empty.json
expect_exit 1 "$PROGRAM" empty.json
expect_text err 'is needed'

expect_exit 2 "$PROGRAM" missing
expect_text err 'no such file or folder'

# Output that can't be written exits with 3. Not every system has a device that's always full.
if [ -w /dev/full ]; then
  expect_exit 3 sh -c '"$0" cod.json > /dev/full' "$PROGRAM"
  expect_text err 'the output is incomplete'
fi

expect_exit 0 "$PROGRAM" --help
expect_text out usage
