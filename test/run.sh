#!/bin/sh
# Tests the output and exit codes of the built program, $PROGRAM. It runs in an empty folder.
set -eu

# Checks the exit code and one line of output, for the options that follow them.
expect() {
  expected_code=$1
  line=$2
  shift 2
  code=0
  "$PROGRAM" "$@" > out 2>&1 || code=$?
  if [ "$code" != "$expected_code" ] || ! grep -qF -- "$line" out; then
    echo "$*: expected exit code $expected_code and '$line', but got $code: $(cat out)"
    exit 1
  fi
}

expect 0 'End point:  12.4995 mL (24999 steps)'
expect 0 'usage' --help
expect 1 'No result.' --probe-slope 90
expect 2 '--millimoles' --millimoles 501

# The longest test that has a result, through 20 fills of the loosest gears that pass.
expect 0 'Fills:      20, with 4000 steps of slack' --millimoles 9.8 --slack 200
expect 0 'End point:  97.9995 mL' --millimoles 9.8 --slack 200

# The same test, with steps lost from its last syringe.
expect 1 'the count is out by 100 steps' --millimoles 9.8 --slack 200 --break slip --break-at 25m

# The far ends of the options' ranges.
expect 1 'Delivered:  100.0000 mL (200000 steps)' --acid citric --millimoles 500
expect 1 'outside pH 0 to 14' --acid hydrochloric --millimoles 500
expect 1 'never reached the full mark' --slack 1000000000000
expect 1 'never settled' --probe-slope 200 --probe-offset -1000 --probe-noise 1000
expect 1 'its slope is 0.0%' --probe-lag 1000000h --probe-noise 0

# The longest series: six portions that each nearly fill the beaker, with weights that share no
# factor, so that the mean's denominator is as large as it gets.
weights=9999.91,9999.89,9999.87,9999.83,9999.79,9999.77
expect 0 'Verdict:    PASS' --acid citric --weights $weights --purity 6.8 --factor 1.1 --blank 1 \
  --limits 6.80,6.80 --max-rsd 0 --slack 200
expect 4 'FAIL: assay 6' --weights $weights --purity 5,5,5,5,5,4.99 --limits 5.00,5.00
expect 1 'No assay: portion 1 has no result.' --weights $weights --purity 110 --factor 0.9

# The largest pre-dose, through the loosest gears, in one test and in the longest series.
expect 0 'End point:  98.0000 mL' --millimoles 9.8 --slack 200 --predose 90
expect 0 'Verdict:    PASS' --acid citric --weights $weights --purity 6.8 --factor 1.1 --blank 1 \
  --limits 6.80,6.80 --max-rsd 0 --slack 200 --predose 90
expect 1 'Delivered:  100.0000 mL (200000 steps)' --acid citric --millimoles 500 --predose 90

# The largest pre-dose, just past the end point, and the longest series, with its last portion light.
expect 1 'no clear jump after the pre-dose' --acid citric --millimoles 2.999 --slack 200 --predose 90
expect 2 'a verdict needs at least 20 mg in each portion' --limits 99,101 \
  --weights 10000,10000,10000,10000,10000,19.99
