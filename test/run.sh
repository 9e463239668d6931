#!/bin/sh
# Runs the built program on the examples, and on a long line and the longest train.
set -eu
examples=$(dirname "$0")/../examples

# Runs the program, saves its output in the file out, and checks its exit code.
expect_exit() {
  expected=$1
  shift
  code=0
  "$PROGRAM" "$@" > out 2> err || code=$?
  [ "$code" = "$expected" ] || { echo "$*: exited with $code, not $expected: $(cat err)"; exit 1; }
}

expect_text() {
  grep -qF -- "$1" out || { echo "expected '$1' in: $(head -50 out)"; exit 1; }
}

# Checks that the proposed train lists exactly the cars of this file.
expect_same_cars() {
  awk '$1 == "cars" { for (i = 6; i <= NF; i++) print $i }' "$1" | sort > entered
  sed -n '/^  1\. /,$p' out | awk '/^     / { for (i = 1; i <= NF; i++) print $i }' > listed
  sort listed > proposed
  cmp entered proposed
}

# Checks that this file's brief plan is the full one in out, less its findings other than stalls.
expect_brief() {
  awk '/^AS ENTERED: / { kept = NR } /^PROPOSED: / { kept = NR + 1 } /^$/ { kept = 0 }
    !kept || NR <= kept || /^ +STALLS/' out > crossed-out
  expect_exit "$1" plan "$2" --brief
  cmp crossed-out out
}

# Prints a file for a rolling line, given its miles, locomotives, blocks and cars in each block.
rolling_line() {
  awk -v miles="$1" -v locomotives="$2" -v blocks="$3" -v cars="$4" 'BEGIN {
    print "run 0 to " miles "\ntop-speed 40 mph\ncoupler-strength 390,000 lb\nsideways-limit 0.3"
    for (m = 0; m < miles; m++) {
      print "grade " m " to " m + 1 " " (m * 7 % 11 - 5) / 5 " percent"
      print "curve " m ".2 to " m ".4 " m * 5 % 9 " degrees"
    }
    for (l = 0; l < locomotives; l++)
      print "locomotive L" l " 184 tons 69 ft 3000 hp pull 83,000 lb brake 45,000 lb"
    for (b = 0; b < blocks; b++) {
      print "destination Town " b
      for (c = 0; c < cars; c++) print "cars " (b % 3 ? 143 - b % 50 : 30 + b % 50) " tons 60 ft C" b "N" c
    }
  }'
}

expect_exit 0 plan "$examples/harlan.txt"
expect_text 'AS ENTERED: FAILS'
expect_text 'PROPOSED: PASSES'
expect_same_cars "$examples/harlan.txt"

expect_exit 1 plan "$examples/one-unit.txt"
expect_text 'STALLS with its head from MP 9.38 to MP 11.71'
expect_text 'SPLIT the proposed train into 3 cuts'

# With Harlan's loads set out, only the first of one-unit.txt's two hills needs a split.
expect_exit 1 plan "$examples/stops.txt"
expect_text 'Set out GRNX201 through GRNX224, 24 cars, 3,432.0 tons, from behind GRNX408'
[ "$(grep -c SPLIT out)" -eq 1 ]
expect_same_cars "$examples/stops.txt"
expect_brief 1 "$examples/stops.txt"

expect_exit 0 at "$examples/harlan.txt" 10.5
expect_text 'OVER sideways limit'
expect_exit 0 csv "$examples/harlan.txt" --proposed
[ "$(wc -l < out)" -eq 2402 ]
expect_exit 2 plan missing.txt

rolling_line 200 4 8 15 > long-line.txt
expect_exit 0 plan long-line.txt
expect_text 'This is the best of all the orders of the blocks.'
expect_same_cars long-line.txt

# Forty stops don't keep the search from trying every order. Seven of them set out 900 ft of cars
# from ahead of others, and each of those adds 18 positions.
awk '$1 == "cars" && cars++ % 15 % 4 == 0 { print "pick-up " ++post }
  { print }
  $1 == "destination" { print "set-out " 120 + 10 * $3 }' long-line.txt > local.txt
expect_exit 0 plan local.txt
expect_text 'checked at 20,167 positions'
expect_text 'This is the best of all the orders of the blocks.'
expect_same_cars local.txt

# Each of the most cars that there can be has a leg to itself.
rolling_line 101 1 9999 1 | awk '{ print }
  $1 == "destination" { printf "pick-up %.2f\nset-out %.2f\n", $3 / 100, ($3 + 1) / 100 }' > many.txt
expect_exit 0 plan many.txt
[ "$(grep -c '^STOP' out)" -eq 9999 ]
expect_same_cars many.txt
expect_brief 0 many.txt

rolling_line 2 4 2 4998 > long-train.txt
expect_exit 1 plan long-train.txt
expect_text 'SPLIT the proposed train'
expect_same_cars long-train.txt
expect_brief 1 long-train.txt

# `--proposed` has to split both orders of this train, to know which one the plan lists.
expect_exit 0 at long-train.txt 1 --proposed
awk '$1 ~ /^C[0-9]/ { print $1 }' out > shown
cmp listed shown

# Half of the longest train is set out from the front, so the rest begins 56.80 miles back. It's
# light and slow, and on level track, so that no time goes on splitting it.
rolling_line 62 4 2 4998 | awk '$1 == "grade" || $1 == "curve" { next }
  $1 == "run" { $2 = 60 }
  $1 == "top-speed" || $1 == "cars" { $2 = 1 }
  { gsub(/390,000|83,000/, "1,000,000"); print }
  $0 == "destination Town 0" { print "set-out 61" }' > long-set-out.txt
expect_exit 0 plan long-set-out.txt
expect_text 'Leg 2, MP 4.20 to MP 62.00: 4,998 cars'
expect_same_cars long-set-out.txt
expect_exit 0 at long-set-out.txt 4.2
expect_exit 2 at long-set-out.txt 4.19

# The most blocks that could each be switched, in a train that no switching can get over.
rolling_line 2 4 4998 2 | awk '$1 == "cars" { $2 = $6 ~ /N0$/ ? 30 : 143 } { print }' > mixed.txt
expect_exit 1 plan mixed.txt
expect_same_cars mixed.txt
