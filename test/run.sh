#!/bin/sh
# Runs the built program, $PROGRAM, at sizes that the other tests don't reach. It exits with 0 only
# if every request completed and the audit passed.
set -eu

expect_row() {
  tr -s ' ' < out | grep -qxF -- "$1" || { echo "expected '$1' in:"; cat out; exit 1; }
}

# A long history.
"$PROGRAM" --documents 700 --fault-after 1000 > out
expect_row 'requests completed 2100/2100 2100/2100 2100/2100'
expect_row 'leader replacements 0 1 1'

# Many clients at once.
"$PROGRAM" --clients 500 --documents 1 > out
expect_row 'requests completed 500/500 500/500 500/500'

# Many seeds, on a bad network.
"$PROGRAM" --runs 1000 --documents 3 --fault-after 2 --loss 35 > out
expect_row 'requests completed 9000/9000 9000/9000 9000/9000'

# The largest delay and seed.
"$PROGRAM" --delay 4294967295 --seed 4294967295 --runs 2 > out
expect_row 'requests completed 120/120 120/120 120/120'

# Waits that add up to more than 2^56 ms.
"$PROGRAM" --delay 4294967295 --loss 80 --runs 600 --primary silent > out
expect_row 'requests completed 36000/36000'

# The same in confirm mode. The two-faced primary is caught partway through.
"$PROGRAM" --mode confirm --documents 700 --fault-after 1000 --loss 2 > out
expect_row 'requests completed 2100/2100 2100/2100 2100/2100'
expect_row 'leader replacements 0 1 1'
"$PROGRAM" --mode confirm --clients 1000 --documents 1 > out
expect_row 'requests completed 1000/1000 1000/1000 1000/1000'
"$PROGRAM" --mode confirm --runs 1000 --documents 3 --fault-after 2 --loss 35 > out
expect_row 'requests completed 9000/9000 9000/9000 9000/9000'
"$PROGRAM" --mode confirm --delay 4294967295 --seed 4294967295 --runs 2 > out
expect_row 'requests completed 120/120 120/120 120/120'

# A liar is caught in every run, unless it only keeps its victim in the dark.
"$PROGRAM" --mode confirm --primary two-faced --runs 200 > out
expect_row 'leader replacements 200'
"$PROGRAM" --mode confirm --primary two-faced --clients 1 --documents 2100 > out
expect_row 'leader replacements 0'

# The largest run, with nothing wrong.
"$PROGRAM" --primary honest --delay 1 --clients 1000 --documents 20 > out
expect_row 'first primary honest'
expect_row 'mode speculate'
expect_row 'requests completed 20000/20000'
expect_row ' fast, on four replies 20000'
expect_row ' on a certificate 0'
expect_row 'requests retried 0'
expect_row 'leader replacements 0'
expect_row 'executions undone 0/80000'
expect_row 'mean wait, fast (ms) 3.0'
expect_row 'mean wait, certificate (ms) -'
expect_row 'mean wait (ms) 3.0'
expect_row 'median wait (ms) 3'
expect_row '99th percentile wait (ms) 3'
expect_row 'longest wait (ms) 3'
expect_row 'messages per completion 8.0'

# The largest run, with a leader change once the history is long.
"$PROGRAM" --clients 1000 --documents 20 --primary two-faced --fault-after 18000 --delay 1 > out
expect_row 'requests completed 20000/20000'
expect_row 'leader replacements 1'

# A seed repeats its run.
"$PROGRAM" --mode both --trace --loss 20 --seed 7 > first
"$PROGRAM" --mode both --trace --loss 20 --seed 7 > second
cmp first second
