#!/bin/sh
# Tests the output and exit codes of the built program, $PROGRAM. It runs in an empty folder.
set -eu

# Runs a command, saves what it prints in the files out and err, and checks its exit code.
expect_exit() {
  expected_code=$1
  shift
  code=0
  "$@" > out 2> err || code=$?
  if [ "$code" != "$expected_code" ]; then
    echo "$*: expected exit code $expected_code, but got $code: $(cat err)"
    exit 1
  fi
}

expect_text() {
  grep -qF -- "$2" "$1" || { echo "expected '$2' in $1, but got: $(cat "$1")"; exit 1; }
}

# The demo's watch sleeps through nearly all of the time that its day loses.
expect_exit 0 "$PROGRAM" demo day.wpt --hours 24
expect_exit 0 cksum day.wpt
expect_text out '4004401824 1185662'
expect_exit 0 "$PROGRAM" compare day.wpt
expect_text out 'Both readers give the same 338,563 events.'
expect_exit 0 "$PROGRAM" report day.wpt
diff - out << 'END'
The trace lasts 86401.589589 s, with 2839.908243 s lost to overflow.

rank  cause                              picocoulombs     mAh   share
   1  weather                      37,837,058,463,500  10.510   48.0%
   2  workout                      12,504,230,127,500   3.473   15.9%
   3  heart_rate                   11,842,436,401,500   3.290   15.0%
   4  notifications                 7,111,331,954,000   1.975    9.0%
   5  watch_face                    6,270,116,350,000   1.742    8.0%
   6  steps                           905,212,800,000   0.251    1.1%
      idle                            906,533,320,523   0.252    1.2%
      unknown: on with no request      41,600,769,600   0.012    0.1%
      unknown: lost to overflow     1,337,797,367,863   0.372    1.7%
      total                        78,756,317,554,486  21.877  100.0%

Requests never released: 1
feature  component  slot  times    first (s)      held (s)  until
weather  radio         8      1  3000.055194  83401.534395  the trace's end

Requests that ended in an overflow: 24
Releases with no open request: 0
END

# A month of the demo's watch has ten million events, and goes through every command.
expect_exit 0 "$PROGRAM" demo month.wpt --hours 744
expect_exit 0 "$PROGRAM" compare month.wpt
expect_text out 'Both readers give the same 10,495,372 events.'
test "$("$PROGRAM" events month.wpt | wc -l)" -eq 10495372
"$PROGRAM" stretches month.wpt | tail -n 1 > out
expect_text out 'radio at 1: weather'

expect_exit 0 "$PROGRAM" report month.wpt
expect_text out '1  weather'
expect_text out 'Requests never released: 1'
lost_time=$(awk 'NR == 1 { print $7 }' out | tr -d .)
lost_charge=$(awk '/unknown: lost/ { print $5 }' out | tr -d ,)

# The picocoulombs of the nine printed rows add up to the printed total.
sum=0
for charge in $(sed -n 4,12p out | awk '{ print $(NF - 2) }' | tr -d ,); do
  sum=$((sum + charge))
done
test "$sum" -eq "$(awk '$1 == "total" { print $2 }' out | tr -d ,)"

# So do the month's minutes, and its last day's stretches add up to that day's report.
sum_of_charges() { tr -d , < out | awk 'NR > 1 { sum += $3 } END { printf "%.0f", sum }'; }
expect_exit 0 "$PROGRAM" periods month.wpt --every 1m
test "$(wc -l < out)" -eq 44642
test "$(sum_of_charges)" -eq "$sum"
expect_exit 0 "$PROGRAM" report month.wpt --from 30d
last_day=$(awk '$1 == "total" { print $2 }' out | tr -d ,)
expect_exit 0 "$PROGRAM" stretches month.wpt --from 30d
test "$(sum_of_charges)" -eq "$last_day"

# Folded, the month's lines still meet, add up to its total and mark each of its overflows.
expect_exit 0 "$PROGRAM" stretches month.wpt --min 0.01
test "$(sum_of_charges)" -eq "$sum"
awk 'NR > 2 && $1 != until { exit 1 } { until = $2 }' out
test "$(grep -c 'lost to overflow' out)" -eq 744

# Even if every known stretch is brief, the lines of lost time have just what the report lost.
expect_exit 0 "$PROGRAM" stretches month.wpt --min 1
lost=$(grep 'lost to overflow' out | tr -d ., |
  awk '{ time += $2 - $1; charge += $3 } END { printf "%.0f %.0f", time, charge }')
test "$lost" = "$lost_time $lost_charge"

# Periods are printed as they're found, however many there are.
"$PROGRAM" periods month.wpt --every 0.000001 | head -n 3 > out
expect_text out '0.000001        0.000002'

# This watch leaks a request every second for a month. Copying those at each edge would take hours.
{
  printf 'WPT1\1\0\0\0\1\0\0\0\1\3cpu\6\0\0\0\7\0\0\0\7\0\0\0\7\0\0\0\1\4sync'
  yes A10 | head -n 2678400 | tr '10\n' '\1\0\0'
  printf '\301\0'
} > leaky.wpt
expect_exit 0 "$PROGRAM" periods leaky.wpt --every 1m
test "$(wc -l < out)" -eq 44641
expect_exit 0 "$PROGRAM" report leaky.wpt --from 1d --to 2d
expect_text out 'Requests never released: 86400'

head -c 100000 month.wpt > cut.wpt
expect_exit 1 "$PROGRAM" report cut.wpt
expect_text out 'The trace is damaged'
expect_text err 'the trace is cut short'

cp month.wpt wiped.wpt
dd if=/dev/zero of=wiped.wpt bs=4096 seek=8000 count=1 conv=notrunc 2> /dev/null
expect_exit 1 "$PROGRAM" report wiped.wpt
expect_text out 'The trace is damaged'
expect_text err 'the trace has a run of zero bytes'

if [ -c /dev/full ]; then
  for arguments in 'report cut.wpt' 'periods cut.wpt' --help 'report --help' 'demo -h' 'help events'; do
    expect_exit 3 sh -c '"$0" $1 > /dev/full' "$PROGRAM" "$arguments"
    expect_text err 'the output is incomplete'
  done
fi

echo 'some text' > text
expect_exit 1 "$PROGRAM" compare text
expect_text err "this isn't a watch power trace"

# A pipe gives the same report as a file, even if the magic comes in two pieces.
"$PROGRAM" report month.wpt > expected
{ head -c 2 month.wpt; sleep 1; tail -c +3 month.wpt; } | expect_exit 0 "$PROGRAM" report /dev/stdin
cmp expected out

# What isn't a trace is refused without being read to its end, which might never come.
{ head -c 50000000 /dev/zero 2> /dev/null && touch all_read; } |
  expect_exit 1 "$PROGRAM" report /dev/stdin
expect_text err "byte 0: this isn't a watch power trace"
test ! -e all_read || { echo "all of a stream that isn't a trace was read"; exit 1; }

expect_exit 2 "$PROGRAM" compare missing
expect_text err 'no such file or folder'

expect_exit 0 "$PROGRAM" --help
expect_text out usage
