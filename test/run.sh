#!/bin/sh
# Tries the built program, $PROGRAM, with real pipes, locks and kills. It runs in an empty folder.
set -eu

# Runs a command, saves what it prints in the files out and err, and checks its exit code.
expect_exit() {
  expected_code=$1
  shift
  code=0
  "$@" > out 2> err || code=$?
  if [ "$code" != "$expected_code" ]; then
    echo "$*: expected exit code $expected_code, but got $code: $(cat err)"
    exit 1
  fi
}

# Waits up to a minute for a file to have the text.
expect_text() {
  for _ in $(seq 600); do
    if grep -qsF -- "$2" "$1"; then return; fi
    sleep 0.1
  done
  echo "expected '$2' in $1, but got: $(cat "$1")"
  exit 1
}

# Starts a till that reads what's written to descriptor 3, and prints to the file screen.
start_till() {
  "$PROGRAM" run shop --timeout 2m > screen 2>&1 < keys &
  till=$!
  exec 3> keys
}

mkfifo keys
echo close > close

# The till is killed when the processor has a request, and hasn't answered it.
start_till
printf 'sale 30\ncard ann 10\ncard silent\n' >&3
expect_text shop/processor.0 silent
expect_exit 3 "$PROGRAM" run shop < close
expect_text err 'another process'
kill -KILL "$till"
wait "$till" || true
exec 3>&-

# While its lock keeps the processor from starting, the sale stays in doubt and the day stays open.
expect_exit 1 flock shop/processor.lock "$PROGRAM" run shop --timeout 100ms < close
expect_text out 'sale 1-1: left unfinished, decided to cancel'
expect_text err 'sale 1-1 is still in doubt'

expect_exit 0 "$PROGRAM" run shop --timeout 2m < /dev/null
expect_text out '1-1-1 ann 10.00: reversed'
expect_text out '1-1-2 silent 20.00: reversed'

expect_exit 1 flock shop/processor.lock "$PROGRAM" run shop --timeout 100ms < close
expect_text err "the processor didn't send its totals"

# The processor is killed in the middle of a bill, and the till starts another.
start_till
printf 'sale 30\ncard ann 10\n' >&3
expect_text screen '1-2-1 ann 10.00: approved'
kill -KILL $(cat /proc/"$till"/task/*/children)
printf 'card bob\ncard cat\n' >&3
exec 3>&-
wait "$till"
expect_text screen '1-2-2 bob 20.00: reversed'
expect_text screen 'RECEIPT 1-2'

expect_exit 0 "$PROGRAM" run shop --timeout 2m < close
expect_text out 'processor: 30.00 in 2 payments'
expect_text out 'day 1 closed'

# A journal that's damaged stops the till before it decides anything.
printf 'sale 5\ncard ann\n' > sale
expect_exit 0 "$PROGRAM" run damaged --timeout 2m < sale
LC_ALL=C sed -i 's/ann/eve/' damaged/till.0
expect_exit 3 "$PROGRAM" run damaged < close
expect_text err damaged
[ ! -s out ]

# Output that can't be written has the same exit code for `journal` as for `run`.
to_full_disk() { "$@" > /dev/full; }
expect_exit 3 to_full_disk "$PROGRAM" run shop < sale
expect_exit 3 to_full_disk "$PROGRAM" journal shop
expect_text err 'the disk is full'
