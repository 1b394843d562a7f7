#!/bin/sh
# Kills a busy till again and again, and then checks the receipts against the processor's totals.
set -eu

bills() { yes "$(printf 'sale 3\ncard ann 1\ncard bob')"; }

for delay in $(seq 10 49); do
  bills | timeout --foreground -s KILL "0.0$delay" "$PROGRAM" run shop --timeout 2m >> out ||
    [ $? = 137 ]
done

{ bills | head -n 3000; echo close; } | "$PROGRAM" run shop --timeout 2m >> out

sold=$(grep -o 'RECEIPT [0-9-]*' out | sort -u | wc -l)
[ "$sold" -ge 1000 ]
tail -n 4 out | tr -d , | grep -F "processor: $((sold * 3)).00 in $((sold * 2)) payments"

# No receipt came out twice without being marked as a copy.
[ -z "$(grep -x 'RECEIPT [0-9-]*' out | sort | uniq -d)" ]

# A listing that's longer than any buffer exits with 3 if it's lost, or quietly for a closed pipe.
{ "$PROGRAM" journal shop 2> err || echo $? > full; } > /dev/full
[ "$(cat full)" = 3 ]
{ "$PROGRAM" journal shop 2> err || echo $? > closed; } | head -n 1
[ "$(cat closed)" = 141 ]
[ ! -s err ]
