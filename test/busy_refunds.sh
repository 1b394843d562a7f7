#!/bin/sh
# Kills a till again and again while it refunds one sale, and then refunds all that's left of it.
set -eu

printf 'sale 1000000\ncard ann 999000\ncard bob\nclose\n' | "$PROGRAM" run shop --timeout 2m > sold

for delay in $(seq 10 49); do
  yes 'refund 1-1 3' |
    timeout --foreground -s KILL "0.0$delay" "$PROGRAM" run shop --timeout 2m >> out ||
    [ $? = 137 ]
done

{ yes 'refund 1-1 3' | head -n 1000; printf 'refund 1-1\nclose\n'; } |
  "$PROGRAM" run shop --timeout 2m >> out

# Each refund has one part, except the one that emptied bob's payment and went on to ann's.
given=$(grep -o 'REFUND [0-9-]*' out | sort -u | wc -l)
tail -n 4 out | tr -d , |
  grep -F "processor: 0.00 in 0 payments less 1000000.00 in $((given + 1)) refunds"

# No receipt came out twice without being marked as a copy.
[ -z "$(grep -x 'REFUND [0-9-]* OF 1-1' out | sort | uniq -d)" ]
