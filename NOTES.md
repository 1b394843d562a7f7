# Notes

## Open questions
- Should a difference from the processor's totals keep the day open? SPEC.md only says to list it,
  and the till has no way to mend one, so the day closes.
- Should a restart let the cashier finish a bill that was partly paid? The customers may have left,
  so it's canceled, and each card that may have been charged is reversed.

## What must always hold
1. The processor never hears of a payment that the till could forget: a request is on disk before
   it's sent.
2. A card that got no answer isn't charged: its request is reversed until that's acknowledged.
3. Nobody pays toward an abandoned bill: every part that may have been approved is reversed.
4. A paid bill is charged exactly its total, and none of that is ever reversed.
5. Every paid bill gets a receipt, no other bill does, and any second receipt is marked as a copy.
6. The day doesn't close while a sale is in doubt.
7. Closing the day lists every payment on which the till and the processor disagree, and no other.
