# Notes

## What must always hold
Rules 1 to 7 hold of refunds and their parts, as they do of bills and their payments.

1. The processor never hears of a payment that the till could forget: a request is on disk before
   it's sent, and it's never sent twice.
2. A bill is paid in full or not at all. A request that got no answer, and every part of a canceled
   bill or refund that may have been approved, is reversed until that's acknowledged.
3. A paid bill is charged exactly its latest total, and the till never reverses any of that unless
   its journal has lost it. Even then, a reversal never undoes a payment that the processor has
   confirmed.
4. Every paid bill gets a receipt, no other bill does, and any second receipt is marked as a copy.
5. No day closes while a sale or a refund is in doubt, or while the processor has a hold, of any
   day, that the till has nothing for.
6. A close lists every payment of its day on which the till and the processor disagree, and every
   hold of another day that the till has nothing for. It lists nothing else.
7. The journal only says that a payment was approved, declined, confirmed or reversed if the
   processor said that about that very payment.
8. A restart begins with exactly the book that the last run had saved.
9. After any refused line, no card is asked to pay the open bill until it's resumed. A refused
   `refund` or `total` saves nothing and sends nothing.
10. A refund only draws on its own sale's payments. Each is only refunded to the card that made it,
    and never by more than it paid, across restarts, closes and any swap of the till's journal.
11. A correction changes no bill but the open one, and asks no card for approval.

## Other rules
**Lines**
- An amount is above zero and in whole cents. A card's name is a letter and then letters, digits or
  dashes, so that a real card number is refused.
- In a `refund` line, a lone word after SALE is a NAME if it begins with a letter, and otherwise an
  AMOUNT. A SALE that can't be a sale's number, such as `1`, `1-0` or `1-1-1`, is malformed.
- A refused line changes no bill, and the lines after it still run. A pause doesn't hold up
  reversals, and isn't in the journal.

**Bills and refunds**
- One bill is open at a time, and it's abandoned if the input ends.
- A card that's declined or unanswered leaves the bill open for another. A reply that's late,
  garbled or of the wrong kind counts as no answer.
- A sale is final once the approval or the correction that leaves nothing due is saved. It gets its
  receipt even if the confirmation goes unacknowledged.
- What's left to refund goes by the till's own journal, so a sale that it has lost can't be
  refunded.

**Confirmations and reversals**
- Those that are unacknowledged are all sent again at each start and each `close`, even one that's
  then refused. In between, the till tries them in turn every 5 seconds. No other line sends or
  shows them again, and nor does the end of the input. They don't stop new sales.
- A reversal that names money already taken is acknowledged at once, even for a `stubborn` card. The
  till shows it as reversed, and the close lists the money.

**Closing**
- Days are numbered from 1, and end only with `close`, whatever the clock says.
- The day stays open if the processor doesn't send its totals. A close asks for them by the call
  `reconcile`, whose answer is the day's `statement` with every other day's holds added.
- Money that the processor still holds unconfirmed is listed as a difference, and isn't in its
  total.
- Only a close looks for holds that the till has nothing for, and the till's journal gains no lines
  for them.

**Processes and files**
- One till runs in a folder at a time. It stops at once if it can't save or print, and a signal such
  as Ctrl-C counts as a power cut.
- A processor that quits, garbles a reply or lets its pipe fill is replaced.
- The stand-in drops a `refund-lost` part before it looks at its card or its amount.
- A torn last record of a journal is dropped, and earlier damage stops the till from starting. A
  journal that has lost its end is taken as it is, and a missing one starts again at day 1.
