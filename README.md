# till

The core of a card terminal, for Linux. It syncs each stage of a made-up sale to a journal, and talks
through pipes to a stand-in processor that it starts as a child. After a power cut, it decides
whether to confirm each unfinished sale, cancel it or reprint its receipt.

Build it with `stet build`, which writes tmp/main.

## Try it
Split a bill, and lose power after the second card's request has gone unanswered:

    printf 'sale 30\ncard ann 10\ncard silent\n' | tmp/main run data --cut-before unanswered

Start again, make a sale that goes well, and close the day:

    $ printf 'sale 12.50\ncard bob\nclose\n' | tmp/main run data
    sale 1-1: left unfinished, decided to cancel
    sale 1-1: canceled
    1-1-1 ann 10.00: reversed
    1-1-2 silent 20.00: reversed
    sale 1-2: 12.50 due
    1-2-1 bob 12.50: approved
    1-2-1 bob 12.50: confirmed
    --------------------------------
    RECEIPT 1-2
    bob                        12.50
    TOTAL                      12.50
    --------------------------------
    totals for day 1
      till: 12.50 in 1 payment
      processor: 12.50 in 1 payment
    0 differences
    day 1 closed

`1-2-1` is day 1, sale 2, card 1. `tmp/main journal data` lists every stage that was saved.

## Running the till
`run FOLDER` keeps the till's and the processor's journals in that folder, and reads these lines:

| Line | What it does |
|-|-|
| `sale AMOUNT` | Opens a bill |
| `card NAME [AMOUNT]` | Asks a card for that amount, or for all that's due |
| `total AMOUNT` | Sets the open bill's total, up or down |
| `resume` | Ends a pause, and prints what's due on the open bill |
| `abandon` | Cancels the open bill |
| `refund SALE [NAME] [AMOUNT]` | Gives money back to the cards that paid a sale, of any day |
| `close` | Compares the day with the processor's, lists any differences, and starts the next day |

If any line is refused while a bill is open, that bill is paused: every card and `total` is refused
until you `resume` or `abandon` it. That keeps the next card from paying the wrong bill or the wrong
amount. Blank lines, and cards that are declined or unanswered, pause nothing. A last line with no
newline is refused, unless it's blank, since it may have been cut short.

A close lists the day's own differences, and then each hold of an earlier or a later day that the
till has nothing for, by day, sale and part. Those count as differences too, but the totals are the
day's alone. After its report, it sends one reversal for each payment that it listed as `till has
nothing, processor holds`. Unless all are acknowledged, the close is refused: sales can go on, and
the next close tries again. Other differences are only listed.

`--timeout 2s` sets how long to wait for the processor. `--cut-before STAGE` ends the till with exit
code 137 as it's about to save that stage: try `approved`, `confirmed` and `printed` for the three
decisions. Killing it works too.

It exits with 0 if all went well; 1 if a line was refused, a sale or a refund is still in doubt or a
close found differences; 2 for a wrong command line; and 3 if it couldn't use its journal, input or
output. If the journal is missing, damaged, in use or not in a folder, the error names the folder
and says why. `journal` exits with 3 in the same way, except that a closed pipe gives 141.

| A restart finds | It decides to |
|-|-|
| A bill that isn't fully approved | **cancel** it, reversing each card that may have been charged |
| A paid bill that the processor hasn't acknowledged | **confirm** it, and print any receipt it lacks |
| A confirmed bill whose receipt wasn't finished | **reprint** it, marked COPY if it may have come out |
| A finished bill on which some card got no answer | **reverse** just that card |

The stand-in approves every card but these:

| Card | What happens |
|-|-|
| `declined` | It's declined |
| `lost` | The request is dropped |
| `silent` | It's approved, but no answer is sent |
| `late` | It's approved, but the answer comes after the till has given up |
| `stubborn` | As for `silent`, and the first three reversals are ignored |
| `refund-declined`, `refund-lost` and so on | It pays normally, and acts like its namesake when it's refunded |

## Correcting a total
If ann has paid 10.00 of 30.00, `total 45` prints:

    sale 1-1: total corrected from 30.00 to 45.00
    sale 1-1: 35.00 due

Approved cards stay on the bill. Later cards, the receipt and refunds go by the latest total, and
each correction is saved as the stage `corrected`.

Here `total 10` would finish the sale, with its confirmation and receipt. Anything less is refused
with `10.00 is already paid`. To charge less, abandon the bill, or finish it and refund the rest.

## Refunds
If ann paid 10.00 of sale 1-1, and then bob paid 20.00, `refund 1-1 25` prints:

    refund 1-2: 25.00 of sale 1-1
    1-2-1 bob -20.00: approved
    1-2-2 ann -5.00: approved
    1-2-1 bob -20.00: confirmed
    1-2-2 ann -5.00: confirmed
    --------------------------------
    REFUND 1-2 OF 1-1
    bob                       -20.00
    ann                        -5.00
    TOTAL                     -25.00
    --------------------------------

It draws on what's left of the latest payment first. With NAME, only that card's payments count.
Without AMOUNT, it's all that's left of them. It's refused while a bill is open, or while that sale
or a refund of it is in doubt.

If a part is declined or unanswered, the whole refund is canceled and reversed, and the money can be
refunded later. Retries, restarts and copies of receipts are as for sales. A refund counts on the
day when it's made, as in `till: 4.00 in 1 payment, less 25.00 in 2 refunds, net -21.00`.

The stand-in keeps its own count, and declines a part that's for more than is left of its payment,
or whose card isn't exactly the one that made it.

## Limits
- After a restored backup, numbers are reused, so good cards may be declined and receipts may share
  a number. Before selling, close each day that had been used.
- A close compares numbers and amounts, not cards, and lists taken money only for its own day.
- A receipt or report that's lost after it was written can't be printed again.
- The till can't know whether a hold that it has forgotten had paid a bill. A close reverses it
  anyway, so after you restore an old journal, a customer may have a receipt and not be charged,
  or not be refunded in full.
- A till that has forgotten a refund thinks that too much is left. The stand-in declines that, so
  give an AMOUNT to refund the rest.
- A processor that hangs isn't replaced, so no card is approved and the day can't close. Restart the
  till.
- Closed days are never trimmed, so the journals only grow, and each start replays them. The
  stand-in does that while the first call waits, which takes about 0.3 s of the timeout for each
  year of 1,000 sales a day. Raise `--timeout` if that gets close. The till takes about as long, and
  keeps each such year in about 80 MB of memory so that its sales can be refunded.

## What's proved
The rules on the whole program are at the end of src/main.stet. `stet prove --list-claims` has all.
A refund is kept as a sale is, so the rules on requests, reversals, restarts, receipts and closing
cover refunds and their parts too.

The *book* is the till's own record of its sales, which it rebuilds from its journal. A *part* is one
card's share of a bill or a refund. A *hold* is money that's approved, but not yet taken or given
back. A *statement* is one side's list of a day's payments and refunds.

**Requests and answers**
- A request for approval is only sent after the journal has accepted it, with the same day, sale,
  part, card and amount. It's sent once at most, and never by a later run.
- Taking a card asks just that card, for the amount that was given, or else for all that's due.
- Every refused line pauses any open bill, and no other line does. No card is asked to pay while
  it's paused. Only a `resume` or an `abandon` line ends the pause.
- A line with no newline saves and sends nothing. Telling whether it had one is only tested.
- A payment is only saved as approved or declined when the processor has just said so about that
  very payment. A reply to another call never counts.
- It's only saved as confirmed or reversed when the processor has just acknowledged that message.
  That doesn't prove that money moved: the stand-in acknowledges even a reversal that comes too late.
- After a save fails, nothing more is saved or sent, and no receipt or report is printed.

**Bills and reversals**
- A bill counts as paid just when its approved cards add up to exactly its total. A confirmation is
  only sent for a card that pays such a bill. No reversal is sent for a payment that counts toward
  a paid bill in the book, of whatever day.
- Giving up on a request marks it for reversal, and abandoning a bill marks every part that may have
  been approved. Only its own acknowledgment ends a reversal.
- After a card, an `abandon` or the end of the input, each confirmation and reversal that it newly
  made owed has been sent. Each round of retries sends at least the one whose turn it is. "Sent"
  means that the till tried to write it to the processor's pipe, or else couldn't start the
  processor.
- No line but `close` sends one that was already owed, and nor does the end of the input.
- Once the stand-in's accounts have a payment as taken, or a refund part as confirmed, no reversal
  or other request undoes it.
- A run never counts as having gone well while a sale is unfinished.

**Corrections**
- A correction changes no bill but the open one, and none during a pause. It asks no card for
  approval.
- It sets the total to the amount that was given, which can't be less than the approved cards have
  paid, and keeps every card. If that pays the bill, its confirmations are sent and its receipt is
  printed.
- A refused `total` line saves and sends nothing.

**Refunds**
- A refund only goes to cards that paid that sale, and with NAME, only to that card. It's for the
  amount that was given, or else for all that the book has left.
- In the till's book, a payment's refunds over all days never add up to more than it paid, leaving
  out those that were canceled.
- In the stand-in's accounts, a payment's held and confirmed refunds never add up to more than was
  taken in it, whatever it's sent. So that still holds if you restore just the till's journal from a
  backup. Restoring the whole folder makes the stand-in forget its later refunds too.
- In those accounts, a payment is only refunded to the card that made it, whatever the stand-in is
  sent. So that holds even with another folder's till journal.
- A refund ends either approved in full and with its receipt, or canceled. Either way, each
  confirmation or reversal that it owes has been sent. It never asks to charge a card.
- No refund begins while a bill is open, or while its sale or another refund of it is in doubt. One
  that the book refuses saves and sends nothing.

**Restarts**
- A running till and a restart get the same book from the same journal. A record that makes no
  sense stops the start.
- A restart decides about each unfinished sale by the first row that fits in the table "A restart
  finds". Once it has carried that out, every paid bill has its receipt, every other is canceled,
  and each confirmation or reversal that's still owed has been sent.

**Receipts**
- Only a paid bill gets a receipt, which has its own number, a line for each card that paid it, and
  a line for its total. That those lines show the right amounts is only tested.
- A receipt only counts as printed once all of it has been written.
- A receipt is marked COPY just when its printing had begun before, so no bill gets two unmarked.

**Closing**
- The day can't close while a sale is open, in doubt or owed a receipt. Nor can it close until the
  report has been printed that compares the two sides' statements of that day.
- The till's statement is exactly its confirmed payments and refund parts, which add up to its paid
  bills and its given refunds. Each side's printed totals, counts and net are those of the money
  that its statement has as taken and as refunded.
- The stand-in's accounts answer a close with all that's charged on that day, and every hold of any
  day. Of other days, the close keeps just the holds that the till has nothing for. The report has
  an entry that names each payment on which that and the till's statement disagree, and no other.
- The day can't close until the processor has acknowledged a reversal of each hold in its answer
  that the till has nothing for, of whatever day. A close sends one for each, even if another goes
  unanswered. Apart from those, the till only sends the confirmations and reversals that its book
  owes.

## Where the proofs stop
These are only tested:
- **The disk.** The proofs are about one run. What they say across runs relies on each record that
  the journal accepted reaching the replay, in order, and on one till using a folder at a time. A
  journal that loses its end, however many records that is, looks like a torn write. The till can
  then forget a payment, which the close lists, or print a second receipt that isn't marked COPY.
- **Progress.** "After" and "once" above mean that the step ended without a failure or a panic. That
  a valid line is accepted, and that a round of retries comes every 5 seconds, is tested. The proofs
  also assume that replaying an event doesn't panic.
- **A refund's details.** Drawing on the latest payment first, and which reason a refusal gives.
- **The other end.** The pipes, the splitting of replies into lines, and the rest of the stand-in.
- **The cashier's side.** That the till acts on the command, sale, card and amount that were typed,
  and so that a new bill has the total that was typed. "Given" above means after the line is read.
- **What's shown.** The progress lines, which reason a refused `total` gives, the padding of a
  receipt, the wording and amounts of a difference's line, the order of a close's differences and
  reversals, `journal` and the exit codes.

The tests compare receipts with charges, and the requests that the processor heard with those that
the till saved, under simulated kills, power cuts and disk faults. They check that no reversal
was heard for a card that paid. They also try a processor whose replies are wrong, misnumbered or
garbled, journals restored from backups, and input that's cut off at each byte. Refunds and
corrections are compared with plain models too. The scripts use real kills, locks, a damaged journal
and a folder from before there were refunds.
