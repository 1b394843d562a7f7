# till

This program is a prototype of a card terminal, or *till*, for Linux. It takes made-up cards and
moves no real money.

A till asks a card *processor* to approve each payment. If the power fails after it has asked and
before it has heard the answer, it can't know whether the customer was charged. This till deals with
that by saving each stage of a sale to a file, its *journal*, before it acts on it. When it starts
again, it reads the journal, and either finishes or cancels each sale that was interrupted.

## How a sale works
A bill can be split across several cards, and each card's share is a *part*. When the processor
approves a part, it puts a *hold* on the money, which is then set aside but not yet taken. Once the
whole bill is approved, the till sends a *confirmation* for each part, which tells the processor to
take the money, and it prints a receipt.

If a request gets no answer, or the bill is canceled, the till sends a *reversal* instead. That
tells the processor to release any hold that it has on that part. The till repeats both kinds of
message until the processor acknowledges them, and until then the sale is *in doubt*. At the end of
the day, a *close* compares the till's payments with the processor's, and lists any differences.

The processor here is a *stand-in*, which the till starts by itself and talks to through pipes.

## Try it
Build the program from the top of this project. A first build also prints lines about its progress.

    $ stet build
    Built         tmp/main
    Next          ship with `stet release`
    build: passed.

Start a bill in a new folder, `data`, and split it between two cards. The stand-in approves the card
`silent` but never says so, and `--cut-before` acts out a power cut just as the till gives up on it.

    $ printf 'sale 30\ncard ann 10\ncard silent\n' | tmp/main run data --cut-before unanswered
    journal: till wasn't in data, so a new empty one was created there
    sale 1-1: 30.00 due
    journal: processor wasn't in data, so a new empty one was created there
    1-1-1 ann 10.00: approved
    sale 1-1: 20.00 due

The number `1-1-1` means day 1, sale 1, part 1. Both cards now have money held. Start the till
again, and it reverses both before it takes another sale and closes the day.

    $ printf 'sale 12.50\ncard bob\nclose\n' | tmp/main run data
    sale 1-1: left unfinished, decided to cancel
    sale 1-1: canceled
    1-1-1 ann 10.00: reversed
    1-1-2 silent 20.00: reversed
    sale 1-2: 12.50 due
    1-2-1 bob 12.50: approved
    1-2-1 bob 12.50: confirmed
    --------------------------------
    RECEIPT 1-2
    bob                        12.50
    TOTAL                      12.50
    --------------------------------
    totals for day 1
      till: 12.50 in 1 payment
      processor: 12.50 in 1 payment
    0 differences
    day 1 closed

The journal shows every stage that was saved.

    $ tmp/main journal data
    began      sale 1-1 30.00
    requested  1-1-1 ann 10.00
    approved   1-1-1 ann 10.00
    requested  1-1-2 silent 20.00
    abandoned  sale 1-1
    reversed   1-1-1 ann 10.00
    reversed   1-1-2 silent 20.00
    began      sale 1-2 12.50
    requested  1-2-1 bob 12.50
    approved   1-2-1 bob 12.50
    confirmed  1-2-1 bob 12.50
    printing   sale 1-2
    printed    sale 1-2
    closed     day 1

## Running the till
`run FOLDER` keeps the till's and the processor's journals in that folder, and reads these lines:

| Line | What it does |
|-|-|
| `sale AMOUNT` | Opens a bill |
| `card NAME [AMOUNT]` | Asks a card for that amount, or for all that's due |
| `total AMOUNT` | Sets the open bill's total, up or down |
| `resume` | Lets the open bill go on after a refused line, and prints what's due |
| `abandon` | Cancels the open bill |
| `refund SALE [NAME] [AMOUNT]` | Gives money back to the cards that paid a sale, of any day |
| `close` | Compares the day with the processor's, lists any differences, and starts the next day |

If any line is refused while a bill is open, that bill is paused: every card and `total` is refused
until you `resume` or `abandon` it. That keeps the next card from paying the wrong bill or the wrong
amount. Blank lines, and cards that are declined or unanswered, pause nothing. A last line with no
newline is refused, unless it's blank, since it may have been cut short.

A close lists the day's own differences, and then each hold of an earlier or a later day that the
till has nothing for, by day, sale and part. The till *has nothing* for a payment that its journal
lacks, or has as declined or reversed. Those holds count as differences too, but the totals are the
day's alone. After its report, it sends one reversal for each payment that it listed as `till has
nothing, processor holds`. Unless all are acknowledged, the close is refused: sales can go on, and
the next close tries again. Other differences are only listed.

`--timeout 2s` sets how long to wait for the processor. `--cut-before STAGE` ends the till with exit
code 137 as it's about to save that stage. Try `approved`, `confirmed` and `printed` to see the
first three decisions below. Killing the till works too.

| A restart finds | It decides to |
|-|-|
| A bill that isn't fully approved | **cancel** it, reversing each card that may have been charged |
| A paid bill that the processor hasn't acknowledged | **confirm** it, and print any receipt it lacks |
| A confirmed bill whose receipt wasn't finished | **reprint** it, marked COPY if it may have come out |
| A finished bill on which some card got no answer | **reverse** just that card |

A run exits with 0 if all went well; 1 if a line was refused, a sale or a refund is still in doubt
or a close found differences; 2 for a wrong command line; and 3 if it couldn't use its journal,
input or output. If the journal is missing, damaged, in use or not in a folder, the error names the
folder and says why. `journal` exits with 3 in the same way, except that a closed pipe gives 141.

The stand-in approves every card but these:

| Card | What happens |
|-|-|
| `declined` | It's declined |
| `lost` | The request is dropped |
| `silent` | It's approved, but no answer is sent |
| `late` | It's approved, but the answer comes after the till has given up |
| `stubborn` | As for `silent`, and the first three reversals are ignored |
| `refund-declined`, `refund-lost` and so on | It pays normally, and its refund is `declined`, `lost` and so on |

## Correcting a total
If ann has paid 10.00 of 30.00, `total 45` prints:

    sale 1-1: total corrected from 30.00 to 45.00
    sale 1-1: 35.00 due

Approved cards stay on the bill. Later cards, the receipt and refunds go by the latest total, and
each correction is saved as the stage `corrected`.

Here `total 10` would finish the sale, with its confirmation and receipt. Anything less is refused
with `10.00 is already paid`. To charge less, abandon the bill, or finish it and refund the rest.

## Refunds
If ann paid 10.00 of sale 1-1, and then bob paid 20.00, `refund 1-1 25` prints:

    refund 1-2: 25.00 of sale 1-1
    1-2-1 bob -20.00: approved
    1-2-2 ann -5.00: approved
    1-2-1 bob -20.00: confirmed
    1-2-2 ann -5.00: confirmed
    --------------------------------
    REFUND 1-2 OF 1-1
    bob                       -20.00
    ann                        -5.00
    TOTAL                     -25.00
    --------------------------------

It draws on what's left of the latest payment first. With NAME, only that card's payments count.
Without AMOUNT, it's all that's left of them. It's refused while a bill is open, or while that sale
or a refund of it is in doubt.

If a part is declined or unanswered, the whole refund is canceled and reversed, and the money can be
refunded later. Retries, restarts and copies of receipts are as for sales. A refund counts on the
day when it's made, as in `till: 4.00 in 1 payment, less 25.00 in 2 refunds, net -21.00`.

The stand-in keeps its own count, and declines a part that's for more than is left of its payment,
or whose card isn't exactly the one that made it.

## Limits
- After a restored backup, numbers are reused, so good cards may be declined and receipts may share
  a number. Before selling, close each day that had been used.
- A close compares numbers and amounts, not cards, and lists taken money only for its own day.
- A receipt or report that's lost after it was written can't be printed again.
- The till can't know whether a hold that it has forgotten had paid a bill. A close reverses it
  anyway, so after you restore an old journal, a customer may have a receipt and not be charged,
  or not be refunded in full.
- A till that has forgotten a refund thinks that too much is left. The stand-in declines that, so
  give an AMOUNT to refund the rest.
- A processor that hangs isn't replaced, so no card is approved and the day can't close. Restart the
  till.
- Closed days are never trimmed, so the journals only grow, and each start replays them. The
  stand-in does that while the first call waits, which takes about 0.3 s of the timeout for each
  year of 1,000 sales a day. Raise `--timeout` if that gets close. The till takes about as long, and
  keeps each such year in about 80 MB of memory so that its sales can be refunded.

## What's proved
The compiler proves these promises for every input, within the bounds that the next section gives.

1. **The till never asks for a payment that it hasn't saved,** and it never asks for one twice.
2. **The till only takes money for a bill that's paid exactly.** It only confirms a card if the
   bill's approved cards add up to its total. It never reverses one that its journal has as paying
   such a bill.
3. **The till doesn't forget a doubtful charge.** An unanswered request, and every part of a
   canceled bill that may have been approved, is owed a reversal until the processor acknowledges
   it.
4. **A restart deals with every unfinished sale.** Afterward, each paid bill has its receipt, each
   other bill is canceled, and each confirmation or reversal that's still owed has been sent.
5. **Only a paid bill gets a receipt,** and any second receipt for it is marked COPY.
6. **A refund only goes to cards that paid that sale.** In the till's journal, a payment's refunds,
   leaving out canceled ones, never add up to more than it paid.
7. **A day can't close while a sale is open, in doubt or owed a receipt.**

The promises about requests, reversals, restarts, receipts and closing cover refunds too. The finer
points below are also proved, and `stet prove --list-claims` prints every claim.

- **Answers.** A payment is only saved as approved, declined, confirmed or reversed when the
  processor has just said so about that very payment. That doesn't prove that money moved, since the
  stand-in acknowledges even a reversal that comes too late.
- **Amounts.** A card is asked for the amount that was given, or else for all that's due. A refund
  is for the amount that was given, or else for all that's left, and is given in full or canceled. A
  correction changes no bill but the open one, asks no card, and can't go below what's been paid.
- **Refused lines.** Every refused line pauses any open bill, and no other line does. No card is
  asked to pay until `resume` or `abandon`. A refused `total`, or a line with no newline, saves and
  sends nothing.
- **Sending.** A card, a `total`, an `abandon` and the end of the input send each confirmation and
  reversal that they newly make owed. Only a start, a close and the timed retries send one again.
- **Saving.** A running till and a restart get the same sales from the same journal. After a save
  fails, nothing more is saved or sent, and no receipt or report is printed.
- **Closing.** A day only closes after its report has been printed. The report has each side's
  totals, and names just the day's payments on which they disagree and other days' holds that the
  till has nothing for. Each hold that the processor told of, and that the till has nothing for,
  must also have had its reversal acknowledged.
- **The stand-in.** Whatever it's sent, its accounts never undo a confirmed payment or refund,
  refund a payment to another card, or refund more than was taken. So that holds even if you restore
  the till's journal from a backup. Restoring the whole folder makes the stand-in forget too.

## What's only tested
- **The disk.** The proofs are about one run. What they say across runs relies on each saved record
  being read back, in order, and on one till using a folder at a time. A journal that loses its end,
  however many records that is, looks like a torn write. The till can then forget a payment, which
  the close lists, or print a second receipt that isn't marked COPY.
- **Progress.** What's promised after a step holds if that step ends without a failure or a panic,
  and the proofs assume that replaying the journal doesn't panic. It's only tested that a valid line
  is accepted, and that retries come every 5 seconds.
- **The other end.** "Sent" means that the till tried to write to the processor's pipe, or else
  couldn't start the processor. The pipes and the rest of the stand-in are only tested.
- **The cashier's side.** "Given" means after the line is read. It's only tested that the till acts
  on the command, sale, card and amount that were typed.
- **Other details.** Tests alone cover the amounts and padding on a receipt, the wording, amounts
  and order of a close's differences, and drawing a refund on the latest payment first. The same
  goes for the progress lines, the reason that a refusal gives, `journal` and the exit codes.

The tests compare receipts with charges, and the requests that the processor heard with those that
the till saved, under simulated kills, power cuts and disk faults. They also try wrong and garbled
replies, journals restored from backups, and input that's cut off at each byte. Refunds and
corrections are compared with plain models. The scripts use real kills, locks, a damaged journal and
a folder from before there were refunds.

To check everything, run `stet prove --thorough` and then `stet test --thorough --scripts`. The
claims about the whole program are at the end of src/main.stet. Its tests are in src/tests/, in a
file for each subject, and the scripts are in test/.
