# till

The core of a card terminal, for Linux. It syncs each stage of a made-up sale to a journal, and talks
through pipes to a stand-in processor that it starts as a child. After a power cut, it decides
whether to confirm each unfinished sale, cancel it or reprint its receipt.

Build it with `stet build`, which writes tmp/main.

## Try it
Split a bill, and lose power after the second card's request has gone unanswered:

    printf 'sale 30\ncard ann 10\ncard silent\n' | tmp/main run data --cut-before unanswered

Start again, make a sale that goes well, and close the day:

    $ printf 'sale 12.50\ncard bob\nclose\n' | tmp/main run data
    sale 1-1: left unfinished, decided to cancel
    sale 1-1: canceled
    1-1-1 ann 10.00: reversed
    1-1-2 silent 20.00: reversed
    sale 1-2: 12.50 due
    1-2-1 bob 12.50: approved
    1-2-1 bob 12.50: confirmed
    --------------------------------
    RECEIPT 1-2
    bob                        12.50
    TOTAL                      12.50
    --------------------------------
    totals for day 1
      till: 12.50 in 1 payment
      processor: 12.50 in 1 payment
    0 differences
    day 1 closed

`1-2-1` is day 1, sale 2, card 1. `tmp/main journal data` lists every stage that was saved.

## Running the till
`run FOLDER` keeps the till's and the processor's journals in that folder, and reads these lines:

| Line | What it does |
|-|-|
| `sale AMOUNT` | Opens a bill |
| `card NAME [AMOUNT]` | Asks a card for that amount, or for all that's due |
| `abandon` | Cancels the open bill |
| `close` | Compares the day with the processor's, lists any differences, and starts the next day |

`--timeout 2s` sets how long to wait for the processor. `--cut-before STAGE` ends the till with exit
code 137 as it's about to save that stage: try `approved`, `confirmed` and `printed` for the three
decisions. Killing it works too.

It exits with 0 if all went well; 1 if a line was refused, a sale is still in doubt or a close found
differences; 2 for a wrong command line; and 3 if it couldn't use its journal, input or output.

| A restart finds | It decides to |
|-|-|
| A bill that isn't fully approved | **cancel** it, reversing each card that may have been charged |
| A paid bill that the processor hasn't acknowledged | **confirm** it, and print any receipt it lacks |
| A confirmed bill whose receipt wasn't finished | **reprint** it, marked COPY if it may have come out |
| A finished bill on which some card got no answer | **reverse** just that card |

The stand-in approves every card but these:

| Card | What happens |
|-|-|
| `declined` | It's declined |
| `lost` | The request is dropped |
| `silent` | It's approved, but no answer is sent |
| `late` | It's approved, but the answer comes after the till has given up |
| `stubborn` | As for `silent`, and the first three reversals are ignored |

## What's proved
- A request for approval is only sent after the journal has accepted it.
- A bill counts as paid just when its approved cards add up to exactly its total. A confirmation is
  only owed for a paid bill, and a reversal is never owed for a card that counts toward one.
- Giving up on a request marks it for reversal, and abandoning a bill marks every part that may have
  been approved. Each stays among the sale's messages to send until its acknowledgment is recorded.
- A restart decides to cancel an unfinished sale just when it isn't fully paid.
- The day can't close while a sale is open, in doubt or owed a receipt.
- The differences found between two statements are exactly the payments on which they disagree.

That a confirmation or a reversal is owed is also checked each time one is sent.

The rest is only tested: carrying out those decisions, repeating messages, receipts, building the
two statements and their totals, reading the journal back, and the stand-in. The tests compare
receipts with charges under simulated kills, power cuts and disk faults, and under real kills.
