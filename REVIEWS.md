# Reviews

## 2027-01-08, at 4b23188: no bug found
Tried on the built program:
- **Random work.** 500 folders with 8 runs each of sales, corrections, refunds and closes, with every
  misbehaving card, `--cut-before` and real kills. All 1,814 receipts matched their latest totals and
  the processor's statements. Nothing else was charged or held, and no card got back too much.
- **Edges.** A total a cent below, at and above what's paid; one during a pause, or that finishes a
  bill with a card in doubt; the largest amount, sold twice and refunded; odd amounts, sale numbers
  and folder names; an 80 MB card name; and timeouts from 1us to 1000000h.
- **Files.** The till's journal cut, flipped and zeroed at each byte; each journal file missing or
  empty; a journal or its folder replaced while in use; links; and one folder inside another.
- **Streams.** Lines half typed when a retry falls due, Ctrl-D at a terminal, a stopped till or
  processor, closed streams, full or stalled output, and `journal` piped into `run`.
- **Size.** 100,000 corrected split bills and their close took 21 s on a RAM disk. The next start,
  with a refund and a close, took 0.2 s.

### For the owner to decide
Each of these was seen, and could hurt a user, but breaks no rule. `/` separates input lines.

1. **Should any refused line pause the bill?** In `sale 30 / card ann 10 / Total 15 / card bob`, the
   third line is refused and bob is charged 20.00, where 5.00 was meant. So it goes with `total15`,
   or a no-break space after `total`. In `sale 30 / card ann 1O / card bob`, bob pays all 30.00.
2. **Should a total of just what's paid finish the sale?** With `sale 100 / card ann 12`, typing
   `total 12` for `total 120` prints the receipt at once, and `abandon` is too late. A total below
   what's paid is refused, so a large coupon still takes an `abandon` or a refund. NOTES.md asks both.
3. **Should the till say `reversed` of money that stays taken?** Copy till.0 and till.1 after
   `sale 30 / card ann 10`, finish with `total 10`, and restore them. The next start prints
   `1-1-1 ann 10.00: reversed` and exits with 0. Ann is still charged, `refund 1-1` finds no such
   sale, and only the close lists it. Likewise, a stand-in that has lost its journal acknowledges
   a confirmation, so the till prints `confirmed` for money that isn't taken.
4. **Should the stand-in's journal be in the till's folder?** Copy the whole folder after
   `sale 30 / card ann`, run `refund 1-1`, restore the folder and run it again. Both sides have
   forgotten, so ann gets a second unmarked refund receipt, and the close finds 0 differences.
5. **Should a till whose journal is behind warn the cashier before the close?** For now:
   - It gives out its forgotten numbers again, and good cards and refunds that get one are
     `declined`, with no reason. Two customers can each hold a `RECEIPT 1-1`.
   - A forgotten `refund 1-1 10` of a 30.00 sale is given again at the second try, while
     `refund 1-1` is declined each time, with no hint of what's left.
   - A journal cut just before a `printing` record prints that receipt again without COPY.
6. **Should a close reverse a hold that may have paid a bill?** Finish a sale while the processor
   is stopped, remove the till's journal, and close. The customer has a receipt and isn't charged.
7. **Should a processor that hangs be replaced?** Every card gets `no answer`, and the day can't
   close, until the till is restarted. The restart settled everything.
