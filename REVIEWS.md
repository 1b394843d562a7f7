# Reviews

## 2027-01-08, at 4b23188: no bug found
Tried on the built program:
- **Random work.** 500 folders with 8 runs each of sales, corrections, refunds and closes, with every
  misbehaving card, `--cut-before` and real kills. All 1,814 receipts matched their latest totals and
  the processor's statements. Nothing else was charged or held, and no card got back too much.
- **Edges.** A total a cent below, at and above what's paid; one during a pause, or that finishes a
  bill with a card in doubt; the largest amount, sold twice and refunded; odd amounts, sale numbers
  and folder names; an 80 MB card name; and timeouts from 1us to 1000000h.
- **Files.** The till's journal cut, flipped and zeroed at each byte; each journal file missing or
  empty; a journal or its folder replaced while in use; links; and one folder inside another.
- **Streams.** Lines half typed when a retry falls due, Ctrl-D at a terminal, a stopped till or
  processor, closed streams, full or stalled output, and `journal` piped into `run`.
- **Size.** 100,000 corrected split bills and their close took 21 s on a RAM disk. The next start,
  with a refund and a close, took 0.2 s.

### For the owner to decide
Each of these was seen, and could hurt a user, but breaks no rule. `/` separates input lines.

1. **Should any refused line pause the bill?** In `sale 30 / card ann 10 / Total 15 / card bob`, the
   third line is refused and bob is charged 20.00, where 5.00 was meant. So it goes with `total15`,
   or a no-break space after `total`. In `sale 30 / card ann 1O / card bob`, bob pays all 30.00.
2. **Should a total of just what's paid finish the sale?** With `sale 100 / card ann 12`, typing
   `total 12` for `total 120` prints the receipt at once, and `abandon` is too late. A total below
   what's paid is refused, so a large coupon still takes an `abandon` or a refund. NOTES.md asks both.
3. **Should the till say `reversed` of money that stays taken?** Copy till.0 and till.1 after
   `sale 30 / card ann 10`, finish with `total 10`, and restore them. The next start prints
   `1-1-1 ann 10.00: reversed` and exits with 0. Ann is still charged, `refund 1-1` finds no such
   sale, and only the close lists it. Likewise, a stand-in that has lost its journal acknowledges
   a confirmation, so the till prints `confirmed` for money that isn't taken.
4. **Should the stand-in's journal be in the till's folder?** Copy the whole folder after
   `sale 30 / card ann`, run `refund 1-1`, restore the folder and run it again. Both sides have
   forgotten, so ann gets a second unmarked refund receipt, and the close finds 0 differences.
5. **Should a till whose journal is behind warn the cashier before the close?** For now:
   - It gives out its forgotten numbers again, and good cards and refunds that get one are
     `declined`, with no reason. Two customers can each hold a `RECEIPT 1-1`.
   - A forgotten `refund 1-1 10` of a 30.00 sale is given again at the second try, while
     `refund 1-1` is declined each time, with no hint of what's left.
   - A journal cut just before a `printing` record prints that receipt again without COPY.
6. **Should a close reverse a hold that may have paid a bill?** Finish a sale while the processor
   is stopped, remove the till's journal, and close. The customer has a receipt and isn't charged.
7. **Should a processor that hangs be replaced?** Every card gets `no answer`, and the day can't
   close, until the till is restarted. The restart settled everything.

## 2027-01-08, at 13d261a: no bug found
A second review, of what the first didn't try. Tried on the built program:
- **Failing system calls.** Over 1,300 runs of a recovery, a corrected bill, a refund and an
  `abandon`, each with EIO, ENOSPC, EINTR or a kill at a read, write, sync or truncation in the till
  or the processor. After a restart, the receipts always came to the processor's net total, the
  close found no difference, and no receipt had come out twice unmarked.
- **At the same time.** Four tills racing for one folder, over 14,000 starts, and 6,000 runs of
  `journal` beside busy or restarting tills. Each added to the last listing, or said to try again.
- **The process.** The program replaced, renamed or removed while it runs; low limits on open files
  and file size; blocked signals and an ignored SIGCHLD; a bill left for 400 s on a pipe, a terminal
  and a socket; and six ways to end a till whose processor hangs, none of which left it running.
- **Files and calls.** Each sector of both journals wiped; other files with a journal's name; a
  journal that has moved to till.1 after a torn write; and 440 odd calls given to `processor`.
- **Size.** After a year of 1,000 split bills a day, a start took 0.5 s, or 1 s with two refunds and
  a close. One bill of 20,000 cards, with its refunds and close, took 4 s on a RAM disk.

### For the owner to decide
These were seen too, and follow on from the seven above.

8. **Should a close look at days other than the till's own?** A restored journal can hide them:
   - Back up till.0 and till.1 during day 1, and again after its close. Restore the earlier backup
     by mistake, run `sale 30 / card ann` with `--cut-before approved`, and restore the later one.
     The closes that follow find 0 differences, and ann's 30.00 stays held. A sale that's paid
     between the two restores is never listed either.
   - Restore a backup from the end of day 1 during day 3. The next close finds 0 differences and
     exits with 0. Day 3's payments are only listed, and its hold reversed, by the third close.
9. **Should there be a way to print a receipt or a close's report again?** Both count as printed
   once they're written, though a pipe may never deliver them, and a file of output isn't synced.
   Pipe the till into `sleep 1`, as a printer that fails, and enter `sale 30 / card ann / close`.
   No restart prints the receipt. If the day had differences, the till says so, but no line lists
   them again, and nor does `journal`.
10. **Should a card wait for the bill's earlier reversals?** While the processor hangs, each card
    sends all of them again, and waits for each. Eight tries at one bill took 100 s with the default
    timeout, rising from 4 s to 20 s.
11. **Should a name that ends in digits be allowed?** In `sale 30 / card ann10`, with its space
    missed, a card called `ann10` pays all 30.00, and the sale is final.
12. **Should the stand-in and the close check whose card it was?** Let ann pay sale 1-1 in one
    folder, and bob pay the same in another. Copy ann's till.0 and till.1 into bob's folder, and
    enter `refund 1-1 / close`. Ann is refunded out of bob's payment, with 0 differences.
