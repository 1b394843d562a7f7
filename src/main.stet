// The command line, and then the rules on what the whole program may send, save and print.
import cli
import exec
import io
import ./book { Stage }
import ./cashier
import ./history
import ./link { Link }
import ./processor
import ./receipt
import ./report
import ./rules
import ./saved_book { SavedBook }
import ./till { Till }

// A card terminal that reverses any sale it can't be sure of.
type Mode =
  | run(folder: cli.File, RunOptions)  // take sales from standard input
  | journal(folder: cli.File)          // print every stage that has been saved
  | processor(folder: cli.File)        // be the stand-in processor, which run starts by itself

data RunOptions {
  timeout: Timeout = 2s,  // how long to wait for the processor
  cut_before: Stage?,     // act out a power cut just before this stage is saved
}

type Timeout = Duration where it > 0s, "has to be above zero"

Mode is cli.Cli
RunOptions is cli.Cli { cut_before as "--cut-before" }

fn run(mode: Mode) -> u8 {
  match mode {
    :run(folder, options) => {
      saved = SavedBook.open(folder.path(), options.cut_before)
      var till = Till(saved, Link(folder.path(), options.timeout))
      if not cashier.serve(edit till) { return 1 }
    }
    :journal(folder) => history.print(folder.path())
    :processor(folder) => processor.serve(folder.path())
  }

  0
}

pub fn main() -> u8 {
  mode = cli.read<Mode>("till") catch e { return cli.report(e) }
  run(mode) catch e { io.report(3, "till: {e}") }
}

// There's one way to reach the processor, so nothing gets around what Till.ask requires.
claim never uses network except [Link.ask]
claim never uses Link.ask except [Till.ask]

// The only advice that the book doesn't owe is a close's reversal of a hold that its report lists.
claim never uses Till.reverse_holds except [Till.close_day]

claim before Till.ask(core, request) {
  if request is :advise(reference, advice) and not core.saved.book.owes(reference, advice) {
    rules.is_listed_as_forgotten(reference)
  }
}

// A request for approval is saved before it's sent, under the reference that a reversal would name.
claim before Link.ask(_, request) { rules.is_saved_first(request) }

// References only rise, so a run never asks for a payment twice. Nor does it ask for one that an
// earlier run saved.
claim before Link.ask(_, request) {
  if request.asks_for() is some(reference) { rules.outranks_requests(reference) }
}

claim before Link.ask(_, request) {
  if request.asks_for() is some(reference) {
    every SavedBook.open returned found { found.book.latest_rank() < reference.rank() }
  }
}

// What's saved about a payment is what the processor has just said about that very payment.
claim before SavedBook.record(saved, event) {
  if event is :stepped(at, step) { rules.matches_answer(saved.book.day, at, step) }
}

// Every receipt is covered by the claims on Till.print_receipt.
claim never uses receipt.render except [Till.print_receipt]

// A sale only counts as printed once the whole of its own receipt has been written.
claim before SavedBook.record(saved, event) {
  if event is :stepped(at, :printed) {
    last io.write_stdout(text) returned _ and rules.is_receipt_for(text, saved.book, at)
  }
}

// A day only closes once it has been compared with the processor's statement of that same day, and
// the whole report has been written. The reversal of its holds comes in between.
claim before Till.reverse_holds(core, holds) {
  rules.has_reported(core.saved.book)
    and last report.render(reported) returned _
    and holds == reported.forgotten_holds()
}

claim before SavedBook.record(saved, event) {
  if event is :closed {
    last Till.reverse_holds(core, _) returned _ and identical(core.saved.book, saved.book)
  }
}

// Nor does it close on a hold of any day that the till has nothing for, until its reversal is
// acknowledged. This goes by the processor's own statement, whatever the report says.
claim before SavedBook.record(saved, event) {
  if event is :closed { rules.leaves_no_stray_hold(saved.book) }
}

// The till only writes its journal through SavedBook. The stand-in keeps a journal of its own.
claim never uses files except [
  files.read,
  exec.start,
  SavedBook.open,
  SavedBook.record,
  processor.serve,
]

// A command's output only goes through calls that fail if it's lost, so main chooses the exit code.
claim never uses Console except [io.write_stdout, io.with_stdout, cli.read, cli.report]

// After a failed save the book is ahead of the journal, so nothing more is saved, sent or printed.
claim before SavedBook.record { rules.has_lost_no_save() }
claim before Link.ask { rules.has_lost_no_save() }
claim before io.write_stdout { rules.has_lost_no_save() }
