// Closes the day.
part of till

// Returns whether the processor agrees on every payment. The day closes either way, once any holds
// that the till had forgotten, of whatever day, are reversed.
pub fn Till.close_day(edit self) -> Bool {
  claim if succeeds {
    @saved.book.day == old @saved.book.day + 1 and @saved.book.sales.is_empty()
  }

  claim if succeeds {
    last report.render(reported) returned _ and result == (reported.till == reported.processor)
  }

  for at in 0..@saved.book.sales.size {
    invariant uses_new_references(old @saved.book, @saved.book) and has_lost_no_save()
    invariant @saved.book.day == old @saved.book.day

    @settle(at)
  }

  @saved.book.check_finished()

  day = @saved.book.day
  some(:statement(statement)) = @ask(:reconcile(day)) else fail Refusal.no_statement
  comparison = closing.compare(@saved.book, statement)

  // The report comes first, so that a power cut can't close the day with its differences unseen.
  io.write_stdout(report.render(comparison))
  @reverse_holds(comparison.forgotten_holds())
  prove every reference, charge in statement {
    if charge is :held(_) and @saved.book.has_nothing_for(reference) {
      comparison.processor.get(reference) == charge and not comparison.till.has(reference)
    }
  }

  prove every reference, charge in statement {
    if charge is :held(_) and @saved.book.has_nothing_for(reference) { was_reversed(reference) }
  }

  @saved.record(:closed)
  show("day {day} closed")
  comparison.agrees()
}

// Sends one reversal for each hold, and fails unless all are acknowledged. Nothing is saved, since
// the next close finds any that are left in the processor's statement.
fn Till.reverse_holds(edit self, holds: Map<Reference, SignedAmount>) {
  proved require every reference, _ in holds { @saved.book.has_nothing_for(reference) }
  claim identical(@saved.book, old @saved.book) and SavedBook.record never called
  claim if succeeds {
    every reference, _ in holds { was_reversed(reference) }
  }

  claim if succeeds or fails Refusal {
    Link.ask.calls.size == holds.size
      and every reference, _ in holds { was_sent(reference, :reverse) }
  }

  var is_in_doubt = false
  for reference, amount in holds {
    if @ask(:advise(reference, :reverse)) == :acknowledged {
      show("{reference} hold of {amount}: reversed")
    } else {
      show("{reference} hold of {amount}: in doubt, will reverse it again")
      is_in_doubt = true
    }
  }

  if is_in_doubt { fail Refusal.hold_in_doubt }
}
