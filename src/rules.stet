// The questions that claims ask about what the till has saved, sent and printed so far.
import io
import server/wal
import ./book { Book }
import ./card { Card }
import ./closing
import ./ids { Reference, SaleId }
import ./link { Link }
import ./money { Amount }
import ./protocol { Advice, Draw, Request }
import ./receipt
import ./report
import ./sale { Part, Step }
import ./saved_book { SavedBook }

// Whether any payment or refund part that this asks for has just been saved, as just that.
pub spec fn is_saved_first(request: Request) -> Bool {
  match request {
    :authorize(reference, card, amount) => was_just_saved(reference, card, amount, none)
    :refund(reference, draw) => was_just_saved(reference, draw.card, draw.amount, draw)
    :advise(_, _) | :statement(_) | :reconcile(_) => true
  }
}

spec fn was_just_saved(reference: Reference, card: Card, amount: Amount, draw: Draw?) -> Bool {
  last SavedBook.record(saved, event) returned _
    and event == :stepped(reference.sale, :requested(card, amount))
    and saved.book.part(reference) == Part { card, amount, stage: :requested }
    and saved.book.sales[reference.sale].draws().get(reference.part) == draw
}

// Whether a reference comes after that of every request so far.
pub spec fn outranks_requests(reference: Reference) -> Bool {
  every Link.ask(_, earlier) returned _ {
    if earlier.asks_for() is some(asked) { asked.rank() < reference.rank() }
  }
}

// Whether any payment that this asks for is new, both to this earlier book and to the link.
pub spec fn is_new(request: Request, was: Book) -> Bool {
  if request.asks_for() is some(reference) {
    was.latest_rank() < reference.rank() and outranks_requests(reference)
  }
}

// Whether each request so far has a reference that was given out between these two books.
pub spec fn uses_new_references(was: Book, book: Book) -> Bool {
  was.latest_rank() <= book.latest_rank()
    and every Link.ask(_, request) returned _ {
      if request.asks_for() is some(reference) {
        was.latest_rank() < reference.rank() <= book.latest_rank()
      }
    }
}

// Whether the processor's latest answer bears out what this step of a sale says about a payment.
pub spec fn matches_answer(day: Size, sale: Size, step: Step) -> Bool {
  match step {
    :approved(part) =>
      was_just_asked(Reference { day, sale, part }) and last Link.ask returned some(:approved)
    :declined(part) =>
      was_just_asked(Reference { day, sale, part }) and last Link.ask returned some(:declined)
    :unanswered(part) => was_just_asked(Reference { day, sale, part })
      and not last Link.ask returned some(:approved | :declined)
    :confirmed(part) => was_just_acknowledged(Reference { day, sale, part }, :confirm)
    :reversed(part) => was_just_acknowledged(Reference { day, sale, part }, :reverse)
    :requested(_, _) | :corrected(_) | :abandoned | :printing | :printed => true
  }
}

spec fn was_just_asked(reference: Reference) -> Bool {
  last Link.ask(_, request) returned _ and request.asks_for() is some(asked) and asked == reference
}

spec fn was_just_acknowledged(reference: Reference, advice: Advice) -> Bool {
  last Link.ask(_, request) returned some(:acknowledged) and request == :advise(reference, advice)
}

// Whether the till has done all that it can for a sale: any receipt is out, and each confirmation
// or reversal that's still owed has been sent.
pub spec fn has_settled(book: Book, at: Size) -> Bool {
  at < book.sales.size
    and book.sales[at].stage is :open | :canceled | :printed
    and every reference: Reference {
      every advice: Advice {
        if reference.sale == at and book.owes(reference, advice) { was_sent(reference, advice) }
      }
    }
}

// Whether each confirmation or reversal that `book` owes, and that `was` didn't, has been sent.
pub spec fn has_sent_newly_owed(was: Book, book: Book) -> Bool {
  every reference: Reference {
    every advice: Advice {
      if book.owes(reference, advice) { was.owes(reference, advice) or was_sent(reference, advice) }
    }
  }
}

pub spec fn owes_no_more(was: Book, book: Book) -> Bool {
  every reference: Reference {
    every advice: Advice {
      if book.owes(reference, advice) { was.owes(reference, advice) }
    }
  }
}

// Whether this is a confirmation or a reversal that was already owed in this earlier book.
pub spec fn is_repeat(request: Request, was: Book) -> Bool {
  request is :advise(reference, advice) and was.owes(reference, advice)
}

pub spec fn was_sent(reference: Reference, advice: Advice) -> Bool {
  any Link.ask(_, request) returned _ {
    request is :advise(named, sent) and named == reference and sent == advice
  }
}

// Whether this text is the latest receipt, and was made from this sale's number, cards and total.
pub spec fn is_receipt_for(text: [u8], book: Book, at: Size) -> Bool {
  last receipt.render(id, bill, _) returned rendered
    and text == rendered.bytes
    and at < book.sales.size
    and id == SaleId { day: book.day, sale: at }
    and bill.parts == book.sales[at].parts
    and bill.total == book.sales[at].total
    and bill.refund == book.sales[at].refund
}

// Whether the latest output compares this book with what the processor has just said of its day.
pub spec fn has_reported(book: Book) -> Bool {
  last report.render(reported) returned rendered
    and reported.day == book.day
    and last io.write_stdout(text) returned _
    and text == rendered.bytes
    and last closing.compare(compared_book, compared_statement) returned comparison
    and identical(comparison, reported)
    and identical(compared_book, book)
    and last Link.ask(_, request) returned some(:statement(statement))
    and request == :reconcile(book.day)
    and identical(compared_statement, statement)
}

// Whether the latest report says "till has nothing, processor holds" of this payment.
pub spec fn is_listed_as_forgotten(reference: Reference) -> Bool {
  last report.render(reported) returned _
    and not reported.till.has(reference)
    and reported.processor.get(reference) is some(:held(_))
}

pub spec fn was_reversed(reference: Reference) -> Bool {
  any Link.ask(_, request) returned some(:acknowledged) { request == :advise(reference, :reverse) }
}

// Whether each hold that the processor last told of is reversed, unless this book has its payment.
pub spec fn leaves_no_stray_hold(book: Book) -> Bool {
  last closing.compare(_, statement) returned _ and every reference, charge in statement {
    if charge is :held(_) and book.has_nothing_for(reference) { was_reversed(reference) }
  }
}

pub spec fn has_lost_no_save() -> Bool { wal.BlockingLog.append never failed }
