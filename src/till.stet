// Carries out sales. Each stage is saved before anything is sent or printed because of it.
// This file has the rules and the steps that all the jobs share, and each job has a file in till/.
part till/advices, till/bills, till/close, till/refunds, till/restarts

import error
import io
import server/wal
import ./book { names_each_once }
import ./card { Card }
import ./closing
import ./ids { Reference }
import ./link { Link }
import ./money { Amount, SignedAmount }
import ./protocol { Advice, Answer, Draw, Request }
import ./receipt
import ./refund { Terms }
import ./refusal { Refusal }
import ./report
import ./rules {
  has_lost_no_save, has_sent_newly_owed, has_settled, is_new, is_receipt_for, is_repeat,
  is_saved_first, matches_answer, owes_no_more, uses_new_references, was_reversed, was_sent,
}
import ./sale { Sale, SaleStage, Step }
import ./saved_book { SavedBook }

pub type Till {
  pub readonly saved: SavedBook,
  pub readonly is_paused: Bool = false,  // This isn't saved, since a restart cancels the open bill.
  link: Link,
  retries: Size = 0,
}
  claim every method except [resume, abandon_sale] {
    if old @is_paused { @is_paused }
  }

  // Only a start, a retry and a close send what was already owed. The other exceptions are private
  // helpers, so what they send counts against their callers.
  claim every method except [
    recover,
    retry,
    close_day,
    settle,
    complete_bill,
    send_each,
    advise,
    ask,
  ] {
    before Link.ask(_, request) { not is_repeat(request, old @saved.book) }
  }

  // These carry the rules in main.stet through each method, and through the loops that call it.
  claim every method except [ask] { uses_new_references(old @saved.book, @saved.book) }
  claim every method except [ask, pause, resume, reverse_holds] {
    has_lost_no_save() or fails error.Error
  }
  claim every method {
    before io.write_stdout { has_lost_no_save() }
  }
  claim every method except [ask] {
    before Link.ask(_, request) {
      has_lost_no_save() and is_saved_first(request) and is_new(request, old @saved.book)
    }
  }

pub fn Till.new(take saved: SavedBook, take link: Link) -> Till { Till { saved, link } }

spec fn fate(sale: Sale) -> SaleStage {
  if sale.due == 0 { :printed } else { :canceled }
}

// Adds a part to a sale, asks the processor to approve it and saves the answer.
fn Till.request_approval(edit self, at: Size, card: Card, amount: Amount) -> Reference {
  proved require at < @saved.book.sales.size
  proved require not @is_paused or @saved.book.sales[at].kind() is :refund
  claim at < @saved.book.sales.size
    and @saved.book.sales[at].refund == (old @saved.book).sales[at].refund
  claim @saved.book.matches_except(old @saved.book, at)

  claim before Link.ask(_, request) {
    (request is :refund(_, _)) == ((old @saved.book).sales[at].kind() is :refund)
  }

  // It only saves the request, and what the processor said to it.
  claim before SavedBook.record(saved, event) {
    event is :stepped(stepped, step)
      and step is :requested(_, _) | :approved(_) | :declined(_) | :unanswered(_)
      and matches_answer(saved.book.day, stepped, step)
      and has_lost_no_save()
  }

  // The request isn't left waiting: it's answered, or else it's to be reversed.
  claim if succeeds {
    @saved.book.sales[at].parts.last()?.stage is some(:approved | :declined | :reversing)
  }

  // The new part is the only one that changes.
  claim if succeeds {
    was = (old @saved.book).sales[at].parts
    result == @saved.book.reference(at, was.size)
      and @saved.book.sales[at].parts.size == was.size + 1
      and every position, earlier in was {
        @saved.book.sales[at].parts[position].stage == earlier.stage
      }
  }

  claim if succeeds { @saved.book.sales[at].stage is :open | :paid }

  part = @saved.book.sales[at].parts.size
  reference = @saved.book.reference(at, part)

  @saved.record(:stepped(at, :requested(card, amount)))
  match @ask(@saved.book.request_for(reference)) {
    :approved => @note(reference, :approved(part), "approved")
    :declined => @note(reference, :declined(part), "declined")
    else => @note(reference, :unanswered(part), "no answer")
  }

  reference
}

// Saves that a sale is canceled, unless it already is. The caller sends the reversals.
fn Till.cancel(edit self, at: Size) {
  proved require at < @saved.book.sales.size and @saved.book.sales[at].due > 0
  claim @saved.book.matches_except(old @saved.book, at)
  claim Link.ask never called
  claim if succeeds { @saved.book.sales[at].stage is :canceled }

  if @saved.book.sales[at].stage is :open {
    @saved.record(:stepped(at, :abandoned))
    @show_sale(at, "canceled")
  }
}

fn Till.ask(edit self, request: Request) -> Answer? {
  // The processor is only told to take or give back what the book says that it should, or to give
  // back what the book has nothing for.
  proved require if request is :advise(reference, advice) {
    @saved.book.owes(reference, advice)
      or (advice is :reverse and @saved.book.has_nothing_for(reference))
  }

  // No card is asked to pay a bill that's paused.
  proved require if request is :authorize(_, _, _) { not @is_paused }

  @link.ask(request)
}

// A receipt comes out even if the processor is silent, since a sale is final once it's saved as
// paid.
fn Till.print_receipt(edit self, at: Size) {
  claim @saved.book.matches_except(old @saved.book, at)
  claim @saved.book.sales[at].parts == (old @saved.book).sales[at].parts
  claim @saved.book.sales[at].total == (old @saved.book).sales[at].total
  claim if succeeds { @saved.book.sales[at].stage is :printed }
  claim if (old @saved.book).sales[at].stage is :paid | :printing {
    succeeds or fails error.Error or fails io.Error
  }

  // One receipt comes out, and only for a bill that's paid.
  claim io.write_stdout.calls.size <= 1
  claim before io.write_stdout(text) {
    is_receipt_for(text, old @saved.book, at) and (old @saved.book).sales[at].due == 0
  }

  // It's a copy unless `printing` has just been saved, which the book allows once for each sale.
  claim before io.write_stdout(_) {
    last receipt.render(_, _, is_marked) returned _
      and is_marked
        == not any SavedBook.record(_, event) returned _ { event == :stepped(at, :printing) }
  }

  is_copy = @saved.book.sales[at].stage is :printing
  if not is_copy { @saved.record(:stepped(at, :printing)) }
  io.write_stdout(receipt.render(@saved.book.sale_id(at), @saved.book.sales[at], is_copy))
  @saved.record(:stepped(at, :printed))
}

// Saves what became of a part, and then tells the cashier.
fn Till.note(edit self, reference: Reference, step: Step, news: Str) {
  @saved.record(:stepped(reference.sale, step))
  @show_part(reference, news)
}

fn Till.show_sale(self, at: Size, news: Str) { show("{@saved.book.title(at)}: {news}") }

fn Till.show_part(self, reference: Reference, news: Str) {
  show("{@saved.book.describe(reference)}: {news}")
}

fn show(line: Str) { io.write_stdout("{line}\n") }
