// Carries out sales. Each stage is saved before anything is sent or printed because of it.
import error
import io
import server/wal
import ./book { names_each_once }
import ./card { Card }
import ./closing
import ./ids { Reference }
import ./link { Link }
import ./money { Amount, SignedAmount }
import ./protocol { Advice, Answer, Draw, Request }
import ./receipt
import ./refund { Terms }
import ./refusal { Refusal }
import ./rules {
  has_lost_no_save, has_sent_newly_owed, has_settled, is_new, is_receipt_for, is_repeat,
  is_saved_first, owes_no_more, uses_new_references, was_reversed, was_sent,
}
import ./sale { Sale, SaleStage, Step }
import ./saved_book { SavedBook }

pub type Till {
  pub readonly saved: SavedBook,
  pub readonly is_paused: Bool = false,  // This isn't saved, since a restart cancels the open bill.
  link: Link,
  retries: Size = 0,
}
  claim every method except [resume, abandon_sale] {
    if old @is_paused { @is_paused }
  }

  // Only a start, a retry and a close, with their helpers, send what was already owed.
  claim every method except [
    recover,
    retry,
    close_day,
    settle,
    complete_bill,
    send_each,
    advise,
    ask,
  ] {
    before Link.ask(_, request) { not is_repeat(request, old @saved.book) }
  }

  // These carry the rules in main.stet through each method, and through the loops that call it.
  claim every method except [ask] { uses_new_references(old @saved.book, @saved.book) }
  claim every method except [ask, pause, resume, reverse_holds] {
    has_lost_no_save() or fails error.Error
  }
  claim every method except [ask] {
    before Link.ask(_, request) {
      has_lost_no_save() and is_saved_first(request) and is_new(request, old @saved.book)
    }
  }

pub fn Till.new(take saved: SavedBook, take link: Link) -> Till { Till { saved, link } }

spec fn fate(sale: Sale) -> SaleStage {
  if sale.due == 0 { :printed } else { :canceled }
}

// Announces and carries out the decision about each sale that the last run left unfinished.
pub fn Till.recover(edit self) {
  // Every paid bill ends up with its receipt, and every other is canceled.
  claim if succeeds {
    every at, was in old @saved.book.sales {
      has_settled(@saved.book, at) and @saved.book.sales[at].stage == fate(was)
    }
  }

  for at in 0..@saved.book.sales.size {
    invariant @saved.book.sales.size == old @saved.book.sales.size
    invariant every other, was in old @saved.book.sales {
      if other < at {
        @saved.book.sales[other].stage == fate(was)
      } else {
        @saved.book.sales[other] == was
      }
    }

    invariant every done in 0..at { has_settled(@saved.book, done) }
    invariant uses_new_references(old @saved.book, @saved.book) and has_lost_no_save()

    recovery = @saved.book.sales[at].recovery() else continue
    @show_sale(at, "left unfinished, decided to {recovery.name}")
    if recovery is :cancel { @cancel(at) }
    @settle(at)
  }
}

pub fn Till.begin_sale(edit self, total: Amount) {
  @saved.record(:began(total))
  @show_due(@open_sale())
}

// Sets the open bill's total. If its cards have paid just that much, this finishes the sale.
pub fn Till.correct_total(edit self, total: Amount) {
  // It changes no bill but the open one, and asks no card for approval.
  claim if (old @saved.book).open_sale() is some(open) and not old @is_paused {
    @saved.book.matches_except(old @saved.book, open)
  } else {
    fails and identical(@saved.book, old @saved.book) and SavedBook.record never called
  }

  claim before Link.ask(_, request) { request is :advise(_, _) }

  // A refusal saves and sends nothing.
  claim if fails and not (fails error.Error or fails io.Error) {
    wal.BlockingLog.append never called and Link.ask never called
  }

  // The bill has the new total. If that pays it, its receipt is out and its confirmations are sent.
  claim if succeeds {
    @saved.book.sales.last()?.total == total
      and if @saved.book.open_sale() is none {
        has_sent_newly_owed(old @saved.book, @saved.book)
          and @saved.book.sales.last()?.stage == :printed
      }
  }

  at = @unpaused_sale()
  previous = @saved.book.sales[at].total
  @saved.record(:stepped(at, :corrected(total)))
  @show_sale(at, "total corrected from {previous} to {total}")
  if @saved.book.sales[at].stage.is_paid { @complete_bill(at) } else { @show_due(at) }
}

// Keeps any open bill from taking cards or corrections, until it's resumed.
pub fn Till.pause(edit self) uses nothing {
  if @saved.book.open_sale() is not none { @is_paused = true }
}

pub fn Till.resume(edit self) {
  @show_due(@open_sale())
  @is_paused = false
}

// Asks a card for an amount, or for all that's due.
pub fn Till.take_card(edit self, card: Card, share: Amount?) {
  // What the card newly makes owed is sent, and if it pays the bill, the receipt is out.
  claim if succeeds {
    (old @saved.book).open_sale() is some(open)
      and @saved.book.sales.get(open)?.stage is some(:open | :printed)
      and has_sent_newly_owed(old @saved.book, @saved.book)
  }

  // No other card is asked, and no other amount.
  claim before Link.ask(_, request) {
    if request is :authorize(_, asked, sum) | :refund(_, Draw { card: asked, amount: sum, .. }) {
      asked == card and sum == (share else (old @saved.book).sales.last()?.due)
    }
  }

  claim if old @is_paused {
    fails and SavedBook.record never called and Link.ask never called
  }

  at = @unpaused_sale()
  amount: Amount = share else @saved.book.sales[at].due
  reference = @request_approval(at, card, amount)
  if @saved.book.sales[at].parts[reference.part].stage is :reversing {
    @send_each(at, [(reference, :reverse)])
  }

  if @saved.book.sales[at].stage.is_paid { @complete_bill(at) } else { @show_due(at) }
}

pub fn Till.abandon_sale(edit self) {
  claim if succeeds {
    (old @saved.book).open_sale() is not none
      and @saved.book.sales.last()?.stage == :canceled
      and has_sent_newly_owed(old @saved.book, @saved.book)
  }

  at = @open_sale()
  @abandon_bill(at)
  @is_paused = false
}

// Gives a refund in full, or else cancels it.
pub fn Till.refund(edit self, terms: Terms) {
  // It's approved in full and has its receipt, or it's canceled. Either way, what it owes is sent.
  claim if succeeds {
    @saved.book.sales.size == old @saved.book.sales.size + 1
      and has_settled(@saved.book, old @saved.book.sales.size)
      and @saved.book.sales.last() is some(given)
      and given.stage == fate(given)
  }

  // A refusal saves and sends nothing.
  claim if (old @saved.book).after(:began_refund(terms)) is none {
    fails and wal.BlockingLog.append never called and Link.ask never called
  }

  // It never charges a card, or pauses a bill.
  claim before Link.ask(_, request) { request is :refund(_, _) | :advise(_, _) }
  claim @is_paused == old @is_paused

  at = @saved.book.sales.size
  @saved.record(:began_refund(terms))
  @show_sale(at, "{@saved.book.sales[at].total} of sale {terms.of}")
  while @saved.book.sales[at].next_draw() is some(draw) {
    invariant @saved.book.sales.size == at + 1 and @saved.book.sales[at].kind() is :refund
    invariant uses_new_references(old @saved.book, @saved.book) and has_lost_no_save()

    _ = @request_approval(at, draw.card, draw.amount)
  }

  if not @saved.book.sales[at].stage.is_paid { @cancel(at) }
  @settle(at)
}

// Returns whether the processor agrees on every payment. The day closes either way, once any holds
// that the till had forgotten, of whatever day, are reversed.
pub fn Till.close_day(edit self) -> Bool {
  claim if succeeds {
    @saved.book.day == old @saved.book.day + 1 and @saved.book.sales.is_empty()
  }

  claim if succeeds {
    last closing.report(_, ours, theirs) returned _ and result == (ours == theirs)
  }

  for at in 0..@saved.book.sales.size {
    invariant uses_new_references(old @saved.book, @saved.book) and has_lost_no_save()
    invariant @saved.book.day == old @saved.book.day

    @settle(at)
  }

  @saved.book.check_finished()

  day = @saved.book.day
  some(:statement(heard)) = @ask(:reconcile(day)) else fail Refusal.no_statement
  ours = closing.expected_statement(@saved.book)
  theirs = closing.select(@saved.book, heard)

  // The report comes first, so that a power cut can't close the day with its differences unseen.
  io.write_stdout(closing.report(day, ours, theirs))
  @reverse_holds(closing.forgotten_holds(ours, theirs))
  @saved.record(:closed)
  show("day {day} closed")
  ours == theirs
}

// Sends unacknowledged advices again. It stops at the first silence, so that the cashier waits for
// one timeout at most, and starts further on each time, so that a stuck one can't block the rest.
pub fn Till.retry(edit self) {
  // Each round sends at least the advice whose turn it is.
  claim if succeeds {
    waiting = (old @saved.book).all_advices_owed()
    @retries == old @retries + 1 and every at, (reference, advice) in waiting {
      if at == old @retries % waiting.size { was_sent(reference, advice) }
    }
  }

  owed = @saved.book.all_advices_owed()
  prove every item in owed {
    owed.has((item.0, item.1)) and @saved.book.owes(item.0, item.1)
  }

  for turn in 0..owed.size {
    invariant if turn > 0 {
      was_sent(owed[@retries % owed.size].0, owed[@retries % owed.size].1)
    }

    invariant every later in turn..owed.size {
      (reference, advice) = owed[(@retries + later) % owed.size]
      @saved.book.owes(reference, advice)
    }

    invariant uses_new_references(old @saved.book, @saved.book) and has_lost_no_save()

    (reference, advice) = owed[(@retries + turn) % owed.size]
    if not @advise(reference, advice) { break }
  }

  @retries += 1
}

// Abandons any open bill. Returns whether every sale is finished.
pub fn Till.shut_down(edit self) -> Bool {
  claim if succeeds {
    every at, was in old @saved.book.sales {
      if was.stage is :open {
        @saved.book.sales[at].stage is :canceled
          and has_sent_newly_owed(old @saved.book, @saved.book)
      }
    }
  }

  claim if succeeds {
    result == @saved.book.sales.all(sale => sale.recovery() is none)
  }

  if @saved.book.open_sale() is some(at) { @abandon_bill(at) }
  for at, sale in @saved.book.sales {
    if sale.is_in_doubt() { @show_sale(at, "in doubt until the next start") }
  }

  @saved.book.first_unfinished() is none
}

fn Till.open_sale(self) -> Size { @saved.book.open_sale() else fail Refusal.no_open_sale }

fn Till.unpaused_sale(self) -> Size {
  at = @open_sale()
  if @is_paused { fail Refusal.paused(@saved.book.sale_id(at)) }
  at
}

// Adds a part to a sale, asks the processor to approve it and saves the answer.
fn Till.request_approval(edit self, at: Size, card: Card, amount: Amount) -> Reference {
  proved require at < @saved.book.sales.size
  proved require not @is_paused or @saved.book.sales[at].kind() is :refund
  claim at < @saved.book.sales.size
    and @saved.book.sales[at].refund == (old @saved.book).sales[at].refund
  claim @saved.book.matches_except(old @saved.book, at)

  claim before Link.ask(_, request) {
    (request is :refund(_, _)) == ((old @saved.book).sales[at].kind() is :refund)
  }

  // The request isn't left waiting: it's answered, or else it's to be reversed.
  claim if succeeds {
    @saved.book.sales[at].parts.last()?.stage is some(:approved | :declined | :reversing)
  }

  part = @saved.book.sales[at].parts.size
  reference = @saved.book.reference(at, part)

  @saved.record(:stepped(at, :requested(card, amount)))
  match @ask(@saved.book.request_for(reference)) {
    :approved => @note(reference, :approved(part), "approved")
    :declined => @note(reference, :declined(part), "declined")
    else => @note(reference, :unanswered(part), "no answer")
  }

  reference
}

// Confirms the cards of a bill that has just been paid, and prints its receipt.
fn Till.complete_bill(edit self, at: Size) {
  proved require at < @saved.book.sales.size and @saved.book.sales[at].stage is :paid
  claim @saved.book.matches_except(old @saved.book, at)
  claim before Link.ask(_, request) {
    request is :advise(reference, :confirm) and reference.sale == at
  }

  claim succeeds or fails error.Error or fails io.Error
  claim @saved.book.sales[at].total == (old @saved.book).sales[at].total
  claim if succeeds { @saved.book.sales[at].stage is :printed }
  claim if succeeds { owes_no_more(old @saved.book, @saved.book) }
  claim if succeeds {
    every reference: Reference {
      if reference.sale == at and @saved.book.owes(reference, :confirm) {
        was_sent(reference, :confirm)
      }
    }
  }

  @send_each(at, @saved.book.advices_for_holds(at, :confirm))
  @print_receipt(at)
}

// Cancels the open bill, and reverses the cards that it was counting on.
fn Till.abandon_bill(edit self, at: Size) {
  proved require at < @saved.book.sales.size and @saved.book.sales[at].stage is :open
  claim @saved.book.matches_except(old @saved.book, at)
  claim before Link.ask(_, request) {
    request is :advise(reference, :reverse) and reference.sale == at
  }

  claim if succeeds {
    @saved.book.sales[at].stage is :canceled and has_sent_newly_owed(old @saved.book, @saved.book)
  }

  reversals = @saved.book.advices_for_holds(at, :reverse)
  @cancel(at)
  @send_each(at, reversals)
}

// Saves that a sale is canceled, unless it already is. The caller sends the reversals.
fn Till.cancel(edit self, at: Size) {
  proved require at < @saved.book.sales.size and @saved.book.sales[at].due > 0
  claim @saved.book.matches_except(old @saved.book, at)
  claim Link.ask never called
  claim if succeeds { @saved.book.sales[at].stage is :canceled }

  if @saved.book.sales[at].stage is :open {
    @saved.record(:stepped(at, :abandoned))
    @show_sale(at, "canceled")
  }
}

// Sends all that the processor is owed for a sale, however often it has been sent before, and
// prints any receipt that the customer is owed.
fn Till.settle(edit self, at: Size) {
  claim @saved.book.matches_except(old @saved.book, at)
  claim before Link.ask(_, request) { request is :advise(reference, _) and reference.sale == at }
  claim succeeds or fails error.Error or fails io.Error
  claim @saved.book.sales.get(at)?.total == (old @saved.book).sales.get(at)?.total
  claim if succeeds { has_settled(@saved.book, at) }
  claim if succeeds {
    was = (old @saved.book).sales[at].stage
    @saved.book.sales[at].stage == if was.is_paid { :printed } else { was }
  }

  @send_each(at, @saved.book.advices_owed(at))
  if @saved.book.sales[at].stage is :paid | :printing { @print_receipt(at) }
}

// Sends these advices of one sale, once each. Any that isn't acknowledged is left to the retries.
fn Till.send_each(edit self, at: Size, advices: [(Reference, Advice)]) {
  proved require at < @saved.book.sales.size and names_each_once(advices)
  proved require every reference: Reference {
    every advice: Advice {
      if advices.has((reference, advice)) {
        reference.sale == at and @saved.book.owes(reference, advice)
      }
    }
  }

  claim @saved.book.matches_except(old @saved.book, at)
  claim before Link.ask(_, request) {
    request is :advise(reference, advice) and advices.has((reference, advice))
  }

  claim succeeds or fails error.Error or fails io.Error
  claim @saved.book.sales[at].stage == (old @saved.book).sales[at].stage
  claim @saved.book.sales[at].total == (old @saved.book).sales[at].total
  claim if succeeds { owes_no_more(old @saved.book, @saved.book) }
  claim if succeeds {
    every item in advices { was_sent(item.0, item.1) }
  }

  prove every item in advices {
    advices.has((item.0, item.1)) and item.0.sale == at and @saved.book.owes(item.0, item.1)
  }

  for turn, (reference, advice) in advices {
    invariant every later in turn..advices.size {
      @saved.book.owes(advices[later].0, advices[later].1)
    }

    invariant @saved.book.matches_except(old @saved.book, at)
    invariant @saved.book.sales[at].stage == (old @saved.book).sales[at].stage
    invariant @saved.book.sales[at].total == (old @saved.book).sales[at].total
    invariant every done in 0..turn { was_sent(advices[done].0, advices[done].1) }
    invariant owes_no_more(old @saved.book, @saved.book)
    invariant uses_new_references(old @saved.book, @saved.book) and has_lost_no_save()

    if not @advise(reference, advice) {
      @show_part(reference, "in doubt, will {advice.name} it again")
    }
  }
}

// Returns whether the processor acknowledged it.
fn Till.advise(edit self, reference: Reference, advice: Advice) -> Bool {
  require @saved.book.sales[reference.sale].advice_owed(reference.part) == advice
  proved require @saved.book.owes(reference, advice)
  claim was_sent(reference, advice)
  claim succeeds or fails error.Error or fails io.Error
  claim @saved.book.matches_except(old @saved.book, reference.sale)
  claim @saved.book.sales[reference.sale].stage == (old @saved.book).sales[reference.sale].stage
  claim @saved.book.sales[reference.sale].total == (old @saved.book).sales[reference.sale].total
  claim if succeeds {
    every other: Reference {
      every kind: Advice {
        @saved.book.owes(other, kind)
          == ((old @saved.book).owes(other, kind) and not (result and other == reference))
      }
    }
  }

  if @ask(:advise(reference, advice)) != :acknowledged { return false }
  match advice {
    :confirm => @note(reference, :confirmed(reference.part), "confirmed")
    :reverse => @note(reference, :reversed(reference.part), "reversed")
  }

  true
}

// Sends one reversal for each hold, and fails unless all are acknowledged. Nothing is saved, since
// the next close finds any that are left in the processor's statement.
fn Till.reverse_holds(edit self, holds: Map<Reference, SignedAmount>) {
  proved require every reference, _ in holds { @saved.book.has_nothing_for(reference) }
  claim identical(@saved.book, old @saved.book) and SavedBook.record never called
  claim if succeeds {
    every reference, _ in holds { was_reversed(reference) }
  }

  claim if succeeds or fails Refusal {
    Link.ask.calls.size == holds.size
      and every reference, _ in holds { was_sent(reference, :reverse) }
  }

  var is_in_doubt = false
  for reference, amount in holds {
    if @ask(:advise(reference, :reverse)) == :acknowledged {
      show("{reference} hold of {amount}: reversed")
    } else {
      show("{reference} hold of {amount}: in doubt, will reverse it again")
      is_in_doubt = true
    }
  }

  if is_in_doubt { fail Refusal.hold_in_doubt }
}

fn Till.ask(edit self, request: Request) -> Answer? {
  // The processor is only told to take or give back what the book says that it should, or to give
  // back what the book has nothing for.
  proved require if request is :advise(reference, advice) {
    @saved.book.owes(reference, advice)
      or (advice is :reverse and @saved.book.has_nothing_for(reference))
  }

  // No card is asked to pay a bill that's paused.
  proved require if request is :authorize(_, _, _) { not @is_paused }

  @link.ask(request)
}

// A receipt comes out even if the processor is silent, since a sale is final once it's saved as
// paid.
fn Till.print_receipt(edit self, at: Size) {
  claim @saved.book.matches_except(old @saved.book, at)
  claim @saved.book.sales[at].parts == (old @saved.book).sales[at].parts
  claim @saved.book.sales[at].total == (old @saved.book).sales[at].total
  claim if succeeds { @saved.book.sales[at].stage is :printed }
  claim if (old @saved.book).sales[at].stage is :paid | :printing {
    succeeds or fails error.Error or fails io.Error
  }

  // One receipt comes out, and only for a bill that's paid.
  claim io.write_stdout.calls.size <= 1
  claim before io.write_stdout(text) {
    is_receipt_for(text, old @saved.book, at) and (old @saved.book).sales[at].due == 0
  }

  // It's a copy unless `printing` has just been saved, which the book allows once for each sale.
  claim before io.write_stdout(_) {
    last receipt.render(_, _, is_marked) returned _
      and is_marked
        == not any SavedBook.record(_, event) returned _ { event == :stepped(at, :printing) }
  }

  is_copy = @saved.book.sales[at].stage is :printing
  if not is_copy { @saved.record(:stepped(at, :printing)) }
  io.write_stdout(receipt.render(@saved.book.sale_id(at), @saved.book.sales[at], is_copy))
  @saved.record(:stepped(at, :printed))
}

// Saves what became of a part, and then tells the cashier.
fn Till.note(edit self, reference: Reference, step: Step, news: Str) {
  @saved.record(:stepped(reference.sale, step))
  @show_part(reference, news)
}

fn Till.show_sale(self, at: Size, news: Str) { show("{@saved.book.title(at)}: {news}") }

fn Till.show_due(self, at: Size) { @show_sale(at, "{@saved.book.sales[at].due} due") }

fn Till.show_part(self, reference: Reference, news: Str) {
  show("{@saved.book.describe(reference)}: {news}")
}

fn show(line: Str) { io.write_stdout("{line}\n") }
