// The open bill: its cards, its total, its pauses, and how it ends.
part of till

pub fn Till.begin_sale(edit self, total: Amount) {
  @saved.record(:began(total))
  @show_due(@open_sale())
}

// Asks a card for an amount, or for all that's due.
pub fn Till.take_card(edit self, card: Card, share: Amount?) {
  // What the card newly makes owed is sent, and if it pays the bill, the receipt is out.
  claim if succeeds {
    (old @saved.book).open_sale() is some(open)
      and @saved.book.sales.get(open)?.stage is some(:open | :printed)
      and has_sent_newly_owed(old @saved.book, @saved.book)
  }

  // No other card is asked, and no other amount.
  claim before Link.ask(_, request) {
    if request is :authorize(_, asked, sum) | :refund(_, Draw { card: asked, amount: sum, .. }) {
      asked == card and sum == (share else (old @saved.book).sales.last()?.due)
    }
  }

  claim if old @is_paused {
    fails and SavedBook.record never called and Link.ask never called
  }

  at = @unpaused_sale()
  amount: Amount = share else @saved.book.sales[at].due
  reference = @request_approval(at, card, amount)
  if @saved.book.sales[at].parts[reference.part].stage is :reversing {
    @send_each(at, [(reference, :reverse)])
  }

  if @saved.book.sales[at].stage.is_paid { @complete_bill(at) } else { @show_due(at) }
}

// Sets the open bill's total. If its cards have paid just that much, this finishes the sale.
pub fn Till.correct_total(edit self, total: Amount) {
  // It changes no bill but the open one, and asks no card for approval.
  claim if (old @saved.book).open_sale() is some(open) and not old @is_paused {
    @saved.book.matches_except(old @saved.book, open)
  } else {
    fails and identical(@saved.book, old @saved.book) and SavedBook.record never called
  }

  claim before Link.ask(_, request) { request is :advise(_, _) }

  // A refusal saves and sends nothing.
  claim if fails and not (fails error.Error or fails io.Error) {
    wal.BlockingLog.append never called and Link.ask never called
  }

  // The bill has the new total. If that pays it, its receipt is out and its confirmations are sent.
  claim if succeeds {
    @saved.book.sales.last()?.total == total
      and has_sent_newly_owed(old @saved.book, @saved.book)
      and if @saved.book.open_sale() is none { @saved.book.sales.last()?.stage == :printed }
  }

  at = @unpaused_sale()
  previous = @saved.book.sales[at].total
  @saved.record(:stepped(at, :corrected(total)))
  @show_sale(at, "total corrected from {previous} to {total}")
  if @saved.book.sales[at].stage.is_paid { @complete_bill(at) } else { @show_due(at) }
}

// Keeps any open bill from taking cards or corrections, until it's resumed.
pub fn Till.pause(edit self) uses nothing {
  if @saved.book.open_sale() is not none { @is_paused = true }
}

pub fn Till.resume(edit self) {
  @show_due(@open_sale())
  @is_paused = false
}

pub fn Till.abandon_sale(edit self) {
  claim if succeeds {
    (old @saved.book).open_sale() is not none
      and @saved.book.sales.last()?.stage == :canceled
      and has_sent_newly_owed(old @saved.book, @saved.book)
  }

  at = @open_sale()
  @cancel_and_reverse(at)
  @is_paused = false
}

fn Till.open_sale(self) -> Size { @saved.book.open_sale() else fail Refusal.no_open_sale }

fn Till.unpaused_sale(self) -> Size {
  at = @open_sale()
  if @is_paused { fail Refusal.paused(@saved.book.sale_id(at)) }
  at
}

// Confirms the cards of a bill that has just been paid, and prints its receipt.
fn Till.complete_bill(edit self, at: Size) {
  require @saved.book.sales[at].stage is :paid
  claim @saved.book.matches_except(old @saved.book, at)
  claim before Link.ask(_, request) {
    request is :advise(reference, :confirm) and reference.sale == at
  }

  claim succeeds or fails error.Error or fails io.Error
  claim @saved.book.sales[at].total == (old @saved.book).sales[at].total
  claim if succeeds { @saved.book.sales[at].stage is :printed }
  claim if succeeds { owes_no_more(old @saved.book, @saved.book) }
  claim if succeeds {
    every reference: Reference {
      if reference.sale == at and @saved.book.owes(reference, :confirm) {
        was_sent(reference, :confirm)
      }
    }
  }

  @send_each(at, @saved.book.advices_for_holds(at, :confirm))
  @print_receipt(at)
}

// Cancels the open bill, and reverses the cards that it was counting on.
fn Till.cancel_and_reverse(edit self, at: Size) {
  proved require at < @saved.book.sales.size and @saved.book.sales[at].stage is :open
  claim @saved.book.matches_except(old @saved.book, at)
  claim before Link.ask(_, request) {
    request is :advise(reference, :reverse) and reference.sale == at
  }

  claim if succeeds {
    @saved.book.sales[at].stage is :canceled and has_sent_newly_owed(old @saved.book, @saved.book)
  }

  reversals = @saved.book.advices_for_holds(at, :reverse)
  prove every reference: Reference {
    every advice: Advice {
      if reversals.has((reference, advice)) {
        advice is :reverse and reference.sale == at and not @saved.book.owes(reference, advice)
      }
    }
  }

  prove every item in reversals {
    reversals.has((item.0, item.1))
      and item.1 is :reverse
      and item.0.sale == at
      and not @saved.book.owes(item.0, item.1)
  }

  @cancel(at)
  @send_each(at, reversals)
}

fn Till.show_due(self, at: Size) { @show_sale(at, "{@saved.book.sales[at].due} due") }
