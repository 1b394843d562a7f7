// Sends and retries the advices that the book owes, which are its confirmations and reversals.
part of till

// Sends unacknowledged advices again. It stops at the first silence, so that the cashier waits for
// one timeout at most, and starts further on each time, so that a stuck one can't block the rest.
pub fn Till.retry(edit self) {
  // Each round sends at least the advice whose turn it is.
  claim if succeeds {
    waiting = (old @saved.book).all_advices_owed()
    @retries == old @retries + 1 and every at, (reference, advice) in waiting {
      if at == old @retries % waiting.size { was_sent(reference, advice) }
    }
  }

  owed = @saved.book.all_advices_owed()
  for turn in 0..owed.size {
    invariant if turn > 0 {
      was_sent(owed[@retries % owed.size].0, owed[@retries % owed.size].1)
    }

    invariant every later in turn..owed.size {
      (reference, advice) = owed[(@retries + later) % owed.size]
      @saved.book.owes(reference, advice)
    }

    invariant uses_new_references(old @saved.book, @saved.book) and has_lost_no_save()

    (reference, advice) = owed[(@retries + turn) % owed.size]
    if not @advise(reference, advice) { break }
  }

  @retries += 1
}

// Sends all that the processor is owed for a sale, however often it has been sent before, and
// prints any receipt that the customer is owed.
fn Till.settle(edit self, at: Size) {
  claim @saved.book.matches_except(old @saved.book, at)
  claim before Link.ask(_, request) { request is :advise(reference, _) and reference.sale == at }
  claim succeeds or fails error.Error or fails io.Error
  claim @saved.book.sales.get(at)?.total == (old @saved.book).sales.get(at)?.total
  claim if succeeds { has_settled(@saved.book, at) }
  claim if succeeds {
    was = (old @saved.book).sales[at].stage
    @saved.book.sales[at].stage == if was.is_paid { :printed } else { was }
  }

  @send_each(at, @saved.book.advices_owed(at))
  if @saved.book.sales[at].stage is :paid | :printing { @print_receipt(at) }
}

// Sends these advices of one sale, once each. Any that isn't acknowledged is left to the retries.
fn Till.send_each(edit self, at: Size, advices: [(Reference, Advice)]) {
  proved require at < @saved.book.sales.size and names_each_once(advices)
  proved require every reference: Reference {
    every advice: Advice {
      if advices.has((reference, advice)) {
        reference.sale == at and @saved.book.owes(reference, advice)
      }
    }
  }

  claim @saved.book.matches_except(old @saved.book, at)
  claim before Link.ask(_, request) {
    request is :advise(reference, advice) and advices.has((reference, advice))
  }

  claim succeeds or fails error.Error or fails io.Error
  claim @saved.book.sales[at].stage == (old @saved.book).sales[at].stage
  claim @saved.book.sales[at].total == (old @saved.book).sales[at].total
  claim if succeeds { owes_no_more(old @saved.book, @saved.book) }
  claim if succeeds {
    every item in advices { was_sent(item.0, item.1) }
  }

  prove every item in advices {
    advices.has((item.0, item.1)) and item.0.sale == at and @saved.book.owes(item.0, item.1)
  }

  for turn, (reference, advice) in advices {
    invariant every later in turn..advices.size {
      @saved.book.owes(advices[later].0, advices[later].1)
    }

    invariant @saved.book.matches_except(old @saved.book, at)
    invariant @saved.book.sales[at].stage == (old @saved.book).sales[at].stage
    invariant @saved.book.sales[at].total == (old @saved.book).sales[at].total
    invariant every done in 0..turn { was_sent(advices[done].0, advices[done].1) }
    invariant owes_no_more(old @saved.book, @saved.book)
    invariant uses_new_references(old @saved.book, @saved.book) and has_lost_no_save()

    if not @advise(reference, advice) {
      @show_part(reference, "in doubt, will {advice.name} it again")
    }
  }
}

// Returns whether the processor acknowledged it.
fn Till.advise(edit self, reference: Reference, advice: Advice) -> Bool {
  require @saved.book.sales[reference.sale].advice_owed(reference.part) == advice
  proved require @saved.book.owes(reference, advice)
  claim was_sent(reference, advice)
  claim before Link.ask(_, request) { request == :advise(reference, advice) }
  claim succeeds or fails error.Error or fails io.Error
  claim @saved.book.matches_except(old @saved.book, reference.sale)
  claim @saved.book.sales[reference.sale].stage == (old @saved.book).sales[reference.sale].stage
  claim @saved.book.sales[reference.sale].total == (old @saved.book).sales[reference.sale].total
  claim if succeeds {
    every other: Reference {
      every kind: Advice {
        @saved.book.owes(other, kind)
          == ((old @saved.book).owes(other, kind) and not (result and other == reference))
      }
    }
  }

  if @ask(:advise(reference, advice)) != :acknowledged { return false }
  match advice {
    :confirm => @note(reference, :confirmed(reference.part), "confirmed")
    :reverse => @note(reference, :reversed(reference.part), "reversed")
  }

  true
}
