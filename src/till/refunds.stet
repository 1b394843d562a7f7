// Carries out a refund, whose parts the book has worked out.
part of till

// Gives a refund in full, or else cancels it.
pub fn Till.refund(edit self, terms: Terms) {
  // It's approved in full and has its receipt, or it's canceled. Either way, what it owes is sent.
  claim if succeeds {
    @saved.book.sales.size == old @saved.book.sales.size + 1
      and has_settled(@saved.book, old @saved.book.sales.size)
      and @saved.book.sales.last() is some(given)
      and given.stage == fate(given)
  }

  // A refusal saves and sends nothing.
  claim if (old @saved.book).after(:began_refund(terms)) is none {
    fails and wal.BlockingLog.append never called and Link.ask never called
  }

  // It never charges a card, or pauses a bill.
  claim before Link.ask(_, request) { request is :refund(_, _) | :advise(_, _) }
  claim @is_paused == old @is_paused

  at = @saved.book.sales.size
  @saved.record(:began_refund(terms))
  @show_sale(at, "{@saved.book.sales[at].total} of sale {terms.of}")
  while @saved.book.sales[at].next_draw() is some(draw) {
    invariant @saved.book.sales.size == at + 1 and @saved.book.sales[at].kind() is :refund
    invariant uses_new_references(old @saved.book, @saved.book) and has_lost_no_save()

    _ = @request_approval(at, draw.card, draw.amount)
  }

  if not @saved.book.sales[at].stage.is_paid { @cancel(at) }
  @settle(at)
}
