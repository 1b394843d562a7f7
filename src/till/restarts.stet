// The start of a run, which finishes what the last one left, and its end.
part of till

// Announces and carries out the decision about each sale that the last run left unfinished.
pub fn Till.recover(edit self) {
  // Every paid bill ends up with its receipt, and every other is canceled.
  claim if succeeds {
    every at, was in old @saved.book.sales {
      has_settled(@saved.book, at) and @saved.book.sales[at].stage == fate(was)
    }
  }

  for at in 0..@saved.book.sales.size {
    invariant @saved.book.sales.size == old @saved.book.sales.size
    invariant every other, was in old @saved.book.sales {
      if other < at {
        @saved.book.sales[other].stage == fate(was)
      } else {
        @saved.book.sales[other] == was
      }
    }

    invariant every done in 0..at { has_settled(@saved.book, done) }
    invariant uses_new_references(old @saved.book, @saved.book) and has_lost_no_save()

    recovery = @saved.book.sales[at].recovery() else continue
    @show_sale(at, "left unfinished, decided to {recovery.name}")
    if recovery is :cancel { @cancel(at) }
    @settle(at)
  }
}

// Abandons any open bill. Returns whether every sale is finished.
pub fn Till.shut_down(edit self) -> Bool {
  claim if succeeds {
    every at, was in old @saved.book.sales {
      if was.stage is :open {
        @saved.book.sales[at].stage is :canceled
          and has_sent_newly_owed(old @saved.book, @saved.book)
      }
    }
  }

  claim if succeeds {
    result == @saved.book.sales.all(sale => sale.recovery() is none)
  }

  if @saved.book.open_sale() is some(at) { @cancel_and_reverse(at) }
  for at, sale in @saved.book.sales {
    if sale.is_in_doubt() { @show_sale(at, "in doubt until the next start") }
  }

  @saved.book.first_unfinished() is none
}
