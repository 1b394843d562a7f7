fn Book.sell(edit self, total: Amount, steps: [Step]) {
  @apply(:began(total))
  for step in steps { @apply(:stepped(@sales.size - 1, step)) }
}

test "an earlier sale's reversal holds up the close, but not the next sale" {
  var book = Book()
  book.sell(5, [:requested("ann", 5), :abandoned])
  book.sell(7, [:requested("bob", 7), :approved(0), :confirmed(0), :printing, :printed])
  expect book.advices_owed(0) == [(Reference { day: 1, sale: 0, part: 0 }, :reverse)]
  expect book.advices_owed(1).is_empty()
  expect book.apply(:closed) fails Unfinished { name: "1-1", is_open: false }

  book.apply(:stepped(0, :reversed(0)))
  book.apply(:closed)
  expect book.day == 2 and book.sales.is_empty()
}

test "one bill is open at a time" {
  var book = Book()
  expect book.open_sale() is none
  book.sell(5, [])
  expect book.open_sale() == 0
  expect book.apply(:began(7)) fails Unfinished { name: "1-1", is_open: true }
}

test "no journal makes the replay panic" (events: List<Event>) {
  var book = Book()
  for event in events {
    book.apply(event) catch _ {}
  }

  expect book.sales.size <= events.count(event => event is :began(_))
}
