const first_sale = SaleId { day: 1, sale: 0 }
const all_of_first = Event.began_refund(Terms { of: first_sale })

fn Book.follow(edit self, steps: [Step]) {
  for step in steps { @apply(:stepped(@sales.size - 1, step)) }
}

fn Book.sell(edit self, total: Amount, steps: [Step]) {
  @apply(:began(total))
  @follow(steps)
}

test "an earlier sale's reversal holds up the close, but not the next sale" {
  var book = Book()
  book.sell(5, [:requested("ann", 5), :abandoned])
  book.sell(7, [:requested("bob", 7), :approved(0), :confirmed(0), :printing, :printed])
  expect book.advices_owed(0) == [(Reference { day: 1, sale: 0, part: 0 }, :reverse)]
  expect book.advices_owed(1).is_empty()
  expect book.apply(:closed) fails Refusal.still_in_doubt(:sale, first_sale)

  book.apply(:stepped(0, :reversed(0)))
  book.apply(:closed)
  expect book.day == 2 and book.sales.is_empty()
}

test "one bill is open at a time" {
  var book = Book()
  expect book.open_sale() is none
  book.sell(5, [])
  expect book.open_sale() == 0
  expect book.apply(:began(7)) fails Refusal.still_open(:sale, first_sale)
}

test "no journal makes the replay panic" (events: List<Event>) {
  var book = Book()
  for event in events {
    book.apply(event) catch _ {}
  }

  expect book.sales.size <= events.count(event => event is :began(_))
}

// Returns a book whose first sale was paid with 2.00 from ann and 3.00 from bob.
fn after_split_bill() -> Book {
  var book = Book()
  book.sell(5, [:requested("ann", 2), :approved(0), :requested("bob", 3), :approved(1)])
  book.follow([:confirmed(0), :confirmed(1), :printing, :printed])
  book
}

test "a refund asks for just its own parts, in turn, and for none after one that fails" {
  var book = after_split_bill()
  book.apply(all_of_first)
  wrong: Step = each(:requested("ann", 2), :requested("eve", 3), :requested("bob", 4))
  expect book.follow([wrong]) fails OutOfOrder {}

  book.follow([:requested("bob", 3)])
  expect book.follow([:requested("ann", 2)]) fails OutOfOrder {}
  book.follow([each(:declined(0), :unanswered(0))])
  expect book.follow([:requested("ann", 2)]) fails OutOfOrder {}
}

test "a canceled refund's money can be refunded once it's reversed, on any later day" {
  var book = after_split_bill()
  book.apply(:closed)
  book.apply(all_of_first)
  book.follow([:requested("bob", 3), :approved(0), :abandoned])
  refund_id = SaleId { day: 2, sale: 0 }
  expect book.apply(all_of_first) fails Refusal.still_in_doubt(:refund, refund_id)
  expect book.apply(:closed) fails Refusal.still_in_doubt(:refund, refund_id)

  book.follow([:reversed(0)])
  for _ in 0..each(0..3) { book.apply(:closed) }
  book.apply(all_of_first)
  expect book.sales.last()?.total == 5
}

test "a sale can't be refunded until every card's fate is agreed" {
  var book = Book()
  book.sell(5, [:requested("ann", 5), :unanswered(0), :requested("bob", 5), :approved(1)])
  book.follow([each(:reversed(0), :confirmed(1))])
  expect book.apply(all_of_first) fails Refusal.still_in_doubt(:sale, first_sale)
}

test "a refund's total can't be corrected" {
  var book = after_split_bill()
  book.apply(all_of_first)
  expect book.follow([:corrected(each(4, 5, 6))]) fails OutOfOrder {}
}
