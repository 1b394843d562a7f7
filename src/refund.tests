const of = SaleId { day: 3, sale: 1 }

const parts: List<Part> = [
  Part { card: "ann", amount: 3, stage: :confirmed },
  Part { card: "cat", amount: 9, stage: :declined },
  Part { card: "bob", amount: 5, stage: :confirmed },
  Part { card: "dan", amount: 4, stage: :reversed },
  Part { card: "ann", amount: 4, stage: :confirmed },
]

fn Drawn.refund(edit self, card: Card?, amount: Amount?) -> Text {
  draws = plan(Terms { of, card, amount }, parts, self)
  @add(draws)
  draws.map(draw => "{draw.payment} {draw.card} {draw.amount}").join(", ")
}

test "a refund draws on what's left of the latest payment, and then works backward" {
  var drawn = Drawn()
  expect drawn.refund(none, 1) == "3-2-5 ann 1.00"
  expect drawn.refund(none, 4) == "3-2-5 ann 3.00, 3-2-3 bob 1.00"
  expect drawn.refund(none, 7.01) fails :too_little_left(7)
  expect drawn.refund(none, none) == "3-2-3 bob 4.00, 3-2-1 ann 3.00"
  expect drawn.refund(none, none) fails :too_little_left(0)
}

test "with a name, only that card's payments count" {
  var drawn = Drawn()
  expect drawn.refund("ann", 7.01) fails :too_little_left(7)
  expect drawn.refund("ann", none) == "3-2-5 ann 4.00, 3-2-1 ann 3.00"
  expect drawn.refund("ann", none) fails :too_little_left(0)

  stranger: Card = each("cat", "dan", "eve", "Bob")
  expect drawn.refund(stranger, 99) fails :card_did_not_pay
}
