// Returns a bill of 30.00 after these steps.
fn sale_after(steps: [Step]) -> Sale {
  var sale = Sale(30)
  for step in steps { sale.apply(step) }
  sale
}

fn Sale.advices(self) -> List<Advice?> { List.filled_by(@parts.size, at => @advice_owed(at)) }

test "a restart's decision follows a split bill from stage to stage" {
  var sale = Sale(30)
  expect sale.recovery() == :cancel
  story: List<(Step, Recovery?)> = [
    (:requested("ann", 10), :cancel),
    (:approved(0), :cancel),
    (:requested("bob", 20), :cancel),
    (:unanswered(1), :cancel),
    (:requested("cat", 20), :cancel),
    (:approved(2), :confirm),
    (:confirmed(0), :confirm),
    (:confirmed(2), :reprint),
    (:printing, :reprint),
    (:printed, :reverse),
    (:reversed(1), none),
  ]

  for (step, expected) in story {
    sale.apply(step)
    expect sale.recovery() == expected
  }
}

test "nothing is confirmed until the whole bill is paid" {
  var sale = sale_after([:requested("ann", 10), :approved(0), :requested("bob", 20)])
  expect sale.advices() == [none, none]
  expect sale.apply(:confirmed(0)) fails OutOfOrder {}
  sale.apply(:approved(1))
  expect sale.advices() == [:confirm, :confirm]
  expect sale.apply(:abandoned) fails OutOfOrder {}
}

test "abandoning reverses the approved and the unanswered, but not the declined" {
  sale = sale_after([
    :requested("ann", 10),
    :approved(0),
    :requested("bob", 20),
    :declined(1),
    :requested("cat", 20),
    :abandoned,
  ])

  expect sale.advices() == [:reverse, none, :reverse]
}

test "an approval that comes after the till gave up doesn't count" {
  expect sale_after([:requested("ann", 30), :unanswered(0), :approved(0)]) fails OutOfOrder {}
}

test "a card can't pay more than is due" {
  expect sale_after([
    :requested("ann", 10),
    :approved(0),
    :requested("bob", 20.01),
  ]) fails Refusal.more_than_due(_)
}

test "a total can come down to what the approved cards have paid, which pays the bill" {
  var sale = sale_after([:requested("ann", 10), :approved(0), :requested("bob", 5), :unanswered(1)])
  expect sale.apply(:corrected(9.99)) fails Refusal.less_than_paid(_)
  sale.apply(:corrected(10.01))
  expect sale.due == 0.01 and sale.advices() == [none, :reverse]
  sale.apply(:corrected(10))
  expect sale.stage is :paid and sale.advices() == [:confirm, :reverse]
}

test "a bill can't be corrected while a card is being asked, or once it's paid or canceled" {
  var sale = sale_after([:requested("ann", 30)])
  expect sale.apply(:corrected(20)) fails OutOfOrder {}
  sale.apply(each(:approved(0), :abandoned))
  expect sale.apply(:corrected(40)) fails OutOfOrder {}
}
