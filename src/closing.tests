import ./money { Amount, Money }

// Returns a statement with a sale for each item, which is none if it wasn't charged.
fn statement_of(charges: [Charge?]) -> Statement {
  var statement: Statement = Map()
  for at, item in charges {
    statement[Reference { day: 1, sale: at, part: 0 }] = item else continue
  }

  statement
}

test "each kind of difference is listed, even when the totals agree" {
  ours = statement_of([:taken(1), :taken(2), :taken(3), :taken(4.05), none, none])
  theirs = statement_of([:taken(1), :taken(5), :held(3), none, :taken(4), :taken(0.05)])
  expect report(1, ours, theirs).trim() == """
    totals for day 1
      till: 10.05 in 4 payments
      processor: 10.05 in 4 payments
    5 differences
      1-2-1: till took 2.00, processor took 5.00
      1-3-1: till took 3.00, processor holds 3.00 unconfirmed
      1-4-1: till took 4.05, processor has nothing
      1-5-1: till has nothing, processor took 4.00
      1-6-1: till has nothing, processor took 0.05
    """
}

test "the largest amounts add up exactly" {
  largest: Amount = Money.units(Int.max_value())
  expect totals(statement_of([:taken(largest), :taken(largest)]))
    == "184467440737095516.14 in 2 payments"
}
