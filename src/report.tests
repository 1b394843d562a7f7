import ./money { Amount, Money }

// Returns a side with a sale for each item, which is none if it wasn't charged.
fn side_of(charges: [Charge?]) -> Side {
  var side: Side = Map()
  for at, item in charges {
    side[Reference { day: 1, sale: at, part: 0 }] = item else continue
  }

  side
}

test "each kind of difference is listed, even when the totals agree" {
  comparison = closing.first_day(
    till: side_of([:taken(1), :taken(2), :taken(3), :taken(4.05), none, none]),
    processor: side_of([:taken(1), :taken(5), :held(3), none, :taken(4), :taken(0.05)]),
  )
  expect render(comparison).trim() == """
    totals for day 1
      till: 10.05 in 4 payments
      processor: 10.05 in 4 payments
    5 differences
      1-2-1: till took 2.00, processor took 5.00
      1-3-1: till took 3.00, processor holds 3.00 unconfirmed
      1-4-1: till took 4.05, processor has nothing
      1-5-1: till has nothing, processor took 4.00
      1-6-1: till has nothing, processor took 0.05
    """
}

test "the largest amounts add up exactly" {
  largest: Amount = Money.units(Int.max_value())
  expect totals(side_of([:taken(largest), :taken(largest)]))
    == "184467440737095516.14 in 2 payments"
}

test "refund parts are compared one by one, and only confirmed ones are in the totals" {
  comparison = closing.first_day(
    till: side_of([:taken(4), :refunded(20), :refunded(5), none]),
    processor: side_of([:taken(4), :taken(20), :held(-5), :held(-0.05)]),
  )
  expect render(comparison).trim() == """
    totals for day 1
      till: 4.00 in 1 payment, less 25.00 in 2 refunds, net -21.00
      processor: 24.00 in 2 payments
    3 differences
      1-2-1: till refunded 20.00, processor took 20.00
      1-3-1: till refunded 5.00, processor holds -5.00 unconfirmed
      1-4-1: till has nothing, processor holds -0.05 unconfirmed
    """
  expect comparison.forgotten_holds().values() == [-0.05]
}

test "the net keeps its sign, however small or large it is" {
  expect totals(side_of([:taken(5), :refunded(5)])).ends_with("net 0.00")
  expect totals(side_of([:taken(5), :refunded(5.01)])).ends_with("net -0.01")

  largest: Amount = Money.units(Int.max_value())
  expect totals(side_of([:refunded(largest), :refunded(largest)]))
    == "0.00 in 0 payments, less 184467440737095516.14 in 2 refunds, net -184467440737095516.14"
}
