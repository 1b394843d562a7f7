import ./card { Card }

const first = Reference { day: 1, sale: 0, part: 0 }

test "a hold is taken or released, and repeating the advice changes nothing" {
  advice = each(Advice.all)
  var accounts = Accounts()
  expect accounts.handle(:authorize(first, "ann", 5)) == :at_once(:approved)
  expect accounts.days[1].payments[first].standing == :held
  for _ in 0..2 {
    expect accounts.handle(:advise(first, advice)) == :at_once(:acknowledged)
    expect accounts.days[1].payments[first].standing
      == if advice is :confirm { :taken } else { :released }
  }
}

test "a request that arrives after its reversal is declined" {
  var accounts = Accounts()
  expect accounts.handle(:advise(first, :reverse)) == :at_once(:acknowledged)
  expect accounts.handle(:authorize(first, "ann", 5)) == :at_once(:declined)
  expect accounts.days[1].payments.is_empty()
}

test "a stubborn card's hold outlasts three reversals" {
  var accounts = Accounts()
  expect accounts.handle(:authorize(first, "stubborn", 5)) == :silence
  for _ in 0..3 { expect accounts.handle(:advise(first, :reverse)) == :silence }
  expect accounts.days[1].payments[first].standing == :held
  expect accounts.handle(:advise(first, :reverse)) == :at_once(:acknowledged)
  expect accounts.days[1].payments[first].standing == :released
}

test "a reversal of money that was taken is acknowledged at once, and changes nothing" {
  card: Card = each("ann", "stubborn")
  var accounts = Accounts()
  _ = accounts.handle(:authorize(first, card, 5))
  _ = accounts.handle(:advise(first, :confirm))
  expect accounts.handle(:advise(first, :reverse)) == :at_once(:acknowledged)
  expect accounts.handle(:statement(1)) == :at_once(:statement(Map.of_pairs([(first, :taken(5))])))
}

// Every start replays these, while the till's first card waits. If each statement went through the
// earlier days too, this would run out of time.
test "a long history of closed days is quick to replay" {
  var accounts = Accounts()
  for day in 1..=300_000 {
    reference = Reference { ..first, day }
    _ = accounts.handle(:authorize(reference, "ann", 5))
    _ = accounts.handle(:advise(reference, :confirm))
    expect accounts.handle(:statement(day)) is :at_once(:statement(statement))
      and statement.size == 1
      and statement[reference] == :taken(5)
    expect accounts.handle(:reconcile(day)) == accounts.handle(:statement(day))
  }
}

test "a long history of reversals is quick to replay, whatever the card" {
  card: Card = each("ann", "declined", "lost", "silent", "late", "stubborn")
  var accounts = Accounts()
  for day in 1..=200_000 {
    reference = Reference { ..first, day }
    _ = accounts.handle(:authorize(reference, card, 5))
    while accounts.handle(:advise(reference, :reverse)) is :silence {}
    expect accounts.handle(:statement(day)) == :at_once(:statement(Map()))
    expect accounts.handle(:reconcile(day)) == :at_once(:statement(Map()))
  }
}

// Returns accounts in which the first payment took 5.00.
fn paid_by(card: Card) -> Accounts {
  var accounts = Accounts()
  expect accounts.handle(:authorize(first, card, 5)) == :at_once(:approved)
  expect accounts.handle(:advise(first, :confirm)) == :at_once(:acknowledged)
  accounts
}

fn later(sale: Size) -> Reference { Reference { day: 2, sale, part: 0 } }

fn refund_of_first(sale: Size, amount: Amount, card: Card = "ann") -> Request {
  :refund(later(sale), Draw { payment: first, card, amount })
}

test "held and confirmed refunds count against a payment, and reversed ones don't" {
  var accounts = paid_by("ann")
  expect accounts.handle(refund_of_first(0, 2)) == :at_once(:approved)
  _ = accounts.handle(:advise(later(0), :confirm))
  expect accounts.handle(refund_of_first(1, 3)) == :at_once(:approved)
  expect accounts.handle(refund_of_first(2, 0.01)) == :at_once(:declined)

  for sale in [0, 1, 1, 2] {
    expect accounts.handle(:advise(later(sale), :reverse)) == :at_once(:acknowledged)
  }

  _ = accounts.handle(:advise(later(1), :confirm))
  expect accounts.handle(refund_of_first(3, 3.01)) == :at_once(:declined)
  expect accounts.handle(refund_of_first(4, 3)) == :at_once(:approved)
  expect accounts.days[1].statement().values() == [:taken(5)]
  expect accounts.days[2].statement()
    == Map.of_pairs([(later(0), :refunded(2)), (later(4), :held(-3))])
}

test "a refund is declined if its number has been seen" {
  seen: Request = each(
    refund_of_first(0, 1),
    refund_of_first(0, 9),
    :authorize(later(0), "bob", 1),
    :advise(later(0), :reverse),
  )
  var accounts = paid_by("ann")
  _ = accounts.handle(seen)
  expect accounts.handle(refund_of_first(0, 1)) == :at_once(:declined)
}

test "only money that was taken can be refunded" {
  var accounts = Accounts()
  expect accounts.handle(refund_of_first(0, 1)) == :at_once(:declined)
  _ = accounts.handle(:authorize(first, "ann", 5))
  expect accounts.handle(refund_of_first(1, 1)) == :at_once(:declined)
  _ = accounts.handle(:advise(first, :reverse))
  expect accounts.handle(refund_of_first(2, 1)) == :at_once(:declined)
}

test "a refund is declined unless its card is exactly the one that paid, and uses nothing up" {
  var accounts = paid_by("bob")
  expect accounts.handle(refund_of_first(0, 5, "ann")) == :at_once(:declined)
  expect accounts.handle(refund_of_first(1, 1, "Bob")) == :at_once(:declined)
  expect accounts.handle(refund_of_first(2, 1, "refund-bob")) == :at_once(:declined)
  expect accounts.handle(refund_of_first(3, 1, "refund-silent")) == :at_once(:declined)
  expect accounts.handle(refund_of_first(4, 5, "bob")) == :at_once(:approved)
}

test "a refund can't be refunded" {
  var accounts = paid_by("ann")
  _ = accounts.handle(refund_of_first(0, 5))
  _ = accounts.handle(:advise(later(0), :confirm))
  expect accounts.handle(:refund(later(1), Draw { payment: later(0), card: "ann", amount: 5 }))
    == :at_once(:declined)
}

test "a refund- card pays normally, and is refunded as its namesake pays" {
  namesake: Card = each("declined", "lost", "silent", "late", "stubborn")
  card: Card = "refund-{namesake}"
  var refunding = paid_by(card), paying = Accounts()
  expect refunding.handle(refund_of_first(0, 5, card))
    == paying.handle(:authorize(later(0), namesake, 5))
  for _ in 0..4 {
    expect (refunding.charge(later(0)) is none) == (paying.charge(later(0)) is none)
    expect refunding.handle(:advise(later(0), :reverse))
      == paying.handle(:advise(later(0), :reverse))
  }

  expect refunding.left_to_refund(first) == 5
}
