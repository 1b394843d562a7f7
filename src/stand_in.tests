const first = Reference { day: 1, sale: 0, part: 0 }

test "a hold is taken or released, and repeating the advice changes nothing" {
  advice = each(Advice.all)
  var accounts = Accounts()
  expect accounts.handle(:authorize(first, "ann", 5)) == :at_once(:approved)
  expect accounts.days[1].payments[first].standing == :held
  for _ in 0..2 {
    expect accounts.handle(:advise(first, advice)) == :at_once(:acknowledged)
    expect accounts.days[1].payments[first].standing
      == if advice is :confirm { :taken } else { :released }
  }
}

test "a request that arrives after its reversal is declined" {
  var accounts = Accounts()
  expect accounts.handle(:advise(first, :reverse)) == :at_once(:acknowledged)
  expect accounts.handle(:authorize(first, "ann", 5)) == :at_once(:declined)
  expect accounts.days[1].payments.is_empty()
}

test "a stubborn card's hold outlasts three reversals" {
  var accounts = Accounts()
  expect accounts.handle(:authorize(first, "stubborn", 5)) == :silence
  for _ in 0..3 { expect accounts.handle(:advise(first, :reverse)) == :silence }
  expect accounts.days[1].payments[first].standing == :held
  expect accounts.handle(:advise(first, :reverse)) == :at_once(:acknowledged)
  expect accounts.days[1].payments[first].standing == :released
}

test "a reversal of money that was taken is acknowledged at once, and changes nothing" {
  card: Card = each("ann", "stubborn")
  var accounts = Accounts()
  _ = accounts.handle(:authorize(first, card, 5))
  _ = accounts.handle(:advise(first, :confirm))
  expect accounts.handle(:advise(first, :reverse)) == :at_once(:acknowledged)
  expect accounts.handle(:statement(1)) == :at_once(:statement(Map.of_pairs([(first, :taken(5))])))
}

// Every start replays these, while the till's first card waits. If each statement went through the
// earlier days too, this would run out of time.
test "a long history of closed days is quick to replay" {
  var accounts = Accounts()
  for day in 1..=300_000 {
    reference = Reference { ..first, day }
    _ = accounts.handle(:authorize(reference, "ann", 5))
    _ = accounts.handle(:advise(reference, :confirm))
    expect accounts.handle(:statement(day)) is :at_once(:statement(statement))
      and statement.size == 1
      and statement[reference] == :taken(5)
  }
}

test "a long history of reversals is quick to replay, whatever the card" {
  card: Card = each("ann", "declined", "lost", "silent", "late", "stubborn")
  var accounts = Accounts()
  for day in 1..=200_000 {
    reference = Reference { ..first, day }
    _ = accounts.handle(:authorize(reference, card, 5))
    while accounts.handle(:advise(reference, :reverse)) is :silence {}
    expect accounts.handle(:statement(day)) == :at_once(:statement(Map()))
  }
}
