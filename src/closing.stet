// Compares the till's day with the processor's.
import ./book { Book }
import ./money { Amount }
import ./protocol { Charge, Reference, Statement }
import ./sale { Part }

spec fn charge_in(book: Book, reference: Reference) -> Charge? {
  part = try book.part(reference)
  if part.stage is :confirmed { :taken(part.amount) } else { none }
}

spec fn cents_confirmed(part: Part) -> Int {
  if part.stage is :confirmed { part.amount.units } else { 0 }
}

spec fn cents_taken(statement: Statement) -> Int {
  statement.values().sum(charge => if charge is :taken(amount) { amount.units } else { 0 })
}

// Returns the statement that the processor should have.
pub fn expected_statement(book: Book) -> Statement {
  // It has each of the day's confirmed payments, and nothing else.
  claim every reference: Reference { result.get(reference) == charge_in(book, reference) }

  // Once the day may close, that comes to the sum of its paid bills.
  claim if book.first_unfinished() is none {
    cents_taken(result) == book.sales.sum(sale => if sale.due == 0 { sale.total.units } else { 0 })
  }

  var statement: Statement = Map()
  for at, sale in book.sales {
    invariant every key: Reference {
      statement.get(key) == if key.sale < at { charge_in(book, key) } else { none }
    }

    invariant cents_taken(statement)
      == book.sales[..at].sum(done => done.parts.sum(part => cents_confirmed(part)))

    for position, part in sale.parts {
      invariant every key: Reference {
        statement.get(key)
          == if (key.sale, key.part) < (at, position) { charge_in(book, key) } else { none }
      }

      invariant cents_taken(statement)
        == book.sales[..at].sum(done => done.parts.sum(each => cents_confirmed(each)))
          + sale.parts[..position].sum(each => cents_confirmed(each))

      if part.stage is :confirmed {
        statement[Reference { day: book.day, sale: at, part: position }] = :taken(part.amount)
      }
    }
  }

  statement
}

// Payments are compared one by one, since two mistakes can cancel out in the totals.
pub fn differences(ours: Statement, theirs: Statement) -> Set<Reference> {
  claim every reference: Reference {
    result.has(reference) == (ours.get(reference) != theirs.get(reference))
  }

  var found = Set<Reference>()
  for reference, charge in ours {
    invariant every key: Reference {
      found.has(key) == (ours.has(key) and not _rest.has(key) and ours.get(key) != theirs.get(key))
    }

    if theirs.get(reference) != charge { found.add(reference) }
  }

  for reference, _ in theirs {
    invariant every key: Reference {
      found.has(key) == ((ours.has(key) or not _rest.has(key)) and ours.get(key) != theirs.get(key))
    }

    if not ours.has(reference) { found.add(reference) }
  }

  found
}

// Returns the holds that the till has nothing for, in the order in which the report lists them.
pub fn forgotten_holds(ours: Statement, theirs: Statement) -> Map<Reference, Amount> {
  claim every reference: Reference {
    if not ours.has(reference) and theirs.get(reference) is some(:held(amount)) {
      result.get(reference) == amount
    } else {
      not result.has(reference)
    }
  }

  var holds = Map<Reference, Amount>()
  for reference, charge in theirs {
    if charge is :held(amount) and not ours.has(reference) { holds[reference] = amount }
  }

  holds
}

pub fn report(day: Size, ours: Statement, theirs: Statement) -> Text {
  // After each side's totals, it has one line for each difference, and no other.
  spec listed = differences(ours, theirs).keys()
  claim result
    == "totals for day {day}\n  till: {totals(ours)}\n  processor: {totals(theirs)}\n"
      + "{listed.size.with_noun("difference")}\n"
      + listed.flat_map(reference => difference_line(reference, ours, theirs).bytes)

  found = differences(ours, theirs).keys()
  var text = "totals for day {day}\n  till: {totals(ours)}\n  processor: {totals(theirs)}\n"
  text += "{found.size.with_noun("difference", "differences")}\n"
  spec heading = text
  for at, reference in found {
    invariant text
      == heading + found[..at].flat_map(done => difference_line(done, ours, theirs).bytes)

    text += difference_line(reference, ours, theirs)
  }

  text
}

fn difference_line(reference: Reference, ours: Statement, theirs: Statement) -> Text {
  claim result.starts_with("  {reference}: ") and result.ends_with("\n")

  (till, processor) = (describe(ours.get(reference)), describe(theirs.get(reference)))
  "  {reference}: till {till}, processor {processor}\n"
}

// Counts only the money that was taken. A day's sum may be too large for a Money.
fn totals(statement: Statement) -> Text {
  spec total = cents_taken(statement)
  spec payments = statement.values().count(charge => charge is :taken(_))
  claim result
    == signed_decimal(total / 100)
      + ".{(total % 100).zero_pad(2)} in {payments.with_noun("payment")}"

  var count = 0, cents: i128 = 0
  for _, charge in statement {
    :taken(amount) = charge else continue
    count += 1
    cents += amount.units
  }

  "{cents / 100}.{Int(cents % 100).zero_pad(2)} in {count.with_noun("payment", "payments")}"
}

fn describe(charge: Charge?) -> Text {
  match charge {
    :taken(amount) => "took {amount}"
    :held(amount) => "holds {amount} unconfirmed"
    none => "has nothing"
  }
}
