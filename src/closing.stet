// Compares the till's day with the processor's.
import ./book { Book }
import ./protocol { Charge, Reference, Statement }

// Returns the statement that the processor should have.
pub fn expected_statement(book: Book) -> Statement {
  var statement: Statement = Map()
  for at, sale in book.sales {
    for position, part in sale.parts {
      if part.stage is :confirmed {
        statement[Reference { day: book.day, sale: at, part: position }] = :taken(part.amount)
      }
    }
  }

  statement
}

// Payments are compared one by one, since two mistakes can cancel out in the totals.
pub fn differences(ours: Statement, theirs: Statement) -> Set<Reference> {
  claim every reference: Reference {
    result.has(reference) == (ours.get(reference) != theirs.get(reference))
  }

  var found = Set<Reference>()
  for reference, charge in ours {
    invariant every key: Reference {
      found.has(key) == (ours.has(key) and not _rest.has(key) and ours.get(key) != theirs.get(key))
    }

    if theirs.get(reference) != charge { found.add(reference) }
  }

  for reference, _ in theirs {
    invariant every key: Reference {
      found.has(key) == ((ours.has(key) or not _rest.has(key)) and ours.get(key) != theirs.get(key))
    }

    if not ours.has(reference) { found.add(reference) }
  }

  found
}

pub fn report(day: Size, ours: Statement, theirs: Statement) -> Text {
  found = differences(ours, theirs)
  var text = "totals for day {day}\n  till: {totals(ours)}\n  processor: {totals(theirs)}\n"
  text += "{found.size.with_noun("difference", "differences")}\n"
  for reference in found {
    text += "  {reference}: till {describe(ours.get(reference))}"
    text += ", processor {describe(theirs.get(reference))}\n"
  }

  text
}

// Counts only the money that was taken. A day's sum may be too large for a Money.
fn totals(statement: Statement) -> Text {
  var count = 0, cents: i128 = 0
  for _, charge in statement {
    :taken(amount) = charge else continue
    count += 1
    cents += amount.units
  }

  "{cents / 100}.{Int(cents % 100).zero_pad(2)} in {count.with_noun("payment", "payments")}"
}

fn describe(charge: Charge?) -> Text {
  match charge {
    :taken(amount) => "took {amount}"
    :held(amount) => "holds {amount} unconfirmed"
    none => "has nothing"
  }
}
