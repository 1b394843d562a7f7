// Compares the till's day with the processor's.
import ./book { Book }
import ./ids { Kind, Reference }
import ./money { Amount, SignedAmount }
import ./protocol { Charge, Statement }
import ./sale { Part, Sale }

spec fn charge_in(book: Book, reference: Reference) -> Charge? {
  part = try book.part(reference)
  if part.stage is not :confirmed { return none }
  if book.sales[reference.sale].refund is none {
    :taken(part.amount)
  } else {
    :refunded(part.amount)
  }
}

spec fn cents_confirmed(parts: [Part]) -> Int {
  parts.sum(part => if part.stage is :confirmed { part.amount.units } else { 0 })
}

spec fn cents_agreed(sales: [Sale], kind: Kind) -> Int {
  sales.sum(sale => if sale.kind() == kind { cents_confirmed(sale.parts) } else { 0 })
}

spec fn cents_paid(sales: [Sale], kind: Kind) -> Int {
  sales.sum(sale => if sale.kind() == kind and sale.due == 0 { sale.total.units } else { 0 })
}

spec fn cents_taken(statement: Statement) -> Int {
  statement.values().sum(charge => if charge is :taken(amount) { amount.units } else { 0 })
}

spec fn cents_refunded(statement: Statement) -> Int {
  statement.values().sum(charge => if charge is :refunded(amount) { amount.units } else { 0 })
}

// Returns the statement that the processor should have.
pub fn expected_statement(book: Book) -> Statement {
  // It has each of the day's confirmed payments and refund parts, and nothing else.
  claim every reference: Reference { result.get(reference) == charge_in(book, reference) }

  // Once the day may close, that comes to the sum of its paid bills, less that of its refunds.
  claim if book.first_unfinished() is none {
    cents_taken(result) == cents_paid(book.sales, :sale)
      and cents_refunded(result) == cents_paid(book.sales, :refund)
  }

  var statement: Statement = Map()
  for at, sale in book.sales {
    invariant every key: Reference {
      statement.get(key) == if key.sale < at { charge_in(book, key) } else { none }
    }

    invariant cents_taken(statement) == cents_agreed(book.sales[..at], :sale)
    invariant cents_refunded(statement) == cents_agreed(book.sales[..at], :refund)

    for position, part in sale.parts {
      invariant every key: Reference {
        statement.get(key)
          == if (key.sale, key.part) < (at, position) { charge_in(book, key) } else { none }
      }

      invariant cents_taken(statement)
        == cents_agreed(book.sales[..at], :sale)
          + if sale.kind() is :sale { cents_confirmed(sale.parts[..position]) } else { 0 }

      invariant cents_refunded(statement)
        == cents_agreed(book.sales[..at], :refund)
          + if sale.kind() is :refund { cents_confirmed(sale.parts[..position]) } else { 0 }

      if part.stage is :confirmed {
        statement[Reference { day: book.day, sale: at, part: position }] = match sale.kind() {
          :sale => :taken(part.amount)
          :refund => :refunded(part.amount)
        }
      }
    }
  }

  // A finished sale's confirmed parts come to its total if it was paid, and otherwise to nothing.
  prove every sale in book.sales {
    if sale.recovery() is none {
      cents_confirmed(sale.parts) == if sale.due == 0 { sale.total.units } else { 0 }
    }
  }

  statement
}

// Returns the part of the processor's answer that the close compares: all of the day's own, and
// then, in order, each hold of another day that the till has nothing for.
pub fn select(book: Book, heard: Statement) -> Statement {
  claim every reference: Reference {
    is_stray = heard.get(reference) is some(:held(_)) and book.has_nothing_for(reference)
    result.get(reference)
      == if reference.day == book.day or is_stray { heard.get(reference) } else { none }
  }

  var statement = heard.filter((reference, _) => reference.day == book.day)
  strays = heard.filter((reference, charge) => {
    reference.day != book.day and charge is :held(_) and not book.has_confirmed(reference)
  })

  in_order = strays.keys().sorted_by(key => (key.day, key.sale, key.part))
  prove every key: Reference { in_order.has(key) == strays.has(key) }
  for at, reference in in_order {
    invariant every key: Reference {
      statement.get(key)
        == if key.day == book.day or in_order[..at].has(key) { heard.get(key) } else { none }
    }

    statement[reference] = heard[reference]
  }

  statement
}

// Payments are compared one by one, since two mistakes can cancel out in the totals.
pub fn differences(ours: Statement, theirs: Statement) -> Set<Reference> {
  claim every reference: Reference {
    result.has(reference) == (ours.get(reference) != theirs.get(reference))
  }

  var found = Set<Reference>()
  for reference, charge in ours {
    invariant every key: Reference {
      found.has(key) == (ours.has(key) and not _rest.has(key) and ours.get(key) != theirs.get(key))
    }

    if theirs.get(reference) != charge { found.add(reference) }
  }

  for reference, _ in theirs {
    invariant every key: Reference {
      found.has(key) == ((ours.has(key) or not _rest.has(key)) and ours.get(key) != theirs.get(key))
    }

    if not ours.has(reference) { found.add(reference) }
  }

  found
}

// Returns the holds that the till has nothing for, in the order in which the report lists them.
pub fn forgotten_holds(ours: Statement, theirs: Statement) -> Map<Reference, SignedAmount> {
  claim every reference: Reference {
    if not ours.has(reference) and theirs.get(reference) is some(:held(amount)) {
      result.get(reference) == amount
    } else {
      not result.has(reference)
    }
  }

  var holds = Map<Reference, SignedAmount>()
  for reference, charge in theirs {
    if charge is :held(amount) and not ours.has(reference) { holds[reference] = amount }
  }

  holds
}

pub fn report(day: Size, ours: Statement, theirs: Statement) -> Text {
  // After each side's totals, it has one line for each difference, and no other.
  spec listed = differences(ours, theirs).keys()
  claim result
    == "totals for day {day}\n  till: {totals(ours)}\n  processor: {totals(theirs)}\n"
      + "{listed.size.with_noun("difference")}\n"
      + listed.flat_map(reference => difference_line(reference, ours, theirs).bytes)

  found = differences(ours, theirs).keys()
  var text = "totals for day {day}\n  till: {totals(ours)}\n  processor: {totals(theirs)}\n"
  text += "{found.size.with_noun("difference", "differences")}\n"
  spec heading = text
  for at, reference in found {
    invariant text
      == heading + found[..at].flat_map(done => difference_line(done, ours, theirs).bytes)

    text += difference_line(reference, ours, theirs)
  }

  text
}

fn difference_line(reference: Reference, ours: Statement, theirs: Statement) -> Text {
  claim result.starts_with("  {reference}: ") and result.ends_with("\n")

  (till, processor) = (describe(ours.get(reference)), describe(theirs.get(reference)))
  "  {reference}: till {till}, processor {processor}\n"
}

// A day's sum may be too large for a Money.
data Tally { count: Int = 0, cents: i128 = 0 }

fn Tally.add(edit self, amount: Amount) {
  @count += 1
  @cents += amount.units
}

// Returns the money that was taken, and the money that was refunded.
fn tallies(statement: Statement) -> (Tally, Tally) {
  claim result.0.cents == cents_taken(statement)
  claim result.0.count == statement.values().count(charge => charge is :taken(_))
  claim result.1.cents == cents_refunded(statement)
  claim result.1.count == statement.values().count(charge => charge is :refunded(_))

  var taken = Tally {}, refunded = Tally {}
  for _, charge in statement {
    match charge {
      :taken(amount) => taken.add(amount)
      :refunded(amount) => refunded.add(amount)
      :held(_) => {}
    }
  }

  (taken, refunded)
}

fn totals(statement: Statement) -> Text {
  spec gross = cents_taken(statement)
  spec returned = cents_refunded(statement)
  spec payments = statement.values().count(charge => charge is :taken(_))
  spec refunds = statement.values().count(charge => charge is :refunded(_))
  spec takings = spelled(gross) + " in {payments.with_noun("payment")}"
  spec less = ", less " + spelled(returned) + " in {refunds.with_noun("refund")}"
  claim if refunds == 0 { result == takings }
  claim if refunds > 0 {
    result == takings + less + ", net " + spelled(gross - returned)
  }

  (taken, refunded) = tallies(statement)
  text = "{figure(taken.cents)} in {taken.count.with_noun("payment")}"
  if refunded.count == 0 { return text }
  net = figure(taken.cents - refunded.cents)
  "{text}, less {figure(refunded.cents)} in {refunded.count.with_noun("refund")}, net {net}"
}

spec fn spelled(cents: Int) -> [u8] {
  size = max(cents, -cents)
  digits = signed_decimal(size / 100) + ".{(size % 100).zero_pad(2)}"
  if cents < 0 { "-" + digits } else { digits }
}

fn figure(cents: i128) -> Text {
  claim result == spelled(cents)

  (sign, size) = if cents < 0 { ("-", -cents) } else { ("", cents) }
  "{sign}{size / 100}.{Int(size % 100).zero_pad(2)}"
}

fn describe(charge: Charge?) -> Text {
  match charge {
    :taken(amount) => "took {amount}"
    :refunded(amount) => "refunded {amount}"
    :held(amount) => "holds {amount} unconfirmed"
    none => "has nothing"
  }
}
