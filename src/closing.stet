// Compares the till's day with the processor's. report.stet puts the result into words.
import ./book { Book }
import ./ids { Kind, Reference }
import ./money { Amount, SignedAmount }
import ./protocol { Charge, Statement }
import ./sale { Part, Sale }

// What the till or the processor has, of the payments and refund parts that a close compares.
pub type Side = Map<Reference, Charge>

pub type Comparison {
  pub readonly day: Size,
  pub readonly till: Side,
  pub readonly processor: Side,
}

// `statement` is the processor's whole answer to `reconcile`, which has the holds of every day.
pub fn compare(book: Book, statement: Statement) -> Comparison {
  claim result.day == book.day
  claim identical(result.till, till_side(book))
  claim identical(result.processor, processor_side(book, statement))

  Comparison { day: book.day, till: till_side(book), processor: processor_side(book, statement) }
}

spec fn charge_in(book: Book, reference: Reference) -> Charge? {
  part = try book.part(reference)
  if part.stage is not :confirmed { return none }
  if book.sales[reference.sale].refund is none {
    :taken(part.amount)
  } else {
    :refunded(part.amount)
  }
}

spec fn cents_confirmed(parts: [Part]) -> Int {
  parts.sum(part => if part.stage is :confirmed { part.amount.units } else { 0 })
}

spec fn cents_agreed(sales: [Sale], kind: Kind) -> Int {
  sales.sum(sale => if sale.kind() == kind { cents_confirmed(sale.parts) } else { 0 })
}

spec fn cents_of_paid_totals(sales: [Sale], kind: Kind) -> Int {
  sales.sum(sale => if sale.kind() == kind and sale.due == 0 { sale.total.units } else { 0 })
}

fn till_side(book: Book) -> Side {
  // It has each of the day's confirmed payments and refund parts, and nothing else.
  claim every reference: Reference { result.get(reference) == charge_in(book, reference) }

  // Once the day may close, that comes to the sum of its paid bills, less that of its refunds.
  claim if book.first_unfinished() is none {
    cents_of_payments(result) == cents_of_paid_totals(book.sales, :sale)
      and cents_of_refunds(result) == cents_of_paid_totals(book.sales, :refund)
  }

  var side: Side = Map()
  for at, sale in book.sales {
    invariant every key: Reference {
      side.get(key) == if key.sale < at { charge_in(book, key) } else { none }
    }

    invariant cents_of_payments(side) == cents_agreed(book.sales[..at], :sale)
    invariant cents_of_refunds(side) == cents_agreed(book.sales[..at], :refund)

    for position, part in sale.parts {
      invariant every key: Reference {
        side.get(key)
          == if (key.sale, key.part) < (at, position) { charge_in(book, key) } else { none }
      }

      invariant cents_of_payments(side)
        == cents_agreed(book.sales[..at], :sale)
          + if sale.kind() is :sale { cents_confirmed(sale.parts[..position]) } else { 0 }

      invariant cents_of_refunds(side)
        == cents_agreed(book.sales[..at], :refund)
          + if sale.kind() is :refund { cents_confirmed(sale.parts[..position]) } else { 0 }

      if part.stage is :confirmed {
        side[Reference { day: book.day, sale: at, part: position }] = match sale.kind() {
          :sale => :taken(part.amount)
          :refund => :refunded(part.amount)
        }
      }
    }
  }

  // A finished sale's confirmed parts come to its total if it was paid, and otherwise to nothing.
  prove every sale in book.sales {
    if sale.recovery() is none {
      cents_confirmed(sale.parts) == if sale.due == 0 { sale.total.units } else { 0 }
    }
  }

  side
}

// Keeps all of the day's own charges, and then, in order, each hold of another day that the till
// has nothing for.
fn processor_side(book: Book, statement: Statement) -> Side {
  claim every reference: Reference {
    is_stray = statement.get(reference) is some(:held(_)) and book.has_nothing_for(reference)
    result.get(reference)
      == if reference.day == book.day or is_stray { statement.get(reference) } else { none }
  }

  var side = statement.filter((reference, _) => reference.day == book.day)
  strays = statement.filter((reference, charge) => {
    reference.day != book.day and charge is :held(_) and not book.has_confirmed(reference)
  })

  in_order = strays.keys().sorted_by(key => (key.day, key.sale, key.part))
  prove every key: Reference { in_order.has(key) == strays.has(key) }
  for at, reference in in_order {
    invariant every key: Reference {
      side.get(key)
        == if key.day == book.day or in_order[..at].has(key) { statement.get(key) } else { none }
    }

    side[reference] = statement[reference]
  }

  side
}

pub fn Comparison.agrees(self) -> Bool { @till == @processor }

// Payments are compared one by one, since two mistakes can cancel out in the totals.
pub fn Comparison.differences(self) -> Set<Reference> {
  claim every reference: Reference {
    result.has(reference) == (@till.get(reference) != @processor.get(reference))
  }

  var found = Set<Reference>()
  for reference, charge in @till {
    invariant every key: Reference {
      found.has(key)
        == (@till.has(key) and not _rest.has(key) and @till.get(key) != @processor.get(key))
    }

    if @processor.get(reference) != charge { found.add(reference) }
  }

  for reference, _ in @processor {
    invariant every key: Reference {
      found.has(key)
        == ((@till.has(key) or not _rest.has(key)) and @till.get(key) != @processor.get(key))
    }

    if not @till.has(reference) { found.add(reference) }
  }

  found
}

// Returns the holds that the till has nothing for, in the order in which the report lists them.
pub fn Comparison.forgotten_holds(self) -> Map<Reference, SignedAmount> {
  claim every reference: Reference {
    if not @till.has(reference) and @processor.get(reference) is some(:held(amount)) {
      result.get(reference) == amount
    } else {
      not result.has(reference)
    }
  }

  var holds = Map<Reference, SignedAmount>()
  for reference, charge in @processor {
    if charge is :held(amount) and not @till.has(reference) { holds[reference] = amount }
  }

  holds
}

pub spec fn cents_of_payments(side: Side) -> Int {
  side.values().sum(charge => if charge is :taken(amount) { amount.units } else { 0 })
}

pub spec fn cents_of_refunds(side: Side) -> Int {
  side.values().sum(charge => if charge is :refunded(amount) { amount.units } else { 0 })
}

// A day's sum may be too large for a Money.
pub data Tally { count: Int = 0, cents: i128 = 0 }

fn Tally.add(edit self, amount: Amount) {
  @count += 1
  @cents += amount.units
}

// Returns the money that was taken, and the money that was refunded.
pub fn tallies(side: Side) -> (Tally, Tally) {
  claim result.0.cents == cents_of_payments(side)
  claim result.0.count == side.values().count(charge => charge is :taken(_))
  claim result.1.cents == cents_of_refunds(side)
  claim result.1.count == side.values().count(charge => charge is :refunded(_))

  var taken = Tally {}, refunded = Tally {}
  for _, charge in side {
    match charge {
      :taken(amount) => taken.add(amount)
      :refunded(amount) => refunded.add(amount)
      :held(_) => {}
    }
  }

  (taken, refunded)
}
