// Puts a close's comparison into words.
import ./closing { Comparison, Side, cents_of_refunds, cents_of_payments, tallies }
import ./ids { Reference }
import ./protocol { Charge }

pub fn render(comparison: Comparison) -> Text {
  // After each side's totals, it has one line for each difference, and no other.
  spec listed = comparison.differences().keys()
  claim result
    == "totals for day {comparison.day}\n"
      + "  till: {totals(comparison.till)}\n  processor: {totals(comparison.processor)}\n"
      + "{listed.size.with_noun("difference")}\n"
      + listed.flat_map(reference => difference_line(comparison, reference).bytes)

  found = comparison.differences().keys()
  var text = "totals for day {comparison.day}\n"
  text += "  till: {totals(comparison.till)}\n  processor: {totals(comparison.processor)}\n"
  text += "{found.size.with_noun("difference", "differences")}\n"
  spec heading = text
  for at, reference in found {
    invariant text
      == heading + found[..at].flat_map(done => difference_line(comparison, done).bytes)

    text += difference_line(comparison, reference)
  }

  text
}

fn difference_line(comparison: Comparison, reference: Reference) -> Text {
  claim result.starts_with("  {reference}: ") and result.ends_with("\n")

  till = describe(comparison.till.get(reference))
  processor = describe(comparison.processor.get(reference))
  "  {reference}: till {till}, processor {processor}\n"
}

fn totals(side: Side) -> Text {
  spec gross = cents_of_payments(side)
  spec returned = cents_of_refunds(side)
  spec payments = side.values().count(charge => charge is :taken(_))
  spec refunds = side.values().count(charge => charge is :refunded(_))
  spec takings = spelled(gross) + " in {payments.with_noun("payment")}"
  spec less = ", less " + spelled(returned) + " in {refunds.with_noun("refund")}"
  claim if refunds == 0 { result == takings }
  claim if refunds > 0 {
    result == takings + less + ", net " + spelled(gross - returned)
  }

  (taken, refunded) = tallies(side)
  text = "{figure(taken.cents)} in {taken.count.with_noun("payment")}"
  if refunded.count == 0 { return text }
  net = figure(taken.cents - refunded.cents)
  "{text}, less {figure(refunded.cents)} in {refunded.count.with_noun("refund")}, net {net}"
}

spec fn spelled(cents: Int) -> [u8] {
  size = max(cents, -cents)
  digits = signed_decimal(size / 100) + ".{(size % 100).zero_pad(2)}"
  if cents < 0 { "-" + digits } else { digits }
}

fn figure(cents: i128) -> Text {
  claim result == spelled(cents)

  (sign, size) = if cents < 0 { ("-", -cents) } else { ("", cents) }
  "{sign}{size / 100}.{Int(size % 100).zero_pad(2)}"
}

fn describe(charge: Charge?) -> Text {
  match charge {
    :taken(amount) => "took {amount}"
    :refunded(amount) => "refunded {amount}"
    :held(amount) => "holds {amount} unconfirmed"
    none => "has nothing"
  }
}
