// What the till and the processor say to each other. Each message is one line of JSON.
import bytes { Bytes }
import json { Json }
import ./money { Amount, SignedAmount }
import ./sale { Advice, Card }

// Names one card's payment for good. Days count from 1. `sale` and `part` are positions, and are
// shown counting from 1, as in "1-3-2".
pub data Reference { day: Size, sale: Size, part: Size }

// Puts references in the order in which the till gives them out.
pub spec fn Reference.rank(self) -> Int { rank_of(@day, @sale + 1, @part + 1) }

// Orders by day, then sale, then part, since a position fits in 64 bits.
pub spec fn rank_of(day: Int, sale: Int, part: Int) -> Int { (day << 128) + (sale << 64) + part }

pub Reference is Shown {
  fn text(self) -> Text { "{@day}-{@sale + 1}-{@part + 1}" }
}

pub fn read_position(text: Str) -> Size? { Size.of(i128(try text.parse_digits(10)) - 1) }

pub Reference is FromText {
  fn read(text: Str) -> Reference? {
    [day, sale, part] = text.split('-').list() else return none
    Reference {
      day: try Size.of(try day.parse_digits(10)),
      sale: try read_position(sale),
      part: try read_position(part),
    }
  }
}

test "a reference reads back" (reference: Reference) {
  expect Reference.read("{reference}") == reference
}

expect Reference.read("1-0-1") is none

// One part of a refund: an amount to give back to the card that made a payment.
pub data Draw { payment: Reference, card: Card, amount: Amount }

pub type Request =
  | authorize(Reference, Card, Amount)  // This is never sent twice.
  | advise(Reference, Advice)
  | statement(day: Size)
  | refund(Reference, Draw)  // This is never sent twice either.
  | reconcile(day: Size)     // Asks for that day's statement, with every other day's holds added.

pub Request is Bytes { is_saved = true }

// The payment or refund part that this asks to have approved.
pub spec fn Request.asks_for(self) -> Reference? {
  match self {
    :authorize(reference, _, _) | :refund(reference, _) => reference
    :advise(_, _) | :statement(_) | :reconcile(_) => none
  }
}

pub type Answer = approved | declined | acknowledged | statement(Statement)

// Payments and refund parts that have gone through, or still may.
pub type Statement = Map<Reference, Charge>
pub type Charge = held(SignedAmount) | taken(Amount) | refunded(Amount)

// A reply has its call's trace number, so a late one isn't taken for the answer to another call.
pub data Call { trace: Int, request: Request }
pub data Reply { trace: Int, answer: Answer }

pub Call is Json
pub Reply is Json
