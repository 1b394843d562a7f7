// What the till and the processor say to each other. Each message is one line of JSON.
import bytes { Bytes }
import json { Json }
import ./card { Card }
import ./ids { Reference }
import ./money { Amount, SignedAmount }

// One part of a refund: an amount to give back to the card that made a payment.
pub data Draw { payment: Reference, card: Card, amount: Amount }

// A message that the processor can't refuse, and that's repeated until it's acknowledged.
pub type Advice = confirm | reverse

// The till closes a day with `reconcile`, and never sends `statement`. That case has to stay, since
// earlier versions sent it, and the stand-in replays every request in its journal at each start.
// Tests also use it to look at one day alone.
pub type Request =
  | authorize(Reference, Card, Amount)  // This is never sent twice.
  | advise(Reference, Advice)
  | statement(day: Size)
  | refund(Reference, Draw)  // This is never sent twice either.
  | reconcile(day: Size)     // Asks for that day's statement, with every other day's holds added.

pub Request is Bytes { is_saved = true }

// The payment or refund part that this asks to have approved.
pub spec fn Request.asks_for(self) -> Reference? {
  match self {
    :authorize(reference, _, _) | :refund(reference, _) => reference
    :advise(_, _) | :statement(_) | :reconcile(_) => none
  }
}

pub type Answer = approved | declined | acknowledged | statement(Statement)

// The processor's list of payments and refund parts that have gone through, or still may.
pub type Statement = Map<Reference, Charge>
pub type Charge = held(SignedAmount) | taken(Amount) | refunded(Amount)

// A reply has its call's trace number, so a late one isn't taken for the answer to another call.
pub data Call { trace: Int, request: Request }
pub data Reply { trace: Int, answer: Answer }

pub Call is Json
pub Reply is Json
