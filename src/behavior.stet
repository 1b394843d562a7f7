// The card names that make the stand-in misbehave, as README.md lists them.
import ./card { Card }
import ./protocol { Answer }

pub type Response = at_once(Answer) | late(Answer) | silence

// What becomes of a good request for approval. One that doesn't arrive leaves its number unused.
pub table Behavior | arrives: Bool | is_held: Bool | response: Response  | ignored_reversals: Size {
  normal           | true          | true          | :at_once(:approved) | 0
  declined         | true          | false         | :at_once(:declined) | 0
  lost             | false         | false         | :silence            | 0
  silent           | true          | true          | :silence            | 0
  late             | true          | true          | :late(:approved)    | 0
  stubborn         | true          | true          | :silence            | 3
}

pub fn Behavior.when_paying(card: Card) -> Behavior { Behavior.from_name(card) else :normal }

pub fn Behavior.when_refunded(card: Card) -> Behavior {
  name = card.strip_prefix("refund-") else return :normal
  Behavior.from_name(name) else :normal
}
