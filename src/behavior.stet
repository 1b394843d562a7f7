// The card names that make the stand-in misbehave, as README.md lists them.
import ./card { Card }
import ./protocol { Answer }

pub type Response = at_once(Answer) | late(Answer) | silence

// What becomes of a good request for approval. One that doesn't arrive leaves its number unused.
pub table Behavior | arrives: Bool | is_held: Bool | ignored_reversals: Size {
  normal           | true          | true          | 0
  declined         | true          | false         | 0
  lost             | false         | false         | 0
  silent           | true          | true          | 0
  late             | true          | true          | 0
  stubborn         | true          | true          | 3
}

// This isn't a column, since copying one for each request slows the stand-in's start.
pub fn Behavior.response(self) -> Response {
  match self {
    :normal => :at_once(:approved)
    :declined => :at_once(:declined)
    :late => :late(:approved)
    :lost | :silent | :stubborn => :silence
  }
}

table named(name: Str) -> Behavior {
  "declined" => :declined
  "lost"     => :lost
  "silent"   => :silent
  "late"     => :late
  "stubborn" => :stubborn
  else       => :normal
}

pub fn Behavior.when_paying(card: Card) -> Behavior { named(card) }

pub fn Behavior.when_refunded(card: Card) -> Behavior {
  named(card.strip_prefix("refund-") else return :normal)
}
