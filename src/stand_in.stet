// The stand-in processor's accounts. A few card names make it misbehave, as README.md lists.
import cost
import ./money { Amount }
import ./protocol { Answer, Reference, Request, Statement }
import ./sale { Advice, Card }

const stubborn_reversals = 3

type Standing = held | taken | released

data Payment { amount: Amount, standing: Standing, reversals_to_ignore: Size = 0 }

pub type Accounts {
  payments: Map<Reference, Payment>,
  used: Set<Reference>,  // Every reference that has been heard of, even just in a reversal.
}

pub type Response = at_once(Answer) | late(Answer) | silence

pub fn Accounts.new() -> Accounts { Accounts { payments: Map(), used: Set() } }

spec fn Accounts.payment_count(self, day: Size) -> Int {
  @payments.keys().count(reference => reference.day == day)
}

// The accounts depend only on the requests so far, so replaying those rebuilds them.
pub fn Accounts.handle(edit self, request: Request) -> Response {
  // Other days add nothing to a request's work, so a replay takes time in step with the journal.
  spec listed = if request is :statement(day) { old @payment_count(day) } else { 0 }
  claim cost.steps() <= 100 * (listed + 1)

  match request {
    :authorize(reference, card, amount) => @authorize(reference, card, amount)
    :advise(reference, advice) => @take_advice(reference, advice)
    :statement(day) => :at_once(:statement(@statement(day)))
  }
}

fn Accounts.statement(self, day: Size) -> Statement {
  var statement: Statement = Map()
  for reference, payment in @payments {
    if reference.day != day { continue }
    match payment.standing {
      :held => statement[reference] = :held(payment.amount)
      :taken => statement[reference] = :taken(payment.amount)
      :released => {}
    }
  }

  statement
}

fn Accounts.authorize(edit self, reference: Reference, card: Card, amount: Amount) -> Response {
  if card == "lost" { return :silence }

  // If a reversal has overtaken its request, nobody would ever release this hold.
  is_used = @used.has(reference)
  @used.add(reference)
  if is_used or card == "declined" { return :at_once(:declined) }

  reversals_to_ignore = if card == "stubborn" { stubborn_reversals } else { 0 }
  @payments[reference] = Payment { amount, standing: :held, reversals_to_ignore }
  match card {
    "silent" | "stubborn" => :silence
    "late" => :late(:approved)
    else => :at_once(:approved)
  }
}

// An advice is acknowledged even if it's a repeat, or there's nothing to act on.
fn Accounts.take_advice(edit self, reference: Reference, advice: Advice) -> Response {
  @used.add(reference)
  edit payment = @payments.get(reference) else return :at_once(:acknowledged)
  match advice {
    :confirm => if payment.standing is :held { payment.standing = :taken }
    :reverse if payment.reversals_to_ignore > 0 => {
      payment.reversals_to_ignore -= 1
      return :silence
    }
    :reverse => payment.standing = :released
  }

  :at_once(:acknowledged)
}
