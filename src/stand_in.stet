// The stand-in processor's accounts. A few card names make it misbehave, as README.md lists.
import ./money { Amount }
import ./protocol { Answer, Reference, Request, Statement }
import ./sale { Advice, Card }

const stubborn_reversals = 3

type Standing = held | taken | released

data Payment { amount: Amount, standing: Standing, reversals_to_ignore: Size = 0 }

// Each day is kept apart, so that a request's work doesn't grow with the days before it.
pub type Accounts { days: Map<Size, Day> }
  claim every number, day in @days {
    every reference, _ in day.payments { reference.day == number }
  }

type Day {
  payments: Map<Reference, Payment> = Map(),
  used: Set<Reference> = Set(),  // Every reference that has been heard of, even just in a reversal.
}
  claim every reference, _ in @payments { @used.has(reference) }

pub type Response = at_once(Answer) | late(Answer) | silence

pub fn Accounts.new() -> Accounts { Accounts { days: Map() } }

spec fn Accounts.amount_taken(self, reference: Reference) -> Amount? {
  payment = try (try @days.get(reference.day)).payments.get(reference)
  if payment.standing is :taken { payment.amount } else { none }
}

// The accounts depend only on the requests so far, so replaying those rebuilds them.
pub fn Accounts.handle(edit self, request: Request) -> Response {
  // No request gives back money that was taken.
  claim every reference: Reference {
    if (old self).amount_taken(reference) is some(amount) { @amount_taken(reference) == amount }
  }

  edit day = @days.get_or_insert(day_of(request), Day {})
  match request {
    :authorize(reference, card, amount) => day.authorize(reference, card, amount)
    :advise(reference, advice) => day.take_advice(reference, advice)
    :statement(_) => :at_once(:statement(day.statement()))
  }
}

fn day_of(request: Request) -> Size {
  match request {
    :authorize(reference, _, _) | :advise(reference, _) => reference.day
    :statement(day) => day
  }
}

fn Day.statement(self) -> Statement {
  var statement: Statement = Map()
  for reference, payment in @payments {
    match payment.standing {
      :held => statement[reference] = :held(payment.amount)
      :taken => statement[reference] = :taken(payment.amount)
      :released => {}
    }
  }

  statement
}

fn Day.authorize(edit self, reference: Reference, card: Card, amount: Amount) -> Response {
  if card == "lost" { return :silence }

  // If a reversal has overtaken its request, nobody would ever release this hold.
  is_used = @used.has(reference)
  @used.add(reference)
  if is_used or card == "declined" { return :at_once(:declined) }

  reversals_to_ignore = if card == "stubborn" { stubborn_reversals } else { 0 }
  @payments[reference] = Payment { amount, standing: :held, reversals_to_ignore }
  match card {
    "silent" | "stubborn" => :silence
    "late" => :late(:approved)
    else => :at_once(:approved)
  }
}

// An advice is acknowledged even if it's a repeat, or there's nothing to act on.
fn Day.take_advice(edit self, reference: Reference, advice: Advice) -> Response {
  @used.add(reference)
  edit payment = @payments.get(reference) else return :at_once(:acknowledged)
  match advice {
    :confirm => if payment.standing is :held { payment.standing = :taken }
    :reverse if payment.standing is :taken => {}
    :reverse if payment.reversals_to_ignore > 0 => {
      payment.reversals_to_ignore -= 1
      return :silence
    }
    :reverse => payment.standing = :released
  }

  :at_once(:acknowledged)
}
