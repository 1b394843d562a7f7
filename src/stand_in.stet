// The stand-in processor's accounts.
import ./behavior { Behavior, Response }
import ./card { Card }
import ./ids { Reference }
import ./money { Amount, Money }
import ./protocol { Advice, Charge, Draw, Request, Statement }

type Standing = held | taken | released

// A card's payment, or a part of a refund.
data Payment {
  card: Card,
  amount: Amount,
  drawn_on: Reference?,  // For a refund, the payment that it gives back.
  standing: Standing = :held,
  reversals_to_ignore: Size,
}

fn Payment.new(
  card: Card,
  amount: Amount,
  behavior: Behavior,
  drawn_on: Reference? = none,
) -> Payment {
  Payment { card, amount, drawn_on, reversals_to_ignore: behavior.ignored_reversals }
}

// For each payment, the total of its held and confirmed refunds.
type Refunded = Map<Reference, Money>

// Each day is kept apart, and the holds are listed, so that a request's work doesn't grow with the
// days before it.
pub type Accounts { days: Map<Size, Day>, refunded: Refunded, holds: Set<Reference> }
  claim every number, day in @days {
    every reference, _ in day.payments { reference.day == number }
  }
  claim every reference: Reference {
    @holds.has(reference) == (payment_in(@days, reference)?.standing == :held)
  }

  // No payment is refunded more than was taken in it, whatever the till has forgotten.
  claim every payment: Reference {
    cents_ever_refunded(@days, payment) == cents_counted(@refunded, payment)
  }
  claim every payment: Reference {
    cents_counted(@refunded, payment) <= cents_taken_in(@days, payment)
  }

  // A payment is only refunded to the card that made it.
  claim refunds_go_to_payers(@days)

type Day {
  payments: Map<Reference, Payment> = Map(),
  used: Set<Reference> = Set(),  // Every reference that has been heard of, even just in a reversal.
}
  claim every reference, _ in @payments { @used.has(reference) }

spec fn payment_in(days: Map<Size, Day>, reference: Reference) -> Payment? {
  (try days.get(reference.day)).payments.get(reference)
}

spec fn refunds_go_to_payers(days: Map<Size, Day>) -> Bool {
  opaque
  every reference: Reference {
    if payment_in(days, reference) is some(refund) and refund.drawn_on is some(source) {
      payment_in(days, source)?.card == refund.card
    }
  }
}

spec fn Payment.cents_given_back(self, payment: Reference) -> Int {
  if @drawn_on == payment and @standing is not :released { @amount.units } else { 0 }
}

spec fn Day.cents_refunded_that_day(self, payment: Reference) -> Int {
  @payments.values().sum(part => part.cents_given_back(payment))
}

spec fn cents_ever_refunded(days: Map<Size, Day>, payment: Reference) -> Int {
  days.values().sum(day => day.cents_refunded_that_day(payment))
}

spec fn cents_taken_in(days: Map<Size, Day>, reference: Reference) -> Int {
  payment = payment_in(days, reference) else return 0
  if payment.standing is :taken and payment.drawn_on is none { payment.amount.units } else { 0 }
}

spec fn cents_counted(refunded: Refunded, payment: Reference) -> Int {
  refunded.get(payment)?.units else 0
}

pub fn Accounts.new() -> Accounts { Accounts { days: Map(), refunded: Map(), holds: Set() } }

fn Payment.charge(self) -> Charge? {
  is_refund = @drawn_on is not none
  match @standing {
    :held => if is_refund { :held(-@amount) } else { :held(@amount) }
    :taken => if is_refund { :refunded(@amount) } else { :taken(@amount) }
    :released => none
  }
}

fn Accounts.charge(self, reference: Reference) -> Charge? {
  (try (try @days.get(reference.day)).payments.get(reference)).charge()
}

fn Accounts.left_to_refund(self, payment: Reference) -> Money {
  some(:taken(amount)) = @charge(payment) else return 0
  amount - (@refunded.get(payment) else 0)
}

// The accounts depend only on the requests so far, so replaying those rebuilds them.
pub fn Accounts.handle(edit self, request: Request) -> Response {
  // No request gives back money that was taken, other than as a refund, or undoes a confirmed
  // refund.
  claim every reference: Reference {
    was = (old self).charge(reference)
    if was is some(:taken(_) | :refunded(_)) { @charge(reference) == was }
  }

  // A payment or a refund has the card that its own request named, and draws on what that named.
  claim every reference: Reference {
    if payment_in(@days, reference) is some(payment) {
      if payment_in(old @days, reference) is some(was) {
        payment.card == was.card and payment.drawn_on == was.drawn_on
      } else if payment.drawn_on is some(source) {
        request == :refund(reference, Draw {
          payment: source,
          card: payment.card,
          amount: payment.amount,
        })
      } else {
        request == :authorize(reference, payment.card, payment.amount)
      }
    }
  }

  // A close is told of all that's charged on its day, and of every hold of any day.
  claim if request is :reconcile(day) {
    result is :at_once(:statement(statement)) and every reference: Reference {
      charge = @charge(reference)
      statement.get(reference)
        == if reference.day == day or charge is some(:held(_)) { charge } else { none }
    }
  }

  match request {
    :authorize(reference, card, amount) => @authorize(reference, card, amount)
    :refund(reference, draw) => @refund(reference, draw)
    :advise(reference, advice) => @take_advice(reference, advice)
    :statement(day) => :at_once(:statement(@statement(day)))
    :reconcile(day) => :at_once(:statement(@statement_with_holds(day)))
  }
}

fn Accounts.statement(self, day: Size) -> Statement { @days.get(day)?.statement() else Map() }

fn Accounts.statement_with_holds(self, day: Size) -> Statement {
  claim every reference: Reference {
    result.get(reference)
      == if reference.day == day or @holds.has(reference) { @charge(reference) } else { none }
  }

  var statement = @statement(day)
  for reference in @holds {
    statement[reference] = @charge(reference) else panic("a hold is a charge")
  }

  statement
}

fn Accounts.authorize(edit self, reference: Reference, card: Card, amount: Amount) -> Response {
  behavior = Behavior.when_paying(card)
  edit day = @days.get_or_insert(reference.day, Day {})
  if day.screen(reference, behavior) is some(response) { return response }

  day.add(reference, Payment(card, amount, behavior))
  @holds.add(reference)

  // The new payment is all that has changed.
  prove every other: Reference {
    other == reference or payment_in(@days, other) == payment_in(old @days, other)
  }

  prove payment_in(old @days, reference) is none
  prove payment_in(@days, reference) is some(added) and added.drawn_on is none

  behavior.response()
}

fn Accounts.refund(edit self, reference: Reference, draw: Draw) -> Response {
  behavior = Behavior.when_refunded(draw.card)
  left = @left_to_refund(draw.payment)
  is_payer = @days.get(draw.payment.day)?.payments.get(draw.payment)?.card == draw.card
  edit day = @days.get_or_insert(reference.day, Day {})
  if day.screen(reference, behavior) is some(response) { return response }
  if not is_payer or draw.amount > left { return :at_once(:declined) }

  day.add(reference, Payment(draw.card, draw.amount, behavior, drawn_on: draw.payment))
  @holds.add(reference)
  @refunded.get_or_insert(draw.payment, 0) += draw.amount

  // The new part is all that has changed.
  prove every other: Reference {
    other == reference or payment_in(@days, other) == payment_in(old @days, other)
  }

  prove every source: Reference {
    cents_ever_refunded(@days, source)
      == cents_ever_refunded(old @days, source)
        + if source == draw.payment { draw.amount.units } else { 0 }
  }

  behavior.response()
}

// An advice is acknowledged even if it's a repeat, or there's nothing to act on.
fn Accounts.take_advice(edit self, reference: Reference, advice: Advice) -> Response {
  claim every source: Reference {
    cents_ever_refunded(@days, source) <= cents_ever_refunded(old @days, source)
  }

  // It adds no payment, and changes nobody's card or what a refund draws on.
  claim every other: Reference {
    if payment_in(@days, other) is some(kept) {
      payment_in(old @days, other) is some(earlier)
        and kept.card == earlier.card
        and kept.drawn_on == earlier.drawn_on
    }
  }

  edit day = @days.get_or_insert(reference.day, Day {})
  spec was = day
  edit payment = day.payments.get(reference) else {
    day.used.add(reference)
    return :at_once(:acknowledged)
  }

  if payment.standing is not :held { return :at_once(:acknowledged) }

  match advice {
    :confirm => payment.standing = :taken
    :reverse if payment.reversals_to_ignore > 0 => {
      payment.reversals_to_ignore -= 1
      prove every other: Reference {
        payment_in(@days, other)?.standing == payment_in(old @days, other)?.standing
      }

      return :silence
    }
    :reverse => {
      payment.standing = :released
      if payment.drawn_on is some(source) { @refunded[source] -= payment.amount }
    }
  }

  prove every source: Reference {
    day.cents_refunded_that_day(source) - was.cents_refunded_that_day(source)
      == cents_counted(@refunded, source) - cents_counted(old @refunded, source)
  }

  prove every source: Reference {
    cents_ever_refunded(@days, source) - cents_ever_refunded(old @days, source)
      == cents_counted(@refunded, source) - cents_counted(old @refunded, source)
  }

  prove every other: Reference {
    other == reference or payment_in(@days, other) == payment_in(old @days, other)
  }

  prove payment_in(@days, reference)?.standing != :held

  @holds.swap_remove(reference)
  :at_once(:acknowledged)
}

fn Day.statement(self) -> Statement {
  claim every reference: Reference { result.get(reference) == @payments.get(reference)?.charge() }

  var statement: Statement = Map()
  for reference, payment in @payments { statement[reference] = payment.charge() else continue }

  statement
}

// Returns the response to a request that gets no further, or none if it may be approved.
fn Day.screen(edit self, reference: Reference, behavior: Behavior) -> Response? {
  if not behavior.arrives { return behavior.response() }

  // If a reversal has overtaken its request, nobody would ever release this hold.
  if @used.has(reference) { return :at_once(:declined) }
  @used.add(reference)
  if behavior.is_held { none } else { behavior.response() }
}

fn Day.add(edit self, reference: Reference, take payment: Payment) {
  proved require @used.has(reference) and not @payments.has(reference)
  claim every source: Reference {
    @cents_refunded_that_day(source)
      == (old self).cents_refunded_that_day(source) + payment.cents_given_back(source)
  }

  @payments[reference] = payment
}
