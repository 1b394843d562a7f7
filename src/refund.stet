// Works out which of a sale's payments a refund draws on.
import ./card { Card }
import ./ids { Reference, SaleId }
import ./money { Amount, Money }
import ./protocol { Draw }
import ./refusal { Refusal }
import ./sale { Part }

// What the cashier asked for. With no card, any card's payments count. With no amount, it's all
// that's left of them.
pub data Terms { of: SaleId, card: Card? = none, amount: Amount? = none }

pub spec fn cents_drawn(draws: [Draw], payment: Reference) -> Int {
  claim result >= 0

  draws.sum(draw => if draw.payment == payment { draw.amount.units } else { 0 })
}

// How much has been drawn on each payment, by refunds that weren't canceled.
pub type Drawn { totals: Map<Reference, Money> }

pub fn Drawn.new() -> Drawn { Drawn { totals: Map() } }

pub fn Drawn.on(self, payment: Reference) -> Money { @totals.get(payment) else 0 }

pub fn Drawn.add(edit self, draws: [Draw]) {
  claim every payment: Reference {
    @on(payment).units == (old self).on(payment).units + cents_drawn(draws, payment)
  }

  for draw in draws { @totals.get_or_insert(draw.payment, 0) += draw.amount }
}

pub fn Drawn.remove(edit self, draws: [Draw]) {
  claim every payment: Reference {
    @on(payment).units == (old self).on(payment).units - cents_drawn(draws, payment)
  }

  for draw in draws { @totals[draw.payment] -= draw.amount }
}

// Whether this draw goes to the card that made its payment, toward the sale that the terms name.
pub spec fn Terms.allows(self, draw: Draw, parts: [Part]) -> Bool {
  draw.payment.day == @of.day
    and draw.payment.sale == @of.sale
    and parts.get(draw.payment.part) is some(part)
    and part.stage is :approved | :confirmed
    and part.card == draw.card
    and (@card is none or @card == draw.card)
}

spec fn cents_left(terms: Terms, parts: [Part], drawn: Drawn, payment: Reference) -> Int {
  part = parts.get(payment.part) else return 0
  if not terms.allows(Draw { payment, card: part.card, amount: part.amount }, parts) { return 0 }
  max(part.amount.units - drawn.on(payment).units, 0)
}

pub spec fn cents_in(draws: [Draw]) -> Int { draws.sum(draw => draw.amount.units) }

// `parts` are those of the paid sale that the terms name.
pub fn plan(terms: Terms, parts: [Part], drawn: Drawn) -> List<Draw> {
  claim if succeeds {
    every draw in result { terms.allows(draw, parts) }
  }

  claim if succeeds {
    every payment: Reference {
      cents_drawn(result, payment) <= cents_left(terms, parts, drawn, payment)
    }
  }

  // It's for the amount that was given, or else for all that's left.
  claim if succeeds and terms.amount is some(amount) { cents_in(result) == amount.units }
  claim if succeeds and terms.amount is none {
    every payment: Reference {
      cents_drawn(result, payment) == cents_left(terms, parts, drawn, payment)
    }
  }

  if terms.card is some(card) and not parts.any(part => part.pays() and part.card == card) {
    fail Refusal.card_did_not_pay
  }

  balances = balances_of(terms, parts, drawn)
  left = total_of(balances)
  wanted: Money = terms.amount else left
  if left == 0 or wanted > left { fail Refusal.too_little_left(left) }
  first_draws(balances, wanted)
}

pub fn total_of(draws: [Draw]) -> Money { Money.units(draws.sum(draw => draw.amount.units)) }

// Returns all that's left of each payment that counts, latest first.
fn balances_of(terms: Terms, parts: [Part], drawn: Drawn) -> List<Draw> {
  claim every draw in result { terms.allows(draw, parts) }
  claim every payment: Reference {
    cents_drawn(result, payment) == cents_left(terms, parts, drawn, payment)
  }

  var balances = List<Draw>()
  for at, part in reverse parts {
    invariant every other: Reference {
      cents_drawn(balances, other)
        == if other.part >= at { cents_left(terms, parts, drawn, other) } else { 0 }
    }

    payment = Reference { day: terms.of.day, sale: terms.of.sale, part: at }
    left = part.amount - drawn.on(payment)
    if part.pays() and (terms.card is none or terms.card == part.card) and left > 0 {
      balances.push(Draw { payment, card: part.card, amount: left })
    }
  }

  balances
}

// Draws on each balance in turn, until it has what's wanted.
fn first_draws(balances: [Draw], wanted: Money) -> List<Draw> {
  proved require 0 <= wanted.units <= cents_in(balances)
  claim cents_in(result) == wanted.units
  claim if wanted.units == cents_in(balances) { result == balances }
  claim every payment: Reference {
    cents_drawn(result, payment) <= cents_drawn(balances, payment)
  }

  claim result.size <= balances.size and every at, draw in result {
    draw.payment == balances[at].payment and draw.card == balances[at].card
  }

  var draws = List<Draw>(), rest = wanted
  for at, balance in balances {
    invariant rest >= 0 and cents_in(draws) + rest.units == wanted.units
    invariant rest == 0 or draws == balances[..at]
    invariant if wanted.units == cents_in(balances) {
      draws == balances[..at] and rest.units == cents_in(balances[at..])
    }

    if rest == 0 { break }
    amount = min(rest, balance.amount)
    draws.push(Draw { ..balance, amount })
    rest -= amount
  }

  draws
}
