// The till's record of its sales. It's rebuilt at each start from the events in the journal.
import bytes { Bytes }
import ./ids { Reference, SaleId, rank_of }
import ./money { Amount }
import ./protocol { Advice, Request }
import ./refund { Drawn, Terms, cents_drawn, cents_in, plan, total_of }
import ./refusal { Refusal }
import ./sale { OutOfOrder, Part, Refund, Sale, Step }

pub type Event =
  | began(total: Amount)
  | stepped(sale: Size, step: Step)
  | closed
  | began_refund(Terms)

pub Event is Bytes { is_saved = true }

// The kinds of event, as the user names them.
pub type Stage =
  | began
  | corrected
  | requested
  | approved
  | declined
  | unanswered
  | confirmed
  | reversed
  | abandoned
  | printing
  | printed
  | closed

pub table stage_of(event: Event) -> Stage {
  :began(_)                     => :began
  :began_refund(_)              => :began
  :stepped(_, :corrected(_))    => :corrected
  :stepped(_, :requested(_, _)) => :requested
  :stepped(_, :approved(_))     => :approved
  :stepped(_, :declined(_))     => :declined
  :stepped(_, :unanswered(_))   => :unanswered
  :stepped(_, :confirmed(_))    => :confirmed
  :stepped(_, :reversed(_))     => :reversed
  :stepped(_, :abandoned)       => :abandoned
  :stepped(_, :printing)        => :printing
  :stepped(_, :printed)         => :printed
  :closed                       => :closed
}

pub type Book {
  pub readonly day: Size,
  pub readonly sales: List<Sale>,  // Today's, with its refunds among them.
  closed_days: List<List<Sale>> = [],

  // These two save a search through the sales for each refund.
  drawn: Drawn = Drawn(),
  latest_refunds: Map<SaleId, Size> = Map(),  // Where each sale's latest refund of today is.
}
  claim @day == @closed_days.size + 1

  // Every card's fate was agreed before its day closed.
  claim has_no_doubts(@closed_days)

  // Only the latest sale can be taking cards.
  claim every at, sale in @sales {
    if sale.stage is :open { at == @sales.size - 1 }
  }

  // No payment is refunded more than it paid, counting every day's refunds that weren't canceled.
  claim refunds_fit_payments(@closed_days, @sales, @drawn)

  // Only a sale's latest refund can be under way or in doubt.
  claim lists_pending_refunds(@latest_refunds, @sales)

spec fn has_no_doubts(days: [List<Sale>]) -> Bool {
  opaque
  every sales in days {
    every sale in sales {
      every part in sale.parts { part.stage is :declined | :confirmed | :reversed }
    }
  }
}

spec fn refunds_fit_payments(closed_days: [List<Sale>], today: [Sale], drawn: Drawn) -> Bool {
  opaque
  every payment: Reference {
    cents = drawn.on(payment).units
    cents
        == closed_days.sum(sales => cents_drawn_by_refunds(sales, payment))
          + cents_drawn_by_refunds(today, payment)
      and cents <= cents_paid_on_any_day(closed_days, today, payment)
  }
}

spec fn lists_pending_refunds(latest: Map<SaleId, Size>, sales: [Sale]) -> Bool {
  opaque
  every at, sale in sales {
    if sale.refund is some(refund) and (sale.stage is :open or sale.is_in_doubt()) {
      latest.get(refund.of) == at
    }
  }
}

spec fn cents_drawn_by_refunds(sales: [Sale], payment: Reference) -> Int {
  sales.sum(sale => if sale.stage is :canceled { 0 } else { cents_drawn(sale.draws(), payment) })
}

spec fn cents_paid_on_any_day(closed_days: [List<Sale>], today: [Sale], payment: Reference) -> Int {
  if payment.day == closed_days.size + 1 { return cents_paid_in(today, payment) }
  sales = closed_days.get(payment.day - 1) else return 0
  cents_paid_in(sales, payment)
}

// What a card paid toward one of a day's paid bills.
spec fn cents_paid_in(sales: [Sale], payment: Reference) -> Int {
  sale = sales.get(payment.sale) else return 0
  part = sale.parts.get(payment.part) else return 0
  if sale.refund is none and sale.due == 0 and part.stage is :approved | :confirmed {
    part.amount.units
  } else {
    0
  }
}

pub fn Book.new() -> Book { Book { day: 1, sales: [] } }

// The payment of today that a reference names, if there is one.
pub spec fn Book.part(self, reference: Reference) -> Part? {
  if reference.day != @day or reference.sale >= @sales.size { return none }
  @sales[reference.sale].parts.get(reference.part)
}

// No reference that this book has given out, today or earlier, ranks above this.
pub spec fn Book.latest_rank(self) -> Int {
  claim every reference: Reference {
    if reference.day < @day or @part(reference) is not none { reference.rank() <= result }
  }

  rank_of(@day, @sales.size, @sales.last()?.parts.size else 0)
}

// Whether the two books differ in one sale at most.
pub spec fn Book.matches_except(self, was: Book, changed: Size) -> Bool {
  @day == was.day
    and @sales.size == was.sales.size
    and every at, sale in was.sales { at == changed or @sales[at] == sale }
}

pub fn Book.apply(edit self, event: Event) {
  claim if fails { identical(self, old self) }

  // The day never ends while a card's fate is in doubt, or a receipt is owed.
  claim if @day != old @day {
    every sale in old @sales {
      sale.stage is :canceled | :printed
        and every part in sale.parts { part.stage is :declined | :confirmed | :reversed }
    }
  }

  // Nothing else stops it from ending, and no sale is dropped before then.
  claim if event is :closed and (old @sales).all(sale => sale.recovery() is none) {
    succeeds and @day == old @day + 1
  }

  claim if @day == old @day { @sales.size >= old @sales.size }

  // A closed day is kept as it was.
  claim @closed_days
    == if @day == old @day { old @closed_days } else { old @closed_days + [old @sales] }

  // A request becomes its sale's next part.
  claim if succeeds and event is :stepped(at, :requested(card, amount)) {
    @sales[at].parts == (old @sales)[at].parts + [Part { card, amount, stage: :requested }]
  }

  // A sale only changes by its own steps, so the claims on Sale.apply hold of the whole day.
  claim if event is :stepped(at, _) { @matches_except(old self, at) }
  claim if succeeds {
    match event {
      :began(total) => @day == old @day and @sales == old @sales + [Sale(total)]
      :began_refund(terms) =>
        @day == old @day and @sales == old @sales + [(old self).refund_for(terms)]
      :stepped(at, step) => (old @sales)[at].after(step) == @sales[at]
      :closed => @day == old @day + 1 and @sales.is_empty()
    }
  }

  // A reference that has been given out is never free again.
  claim @latest_rank() >= (old self).latest_rank()

  // All day, a reference names the same card and amount.
  claim every reference: Reference {
    if event is not :closed and (old self).part(reference) is some(was) {
      @part(reference) is some(part) and part.card == was.card and part.amount == was.amount
    }
  }

  // Printing begins once for each sale, and only `printed` ends it.
  claim if succeeds and event is :stepped(at, :printing) {
    (old @sales)[at].stage is :paid and @sales[at].stage is :printing
  }

  claim every at, sale in @sales {
    was = (old @sales).get(at)?.stage else :open
    (if was is :printing | :printed { sale.stage is :printing | :printed })
      and (sale.stage is :printed)
        == (was is :printed or (succeeds and event == :stepped(at, :printed)))
  }

  // Whatever else happens that day, only its own acknowledgment ends a reversal.
  claim every at, sale in old @sales {
    every position, part in sale.parts {
      if part.stage is :reversing and event != :stepped(at, :reversed(position)) {
        @sales[at].parts[position].stage is :reversing
      }
    }
  }

  match event {
    :began(total) => {
      if @open_sale() is some(at) { fail @unfinished(at) }
      @sales.push(Sale(total))
    }
    :began_refund(terms) => {
      sale = @refund_for(terms)
      @drawn.add(sale.draws())
      @latest_refunds[terms.of] = @sales.size
      @sales.push(sale)
    }
    :stepped(at, step) => {
      if at >= @sales.size { fail OutOfOrder {} }
      @sales[at].apply(step)
      if step is :abandoned { @drawn.remove(@sales[at].draws()) }
    }
    :closed => {
      @check_finished()
      @day += 1
      @closed_days.push(replace(edit @sales, []))
      @latest_refunds.clear()
    }
  }
}

// Lets a claim say what `apply` does. Returns none if the event is refused.
pub fn Book.after(self, event: Event) -> Book? {
  var book = self
  book.apply(event) catch _ { return none }
  book
}

// Finds a sale or a refund, of today or of a closed day.
fn Book.sale(self, id: SaleId) -> read Sale? {
  if id.day == @day { return @sales.get(id.sale) }
  (try @closed_days.get(id.day - 1)).get(id.sale)
}

// Returns the refund that these terms would begin, or fails with the first reason to refuse it.
fn Book.refund_for(self, terms: Terms) -> Sale {
  claim if succeeds {
    result.stage is :open
      and result.parts.is_empty()
      and result.refund?.of == terms.of
      and result.total.units == cents_in(result.draws())
      and (terms.amount is none or terms.amount == result.total)
  }

  // It goes only to cards that paid that sale, and for no more than is left of their payments.
  claim if succeeds {
    @sale(terms.of) is some(sale)
      and sale.refund is none
      and sale.due == 0
      and not sale.is_in_doubt()
      and result.draws() == plan(terms, sale.parts, @drawn)
      and every draw in result.draws() { terms.allows(draw, sale.parts) }
  }

  claim if succeeds {
    every payment: Reference {
      @drawn.on(payment).units + cents_drawn(result.draws(), payment)
        <= cents_paid_on_any_day(@closed_days, @sales, payment)
    }
  }

  // No bill is open, and no other refund of that sale is in doubt.
  claim if succeeds {
    every other in @sales {
      other.stage is not :open and not (other.refund?.of == terms.of and other.is_in_doubt())
    }
  }

  if @open_sale() is some(at) { fail @unfinished(at) }
  sale = @sale(terms.of) else fail Refusal.no_such_sale
  if not sale.stage.is_paid or sale.kind() is :refund { fail Refusal.no_such_sale }
  if sale.is_in_doubt() { fail Refusal.still_in_doubt(:sale, terms.of) }

  // An earlier refund can't be in doubt, or the latest would have been refused.
  if @latest_refunds.get(terms.of) is some(at) and @sales[at].is_in_doubt() { fail @unfinished(at) }

  draws = plan(terms, sale.parts, @drawn)
  Sale(total_of(draws), Refund { of: terms.of, draws })
}

pub fn Book.open_sale(self) -> Size? {
  if @sales.last()?.stage == :open { @sales.size - 1 } else { none }
}

pub fn Book.first_unfinished(self) -> Size? {
  @sales.find_where(sale => sale.recovery() is not none)
}

// Fails unless the day may close.
pub fn Book.check_finished(self) {
  if @first_unfinished() is some(at) { fail @unfinished(at) }
}

fn Book.unfinished(self, at: Size) -> Refusal {
  (kind, id) = (@sales[at].kind(), @sale_id(at))
  if @sales[at].stage is :open { :still_open(kind, id) } else { :still_in_doubt(kind, id) }
}

pub fn Book.sale_id(self, at: Size) -> SaleId { SaleId { day: @day, sale: at } }

pub fn Book.title(self, at: Size) -> Text { "{@sales[at].kind()} {@sale_id(at)}" }

pub fn Book.reference(self, sale: Size, part: Size) -> Reference {
  Reference { day: @day, sale, part }
}

// Returns the message that asks for a part's approval.
pub fn Book.request_for(self, reference: Reference) -> Request {
  sale = @sales[reference.sale]
  part = sale.parts[reference.part]
  match sale.kind() {
    :sale => :authorize(reference, part.card, part.amount)
    :refund => :refund(reference, sale.draws()[reference.part])
  }
}

pub fn Book.describe(self, reference: Reference) -> Text {
  sale = @sales[reference.sale]
  part = sale.parts[reference.part]
  "{reference} {part.card} {sale.signed(part.amount)}"
}

// Whether the processor has yet to acknowledge that this payment is to be taken, or given back.
pub spec fn Book.owes(self, reference: Reference, advice: Advice) -> Bool {
  part = @part(reference) else return false
  match advice {
    :confirm => part.stage is :approved and @sales[reference.sale].due == 0
    :reverse => part.stage is :reversing
  }
}

// Whether the till either has no such payment on any day, or is done with it and took no money.
pub spec fn Book.has_nothing_for(self, reference: Reference) -> Bool {
  part = if @closed_days.get(reference.day - 1) is some(sales) {
    sales.get(reference.sale)?.parts.get(reference.part)
  } else {
    @part(reference)
  }

  part?.stage is none | some(:declined | :reversed)
}

// Returns whether the till has this payment or refund part as confirmed, today or on a closed day.
pub fn Book.has_confirmed(self, reference: Reference) -> Bool {
  claim if reference.day != @day { result == not @has_nothing_for(reference) }

  sale = @sale(reference.sale_id()) else return false
  sale.parts.get(reference.part)?.stage == :confirmed
}

pub spec fn names_each_once(advices: [(Reference, Advice)]) -> Bool {
  every later in 0..advices.size {
    every earlier in 0..later { advices[earlier].0 != advices[later].0 }
  }
}

// Returns the confirmations and reversals of one sale that haven't been acknowledged.
pub fn Book.advices_owed(self, at: Size) -> List<(Reference, Advice)> {
  claim every reference: Reference {
    every advice: Advice {
      result.has((reference, advice)) == (reference.sale == at and @owes(reference, advice))
    }
  }

  claim names_each_once(result)

  var owed = List<(Reference, Advice)>()
  for part in 0..@sales[at].parts.size {
    invariant every reference: Reference {
      every advice: Advice {
        owed.has((reference, advice))
          == (reference.sale == at and reference.part < part and @owes(reference, advice))
      }
    }

    if @sales[at].advice_owed(part) is some(advice) { owed.push((@reference(at, part), advice)) }
  }

  owed
}

pub fn Book.all_advices_owed(self) -> List<(Reference, Advice)> {
  claim names_each_once(result)
  claim every reference: Reference {
    every advice: Advice { result.has((reference, advice)) == @owes(reference, advice) }
  }

  var owed = List<(Reference, Advice)>()
  for at in 0..@sales.size {
    invariant every reference: Reference {
      every advice: Advice {
        owed.has((reference, advice)) == (reference.sale < at and @owes(reference, advice))
      }
    }

    more = @advices_owed(at)
    owed.append(more)
  }

  owed
}

pub spec fn Book.counts_on(self, reference: Reference) -> Bool {
  @part(reference)?.stage is some(:requested | :approved)
}

// Returns this advice for each card that a bill is still counting on. They're what the bill newly
// owes when it's paid or canceled, since a card that it had given up on already had its reversal.
pub fn Book.advices_for_holds(self, at: Size, advice: Advice) -> List<(Reference, Advice)> {
  claim names_each_once(result)
  claim every reference: Reference {
    every kind: Advice {
      result.has((reference, kind))
        == (reference.sale == at and kind == advice and @counts_on(reference))
    }
  }

  var advices = List<(Reference, Advice)>()
  for position, part in @sales[at].parts {
    invariant names_each_once(advices) and every item in advices { item.0.part < position }
    invariant every reference: Reference {
      every kind: Advice {
        advices.has((reference, kind))
          == (reference.sale == at
            and reference.part < position
            and kind == advice
            and @counts_on(reference))
      }
    }

    if part.stage is :requested | :approved { advices.push((@reference(at, position), advice)) }
  }

  advices
}
