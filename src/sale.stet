// One bill, the cards that pay it, and the steps that take it from stage to stage. A refund goes
// through the same steps, so it's a Sale too, and is "paid" once all its parts are approved.
import bytes { Bytes }
import ./card { Card }
import ./ids { Kind, SaleId }
import ./money { Amount, Money }
import ./protocol { Advice, Draw }
import ./refusal { Refusal }

pub type PartStage =
  | requested  // The request may have been sent, and has no answer yet.
  | declined
  | approved   // The processor is holding the money.
  | confirmed  // The processor has acknowledged that the money is to be taken.
  | reversing  // The card may be charged, and mustn't be.
  | reversed   // The processor has acknowledged the reversal.

// One card's share of a bill.
pub data Part { card: Card, amount: Amount, stage: PartStage }

// Returns whether this part counts toward the bill.
pub fn Part.pays(self) -> Bool { @stage is :approved | :confirmed }

pub table SaleStage | is_paid: Bool {
  open              | false
  canceled          | false
  paid              | true
  printing          | true  // The receipt may or may not have come out.
  printed           | true
}

// What can happen to a sale. Each one is saved in the journal.
pub type Step =
  | requested(card: Card, amount: Amount)
  | approved(part: Size)
  | declined(part: Size)
  | unanswered(part: Size)
  | confirmed(part: Size)
  | reversed(part: Size)
  | abandoned
  | printing
  | printed
  | corrected(total: Amount)

pub Step is Bytes

// A step that the sale isn't ready for. No line of the cashier's can lead to one, so it isn't a
// Refusal: it means a bug in the till, or a journal that makes no sense.
pub data OutOfOrder {}

pub OutOfOrder is Shown {
  fn text(self) -> LogLine { "the sale isn't at that stage" }
}

spec fn share(part: Part) -> Int {
  if part.stage is :approved | :confirmed { part.amount.units } else { 0 }
}

// What a refund gives back, and of which sale. Each draw becomes one part, in this order.
pub data Refund { of: SaleId, draws: List<Draw> }

pub type Sale {
  pub readonly total: Amount,
  pub readonly due: Money,
  pub readonly parts: List<Part>,
  pub readonly stage: SaleStage,
  pub readonly refund: Refund?,
}
  // The cards never pay more than the bill, and it's paid just when they pay exactly its total.
  claim @due >= 0 and @due.units + @parts.sum(part => share(part)) == @total.units
  claim @stage.is_paid == (@due == 0)

  // Nobody pays toward an abandoned bill.
  claim if @stage is :canceled {
    every part in @parts { part.stage is :declined | :reversing | :reversed }
  }

  // No money is taken until the whole bill is paid.
  claim every part in @parts {
    if part.stage is :confirmed { @stage.is_paid }
  }

  // Only the latest card of an open bill can be waiting for an answer.
  claim every at, part in @parts {
    if part.stage is :requested {
      at == @parts.size - 1 and @stage is :open and part.amount <= @due
    }
  }

  // A refund's parts are the ones that it began with.
  claim if @refund is some(refund) {
    @parts.size <= refund.draws.size and every at, part in @parts {
      part.card == refund.draws[at].card and part.amount == refund.draws[at].amount
    }
  }

pub fn Sale.new(total: Amount, take refund: Refund? = none) -> Sale {
  Sale { total, due: total, parts: [], stage: :open, refund }
}

pub fn Sale.kind(self) -> Kind {
  if @refund is none { :sale } else { :refund }
}

// Returns one of this sale's amounts as it's shown.
pub fn Sale.signed(self, amount: Amount) -> Money {
  if @refund is none { amount } else { -amount }
}

pub fn Sale.draws(self) -> [Draw] {
  if @refund is some(refund) { refund.draws } else { [] }
}

// Returns the part that a refund has to ask for next. There's none after one that wasn't approved.
pub fn Sale.next_draw(self) -> Draw? {
  if @stage is :open and @parts.last()?.stage is none | some(:approved) {
    @draws().get(@parts.size)
  } else {
    none
  }
}

fn Sale.has_part_in(self, at: Size, stage: PartStage) -> Bool {
  at < @parts.size and @parts[at].stage == stage
}

fn Sale.is_ready_for(self, step: Step) -> Bool {
  match step {
    :requested(card, amount) if @refund is not none =>
      @next_draw() is some(draw) and draw.card == card and draw.amount == amount
    :corrected(_) if @refund is not none => false
    :requested(_, _) | :corrected(_) => @stage is :open and @parts.last()?.stage != :requested
    :approved(at) | :declined(at) | :unanswered(at) => @has_part_in(at, :requested)
    :confirmed(at) => @stage.is_paid and @has_part_in(at, :approved)
    :reversed(at) => @has_part_in(at, :reversing)
    :abandoned => @stage is :open
    :printing => @stage is :paid
    :printed => @stage is :printing
  }
}

// This is the only way that a sale changes, whether it's live or read back from the journal.
pub fn Sale.apply(edit self, step: Step) {
  claim if fails { self == old self }

  // No card is forgotten, and no amount changes but a total that's corrected.
  claim @refund == old @refund and @parts.size >= old @parts.size
  claim every at, was in old @parts { @parts[at].amount == was.amount }
  claim @total == if succeeds and step is :corrected(total) { total } else { old @total }

  // A request with no answer is reversed, and only an acknowledgment ends that.
  claim if succeeds and step is :unanswered(at) { @parts[at].stage is :reversing }
  claim every at, was in old @parts {
    if was.stage is :reversing and step != :reversed(at) { @parts[at].stage is :reversing }
  }

  // A part only reaches a stage that stands for an answer by the step that records that answer.
  claim every at, part in @parts {
    if (old @parts).get(at)?.stage != part.stage {
      match part.stage {
        :requested => step == :requested(part.card, part.amount) and at == old @parts.size
        :approved => step == :approved(at)
        :declined => step == :declined(at)
        :confirmed => step == :confirmed(at)
        :reversing => step == :unanswered(at) or step is :abandoned
        :reversed => step == :reversed(at)
      }
    }
  }

  // An open bill can always be abandoned, which reverses every part that may have been approved.
  claim if step is :abandoned and old @stage is :open {
    succeeds and @stage is :canceled and every at, was in old @parts {
      if was.stage is :requested | :approved { @parts[at].stage is :reversing }
    }
  }

  // A correction keeps every card, and is only for an open bill that they haven't paid more than.
  claim if step is :corrected(total) {
    @parts == old @parts
      and succeeds
        == (old @stage is :open
          and @refund is none
          and not @has_part(:requested)
          and @parts.sum(part => share(part)) <= total.units)
  }

  // Paying and canceling are final, so the processor is never told one thing and then the other.
  claim if old @stage is :canceled { @stage is :canceled }
  claim if old @stage.is_paid {
    @stage.is_paid and every at, was in old @parts { share(@parts[at]) == share(was) }
  }

  if not @is_ready_for(step) { fail OutOfOrder {} }
  match step {
    :requested(card, amount) => {
      if amount > @due { fail Refusal.more_than_due(@due) }
      @parts.push(Part { card, amount, stage: :requested })
    }
    :approved(at) => {
      @parts[at].stage = :approved
      @due -= @parts[at].amount
      if @due == 0 { @stage = :paid }
    }
    :declined(at) => @parts[at].stage = :declined
    :unanswered(at) => @parts[at].stage = :reversing
    :confirmed(at) => @parts[at].stage = :confirmed
    :reversed(at) => @parts[at].stage = :reversed
    :abandoned => {
      @parts = @parts.map(part => part.abandoned())
      @due = @total
      @stage = :canceled
    }
    :printing => @stage = :printing
    :printed => @stage = :printed
    :corrected(total) => {
      paid = @total - @due
      if total < paid { fail Refusal.less_than_paid(paid) }
      @total = total
      @due = total - paid
      if @due == 0 { @stage = :paid }
    }
  }
}

// Lets a claim say what `apply` does. Returns none if the step is refused.
pub fn Sale.after(self, step: Step) -> Sale? {
  var sale = self
  sale.apply(step) catch _ { return none }
  sale
}

fn Part.abandoned(self) -> Part {
  Part { ..self, stage: if @stage is :requested | :approved { :reversing } else { @stage } }
}

// Returns what the processor still has to be told about a part.
pub fn Sale.advice_owed(self, at: Size) -> Advice? {
  require at < @parts.size

  // Money is only taken for a bill that's fully paid, and what pays a bill is never given back.
  claim if result == :confirm { @due == 0 and share(@parts[at]) > 0 }
  claim if result == :reverse { share(@parts[at]) == 0 }

  match @parts[at].stage {
    :approved => if @stage.is_paid { :confirm } else { none }
    :reversing => :reverse
    :requested | :declined | :confirmed | :reversed => none
  }
}

// Returns whether the processor may hold money that it hasn't agreed to take or to give back.
pub fn Sale.is_in_doubt(self) -> Bool {
  @parts.any(part => part.stage is :requested | :approved | :reversing)
}

// What a sale that was interrupted needs. A sale that's confirmed also gets any receipt it lacks.
pub type Recovery =
  | cancel
  | confirm
  | reprint
  | reverse  // The sale stands, but a card that was tried along the way may be charged.

spec fn Sale.has_part(self, stage: PartStage) -> Bool {
  any part in @parts { part.stage == stage }
}

// Decides what to do with this sale on a restart. Returns none if it's finished.
pub fn Sale.recovery(self) -> Recovery? {
  // A customer who has paid never loses the sale, and one who hasn't is never charged or given a
  // receipt.
  claim if result is some(recovery) { (recovery is :cancel) == (@due > 0) }

  // A paid sale's money comes first, then its receipt, and then any card that was given up on.
  claim (result == :confirm) == (@due == 0 and @has_part(:approved))
  claim (result == :reprint) == (@stage is :paid | :printing and not @has_part(:approved))
  claim (result == :reverse)
    == (@stage is :printed and not @has_part(:approved) and @has_part(:reversing))

  // A sale is left alone only once every card's fate is agreed, and any receipt is out.
  claim (result is none)
    == (@stage is :canceled | :printed
      and every part in @parts { part.stage is :declined | :confirmed | :reversed })

  if not @stage.is_paid {
    return if @stage is :open or @is_in_doubt() { :cancel } else { none }
  }

  if @parts.any(part => part.stage is :approved) { return :confirm }
  if @stage is not :printed { return :reprint }
  if @is_in_doubt() { :reverse } else { none }
}
