// Every reason for refusing a line. The cashier is told, and the till goes on to the next line.
import ./ids { Kind, SaleId }
import ./money { Money }

pub type Refusal =
  // The line can't be read.
  | cut_short
  | bad_command
  | bad_amount
  | bad_card_name
  | bad_sale_number
  // It doesn't suit the open bill.
  | no_open_sale
  | paused(SaleId)
  | more_than_due(Money)
  | less_than_paid(Money)
  // Another sale or refund has to be finished first.
  | still_open(Kind, SaleId)
  | still_in_doubt(Kind, SaleId)
  // The refund has nothing to draw on, or too little.
  | no_such_sale
  | card_did_not_pay
  | too_little_left(Money)
  // The processor left a close unanswered.
  | no_statement
  | hold_in_doubt

pub Refusal is Shown {
  fn text(self) -> LogLine {
    match self {
      :cut_short => "the line has no newline, so it may be cut short"
      :bad_command => "expected sale AMOUNT, card NAME [AMOUNT], total AMOUNT, resume, abandon, refund SALE [NAME] [AMOUNT] or close"
      :bad_amount => "expected an amount above zero, such as 12.50"
      :bad_card_name => "expected a card's name: a letter, and then letters, digits or dashes"
      :bad_sale_number => "expected a sale's number, such as 1-2"
      :no_open_sale => "no sale is open"
      :paused(id) => "sale {id} is paused: resume or abandon it"
      :more_than_due(due) => "only {due} is due"
      :less_than_paid(paid) => "{paid} is already paid"
      :still_open(kind, id) => "{kind} {id} is still open"
      :still_in_doubt(kind, id) => "{kind} {id} is still in doubt"
      :no_such_sale => "no such paid sale"
      :card_did_not_pay => "that card didn't pay this sale"
      :too_little_left(left) => "only {left} is left to refund"
      :no_statement => "the processor didn't send its totals"
      :hold_in_doubt => "a hold is still in doubt"
    }
  }
}
