// Checks that the receipts, the till's journal and the processor agree, whatever has gone wrong.
import server/scenarios { run_command }
import /src/ids { Reference }
import /src/money { Money }
import /src/protocol { Request }
import ./shop { asked_for, requests_heard, run_till, statement_of, with_shop }

pub fn survives_faults(commands: Str) {
  with_shop(() => {
    run = simulate(() => run_till(commands))
    _ = audit(run.stdout, commands.count("sale"), 5)
  })
}

// Restarts the till until it's content, and then compares the first day's receipts with what the
// processor charged. `printed` is all the output so far, and every bill is for `total`. Any refund
// is for all of the first. Returns the positions of the sales and refunds that went through.
pub fn audit(take printed: Text, sale_count: Size, total: Money) -> List<Size> {
  for attempt in 0..=4 {
    restart = run_till("")
    printed += restart.stdout
    if restart.exit_code == 0 { break }
    expect restart.exit_code == 1 and attempt < 3  // A stubborn card ignores three reversals.
  }

  statement = statement_of(1)
  var charged = List.filled(sale_count, Money.units(0))
  for reference, charge in statement {
    charged[reference.sale] += match charge {
      :taken(amount) => amount
      :refunded(amount) => -amount
      :held(_) => panic("{reference} is still held")
    }
  }

  var sold = List<Size>()
  for at, amount in charged {
    (bill, refund) = ("RECEIPT 1-{at + 1}", "REFUND 1-{at + 1} OF 1-1")
    expect printed.count("{bill}\n") + printed.count("{refund}\n") <= 1
    expect has_receipt(printed, bill) == (amount == total)
    expect has_receipt(printed, refund) == (amount == -total)
    if amount != 0 {
      expect amount.abs() == total and not printed.contains(" 1-{at + 1}: canceled")
      sold.push(at)
    }
  }

  expect run_till("close").exit_code == 0
  audit_requests(statement.keys())
  sold
}

fn has_receipt(printed: Str, title: Str) -> Bool {
  printed.contains("{title}\n") or printed.contains("{title} (COPY)")
}

// The processor has heard no request twice, and none that the till has forgotten. Nor has it heard
// a reversal for a card that paid, which wouldn't show in its statement once the money is taken.
fn audit_requests(paid: [Reference]) {
  heard = requests_heard()
  asked = heard.filter_map(asked_for)
  saved = run_command("journal shop").stdout
  expect asked.size >= saved.count("\napproved") + saved.count("\ndeclined")
  expect Set.of(asked).size == asked.size
  for line in heard.filter_map(journal_line) { expect saved.lines().has(line) }
  for reference in paid { expect not heard.has(:advise(reference, :reverse)) }
}

// How the till's journal shows a request for approval.
fn journal_line(request: Request) -> Text? {
  match request {
    :authorize(reference, card, amount) => "requested  {reference} {card} {amount}"
    :refund(reference, draw) => "requested  {reference} {draw.card} -{draw.amount}"
    :advise(_, _) | :statement(_) | :reconcile(_) => none
  }
}
