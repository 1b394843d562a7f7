// Correcting the open bill's total.
import server/scenarios { main_host, run_command }
import /src/book { Stage }
import ./helpers/audit { audit, survives_faults }
import ./helpers/shop { Dollars, outcome_of, run_till, with_shop }

test "later cards, the receipt and refunds go by the latest total" with scenarios {
  with_shop(() => {
    first = run_till(
      "sale 30; card ann 10; total 45; card bob; sale 125; card declined;"
        + "total 12.5; total 12.50; card cat 13; resume; card cat; close"
    )
    expect first.stdout.trim() == """
      sale 1-1: 30.00 due
      1-1-1 ann 10.00: approved
      sale 1-1: 20.00 due
      sale 1-1: total corrected from 30.00 to 45.00
      sale 1-1: 35.00 due
      1-1-2 bob 35.00: approved
      1-1-1 ann 10.00: confirmed
      1-1-2 bob 35.00: confirmed
      --------------------------------
      RECEIPT 1-1
      ann                        10.00
      bob                        35.00
      TOTAL                      45.00
      --------------------------------
      sale 1-2: 125.00 due
      1-2-1 declined 125.00: declined
      sale 1-2: 125.00 due
      sale 1-2: total corrected from 125.00 to 12.50
      sale 1-2: 12.50 due
      sale 1-2: total corrected from 12.50 to 12.50
      sale 1-2: 12.50 due
      sale 1-2: 12.50 due
      1-2-2 cat 12.50: approved
      1-2-2 cat 12.50: confirmed
      --------------------------------
      RECEIPT 1-2
      cat                        12.50
      TOTAL                      12.50
      --------------------------------
      totals for day 1
        till: 57.50 in 3 payments
        processor: 57.50 in 3 payments
      0 differences
      day 1 closed
      """
    expect first.exit_code == 1
    expect first.stderr.lines() == ["till: line 9: only 12.50 is due"]

    second = run_till("total 50; refund 1-2 13; refund 1-1")
    expect second.stdout.trim() == """
      refund 2-1: 45.00 of sale 1-1
      2-1-1 bob -35.00: approved
      2-1-2 ann -10.00: approved
      2-1-1 bob -35.00: confirmed
      2-1-2 ann -10.00: confirmed
      --------------------------------
      REFUND 2-1 OF 1-1
      bob                       -35.00
      ann                       -10.00
      TOTAL                     -45.00
      --------------------------------
      """
    expect second.exit_code == 1
    expect second.stderr.lines()
      == ["till: line 1: no sale is open", "till: line 2: only 12.50 is left to refund"]
  })
}

test "a total of just what's been paid finishes the sale" with scenarios {
  with_shop(() => {
    result = run_till("sale 30; card ann 10; card declined 3; card bob 5; total 15; close")
    expect result.stdout.cut_text("15.00 due\n").1?.trim() == """
      sale 1-1: total corrected from 30.00 to 15.00
      1-1-1 ann 10.00: confirmed
      1-1-3 bob 5.00: confirmed
      --------------------------------
      RECEIPT 1-1
      ann                        10.00
      bob                         5.00
      TOTAL                      15.00
      --------------------------------
      totals for day 1
        till: 15.00 in 2 payments
        processor: 15.00 in 2 payments
      0 differences
      day 1 closed
      """
    expect result.exit_code == 0 and result.stderr == ""
  })
}

test "a total that's malformed or below what's been paid saves nothing, and pauses" with scenarios {
  (line, complaint, while_paused) = each(
    ("total", "expected sale AMOUNT", "expected sale AMOUNT"),
    (" total\t40 dollars", "expected sale AMOUNT", "expected sale AMOUNT"),
    ("total 0", "expected an amount", "expected an amount"),
    ("total 92233720368547758.08", "expected an amount", "expected an amount"),
    ("total 9.99", "10.00 is already paid", "sale 1-1 is paused"),
  )

  (result, stages) = outcome_of("sale 30\ncard ann 10\n{line}\ncard bob\n{line}\n")
  expect result.exit_code == 1 and stages == "began requested approved abandoned reversed"
  expect result.stderr.starts_with("till: line 3: {complaint}")
  expect result.stderr.contains("till: line 4: sale 1-1 is paused")
  expect result.stderr.contains("till: line 5: {while_paused}")
}

test "a restart goes by the corrections that were saved, as the journal shows" with scenarios {
  with_shop(() => {
    first = run_till("sale 20; card ann 5; total 25; total 18; card bob", "--cut-before confirmed")
    expect first.stdout.trim() == """
      sale 1-1: 20.00 due
      1-1-1 ann 5.00: approved
      sale 1-1: 15.00 due
      sale 1-1: total corrected from 20.00 to 25.00
      sale 1-1: 20.00 due
      sale 1-1: total corrected from 25.00 to 18.00
      sale 1-1: 13.00 due
      1-1-2 bob 13.00: approved
      """
    expect first.exit_code == 137 and first.stderr == ""

    second = run_till("sale 8; card cat 3; total 9", "--cut-before corrected")
    expect second.stdout.trim() == """
      sale 1-1: left unfinished, decided to confirm
      1-1-1 ann 5.00: confirmed
      1-1-2 bob 13.00: confirmed
      --------------------------------
      RECEIPT 1-1
      ann                         5.00
      bob                        13.00
      TOTAL                      18.00
      --------------------------------
      sale 1-2: 8.00 due
      1-2-1 cat 3.00: approved
      sale 1-2: 5.00 due
      """
    expect second.exit_code == 137 and second.stderr == ""

    third = run_till("sale 6; card dan 2; total 7; abandon; close")
    expect third.stdout.trim() == """
      sale 1-2: left unfinished, decided to cancel
      sale 1-2: canceled
      1-2-1 cat 3.00: reversed
      sale 1-3: 6.00 due
      1-3-1 dan 2.00: approved
      sale 1-3: 4.00 due
      sale 1-3: total corrected from 6.00 to 7.00
      sale 1-3: 5.00 due
      sale 1-3: canceled
      1-3-1 dan 2.00: reversed
      totals for day 1
        till: 18.00 in 2 payments
        processor: 18.00 in 2 payments
      0 differences
      day 1 closed
      """
    expect third.exit_code == 0 and third.stderr == ""

    journal = run_command("journal shop")
    expect journal.exit_code == 0
    expect journal.stdout.trim() == """
      began      sale 1-1 20.00
      requested  1-1-1 ann 5.00
      approved   1-1-1 ann 5.00
      corrected  sale 1-1 25.00
      corrected  sale 1-1 18.00
      requested  1-1-2 bob 13.00
      approved   1-1-2 bob 13.00
      confirmed  1-1-1 ann 5.00
      confirmed  1-1-2 bob 13.00
      printing   sale 1-1
      printed    sale 1-1
      began      sale 1-2 8.00
      requested  1-2-1 cat 3.00
      approved   1-2-1 cat 3.00
      abandoned  sale 1-2
      reversed   1-2-1 cat 3.00
      began      sale 1-3 6.00
      requested  1-3-1 dan 2.00
      approved   1-3-1 dan 2.00
      corrected  sale 1-3 7.00
      abandoned  sale 1-3
      reversed   1-3-1 dan 2.00
      closed     day 1
      """
  })
}

test "whatever fails, a corrected bill is charged its latest total, or not at all" with scenarios {
  survives_faults(each("sale 3; card ann 2; total 5; card bob", "sale 9; card ann 5; total 5"))
}

test "a bill that a correction paid stands just when that was saved before the power cut"
    with scenarios {
  stage = each(Stage.corrected, :confirmed, :printing, :printed)
  with_shop(() => {
    cut = run_till("sale 9; card ann 5; card stubborn; total 5", "--cut-before {stage.name}")
    expect cut.exit_code == 137
    main_host().power_loss()
    expect audit(cut.stdout, 1, 5).has(0) == (stage is not :corrected)
  })
}

type Move = sale | card(Dollars) | total(Dollars) | bad_total | resume | abandon
type Moves = List<Move> where it.size <= 30

test "corrections match a model that only counts what's been paid" (moves: Moves) with scenarios {
  var is_open = true, is_paused = false, total = 4, paid = 2
  var lines: List<Text> = ["sale 4", "card ann 2"], refused = List<Text>(), takings = 0
  for move in moves {
    (line, is_accepted) = match move {
      :sale => ("sale 4", not is_open)
      :card(dollars) =>
        ("card ann {dollars}", is_open and not is_paused and paid + dollars <= total)
      :total(dollars) => ("total {dollars}", is_open and not is_paused and paid <= dollars)
      :bad_total => ("total 3,00", false)
      :resume => ("resume", is_open)
      :abandon => ("abandon", is_open)
    }

    lines.push(line)
    if not is_accepted {
      refused.push("{lines.size}:")
      is_paused = true
      continue
    }

    is_paused = false
    match move {
      :sale => {
        total = 4
        paid = 0
      }
      :card(dollars) => paid += dollars
      :total(dollars) => total = dollars
      :bad_total | :resume | :abandon => {}
    }

    is_open = paid < total and move is not :abandon
    if paid == total { takings += total }
  }

  with_shop(() => {
    result = run_till(lines.join(";"))
    expect result.stderr.lines().map(line => "{line.words().list()[2]}") == refused
    close = run_till("close")
    expect close.exit_code == 0 and close.stdout.contains("processor: {takings}.00 in")
  })
}
