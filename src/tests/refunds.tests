// Refunds: what they draw on, when they are refused, and how they survive faults and backups.
import server/scenarios { main_host, run_command, start_command, wait, write_file }
import /src/book { Stage }
import /src/money { Money }
import ./helpers/audit { audit }
import ./helpers/shop {
  Dollars, asked_for, journal_bytes, requests_heard, run_and_forget, run_till, statement_of,
  with_shop,
}

test "a sale is refunded from its latest payment backward, that day or a later one" with scenarios {
  with_shop(() => {
    first = run_till(
      "sale 30; card ann 10; card declined; card bob; refund 1-1 25; refund 1-1 5.01; close"
    )
    expect first.stdout.trim() == """
      sale 1-1: 30.00 due
      1-1-1 ann 10.00: approved
      sale 1-1: 20.00 due
      1-1-2 declined 20.00: declined
      sale 1-1: 20.00 due
      1-1-3 bob 20.00: approved
      1-1-1 ann 10.00: confirmed
      1-1-3 bob 20.00: confirmed
      --------------------------------
      RECEIPT 1-1
      ann                        10.00
      bob                        20.00
      TOTAL                      30.00
      --------------------------------
      refund 1-2: 25.00 of sale 1-1
      1-2-1 bob -20.00: approved
      1-2-2 ann -5.00: approved
      1-2-1 bob -20.00: confirmed
      1-2-2 ann -5.00: confirmed
      --------------------------------
      REFUND 1-2 OF 1-1
      bob                       -20.00
      ann                        -5.00
      TOTAL                     -25.00
      --------------------------------
      totals for day 1
        till: 30.00 in 2 payments, less 25.00 in 2 refunds, net 5.00
        processor: 30.00 in 2 payments, less 25.00 in 2 refunds, net 5.00
      0 differences
      day 1 closed
      """
    expect first.exit_code == 1
    expect first.stderr.lines() == ["till: line 6: only 5.00 is left to refund"]

    second = run_till("sale 4.75; card cat; refund 1-1 bob; refund 1-1; refund 1-1 0.01; close")
    expect second.stdout.trim() == """
      sale 2-1: 4.75 due
      2-1-1 cat 4.75: approved
      2-1-1 cat 4.75: confirmed
      --------------------------------
      RECEIPT 2-1
      cat                         4.75
      TOTAL                       4.75
      --------------------------------
      refund 2-2: 5.00 of sale 1-1
      2-2-1 ann -5.00: approved
      2-2-1 ann -5.00: confirmed
      --------------------------------
      REFUND 2-2 OF 1-1
      ann                        -5.00
      TOTAL                      -5.00
      --------------------------------
      totals for day 2
        till: 4.75 in 1 payment, less 5.00 in 1 refund, net -0.25
        processor: 4.75 in 1 payment, less 5.00 in 1 refund, net -0.25
      0 differences
      day 2 closed
      """
    expect second.exit_code == 1
    expect second.stderr.lines()
      == ["till: line 3: only 0.00 is left to refund", "till: line 5: only 0.00 is left to refund"]
  })
}

test "a refund needs a paid sale, a card that paid it, and no open bill" with scenarios {
  with_shop(() => {
    result = run_till(
      "sale 12; card ann 3; card bob 5; card ann; sale 2; refund 1-1; card cat 1; abandon;"
        + "refund 1-2; refund 1-1 cat; refund 1-1 0; refund 1-1 ann 6; refund 1-3"
    )
    expect result.stdout.trim() == """
      sale 1-1: 12.00 due
      1-1-1 ann 3.00: approved
      sale 1-1: 9.00 due
      1-1-2 bob 5.00: approved
      sale 1-1: 4.00 due
      1-1-3 ann 4.00: approved
      1-1-1 ann 3.00: confirmed
      1-1-2 bob 5.00: confirmed
      1-1-3 ann 4.00: confirmed
      --------------------------------
      RECEIPT 1-1
      ann                         3.00
      bob                         5.00
      ann                         4.00
      TOTAL                      12.00
      --------------------------------
      sale 1-2: 2.00 due
      sale 1-2: canceled
      refund 1-3: 6.00 of sale 1-1
      1-3-1 ann -4.00: approved
      1-3-2 ann -2.00: approved
      1-3-1 ann -4.00: confirmed
      1-3-2 ann -2.00: confirmed
      --------------------------------
      REFUND 1-3 OF 1-1
      ann                        -4.00
      ann                        -2.00
      TOTAL                      -6.00
      --------------------------------
      """
    expect result.exit_code == 1
    expect result.stderr.lines() == [
      "till: line 6: sale 1-2 is still open",
      "till: line 7: sale 1-2 is paused: resume or abandon it",
      "till: line 9: no such paid sale",
      "till: line 10: that card didn't pay this sale",
      "till: line 11: expected an amount above zero, such as 12.50",
      "till: line 13: no such paid sale",
    ]
  })
}

test "a refused refund saves nothing, sends nothing and pauses any open bill" with scenarios {
  with_shop(() => {
    _ = run_till("sale 5; card declined; card ann; sale 7; abandon")
    expect run_till("").exit_code == 0  // A start cuts off the room that the last run had reserved.
    journals = (journal_bytes("shop/till.0"), journal_bytes("shop/processor.0"))
    refusals: List<(Text, Text)> = [
      ("", "expected sale AMOUNT"),
      ("1-1 ann 1 1", "expected sale AMOUNT"),
      ("1-1-2", "expected a sale's number"),
      ("1-1 -1", "expected an amount"),
      ("1-1 ann ann", "expected an amount"),
      ("1-1 1 ann", "expected a card's name"),
      ("0-1", "no such paid sale"),
      ("1-2", "no such paid sale"),
      ("1-3", "no such paid sale"),
      ("2-1 bob 9", "no such paid sale"),
      ("1-1 declined 9", "that card didn't pay this sale"),
      ("1-1 92233720368547758.07", "only 5.00 is left to refund"),
    ]

    for (words, complaint) in refusals {
      result = run_till("refund {words}")
      expect result.exit_code == 1 and result.stdout == ""
      expect result.stderr.starts_with("till: line 1: {complaint}")
    }

    expect run_command("run shop", input: "refund 1-1").stderr.contains("no newline")
    expect (journal_bytes("shop/till.0"), journal_bytes("shop/processor.0")) == journals
    expect run_till("sale 3; refund 9-9; card bob 1; sale 4; refund 1-1; card bob").stderr.trim()
      == """
        till: line 2: sale 1-3 is still open
        till: line 3: sale 1-3 is paused: resume or abandon it
        till: line 4: sale 1-3 is still open
        till: line 5: sale 1-3 is still open
        till: line 6: sale 1-3 is paused: resume or abandon it
        """
  })
}

test "a declined part cancels the refund, and the money can be refunded later" with scenarios {
  with_shop(() => {
    result = run_till(
      "sale 9; card ann 2; card refund-declined 3; card bob; refund 1-1; refund 1-1 bob; close",
      "--timeout 500ms",
    )
    expect result.stdout.trim() == """
      sale 1-1: 9.00 due
      1-1-1 ann 2.00: approved
      sale 1-1: 7.00 due
      1-1-2 refund-declined 3.00: approved
      sale 1-1: 4.00 due
      1-1-3 bob 4.00: approved
      1-1-1 ann 2.00: confirmed
      1-1-2 refund-declined 3.00: confirmed
      1-1-3 bob 4.00: confirmed
      --------------------------------
      RECEIPT 1-1
      ann                         2.00
      refund-declined             3.00
      bob                         4.00
      TOTAL                       9.00
      --------------------------------
      refund 1-2: 9.00 of sale 1-1
      1-2-1 bob -4.00: approved
      1-2-2 refund-declined -3.00: declined
      refund 1-2: canceled
      1-2-1 bob -4.00: reversed
      refund 1-3: 4.00 of sale 1-1
      1-3-1 bob -4.00: approved
      1-3-1 bob -4.00: confirmed
      --------------------------------
      REFUND 1-3 OF 1-1
      bob                        -4.00
      TOTAL                      -4.00
      --------------------------------
      totals for day 1
        till: 9.00 in 3 payments, less 4.00 in 1 refund, net 5.00
        processor: 9.00 in 3 payments, less 4.00 in 1 refund, net 5.00
      0 differences
      day 1 closed
      """
    expect result.exit_code == 0 and result.stderr == ""
  })
}

test "no part is asked after one that's unanswered, as the journal shows" with scenarios {
  card = each("refund-lost", "refund-silent", "refund-late")
  with_shop(() => {
    expect run_till("sale 9; card ann 2; card {card} 3; card bob; close").exit_code == 0
    expect run_till("refund 1-1; refund 1-1 ann 1; close").exit_code == 0
    expect run_command("journal shop").stdout.cut_text("day 1\n").1?.trim() == """
      began      refund 2-1 9.00 of sale 1-1
      requested  2-1-1 bob -4.00
      approved   2-1-1 bob -4.00
      requested  2-1-2 {card} -3.00
      unanswered 2-1-2 {card} -3.00
      abandoned  refund 2-1
      reversed   2-1-1 bob -4.00
      reversed   2-1-2 {card} -3.00
      began      refund 2-2 1.00 of sale 1-1
      requested  2-2-1 ann -1.00
      approved   2-2-1 ann -1.00
      confirmed  2-2-1 ann -1.00
      printing   refund 2-2
      printed    refund 2-2
      closed     day 2
      """
  })
}

test "a lost, a silent and a late refund are each canceled and reversed" with scenarios {
  with_shop(() => {
    result = run_till(
      "sale 9; card refund-lost 2; card declined; card refund-silent 3; card refund-late;"
        + "refund 1-1; refund 1-1 refund-silent; refund 1-1 refund-lost 1; close",
      "--timeout 500ms",
    )
    expect result.exit_code == 0
    expect result.stdout.trim() == """
      sale 1-1: 9.00 due
      1-1-1 refund-lost 2.00: approved
      sale 1-1: 7.00 due
      1-1-2 declined 7.00: declined
      sale 1-1: 7.00 due
      1-1-3 refund-silent 3.00: approved
      sale 1-1: 4.00 due
      1-1-4 refund-late 4.00: approved
      1-1-1 refund-lost 2.00: confirmed
      1-1-3 refund-silent 3.00: confirmed
      1-1-4 refund-late 4.00: confirmed
      --------------------------------
      RECEIPT 1-1
      refund-lost                 2.00
      refund-silent               3.00
      refund-late                 4.00
      TOTAL                       9.00
      --------------------------------
      refund 1-2: 9.00 of sale 1-1
      1-2-1 refund-late -4.00: no answer
      refund 1-2: canceled
      1-2-1 refund-late -4.00: reversed
      refund 1-3: 3.00 of sale 1-1
      1-3-1 refund-silent -3.00: no answer
      refund 1-3: canceled
      1-3-1 refund-silent -3.00: reversed
      refund 1-4: 1.00 of sale 1-1
      1-4-1 refund-lost -1.00: no answer
      refund 1-4: canceled
      1-4-1 refund-lost -1.00: reversed
      totals for day 1
        till: 9.00 in 3 payments
        processor: 9.00 in 3 payments
      0 differences
      day 1 closed
      """

    journal = run_command("journal shop")
    expect journal.exit_code == 0
    expect journal.stdout.trim() == """
      began      sale 1-1 9.00
      requested  1-1-1 refund-lost 2.00
      approved   1-1-1 refund-lost 2.00
      requested  1-1-2 declined 7.00
      declined   1-1-2 declined 7.00
      requested  1-1-3 refund-silent 3.00
      approved   1-1-3 refund-silent 3.00
      requested  1-1-4 refund-late 4.00
      approved   1-1-4 refund-late 4.00
      confirmed  1-1-1 refund-lost 2.00
      confirmed  1-1-3 refund-silent 3.00
      confirmed  1-1-4 refund-late 4.00
      printing   sale 1-1
      printed    sale 1-1
      began      refund 1-2 9.00 of sale 1-1
      requested  1-2-1 refund-late -4.00
      unanswered 1-2-1 refund-late -4.00
      abandoned  refund 1-2
      reversed   1-2-1 refund-late -4.00
      began      refund 1-3 3.00 of sale 1-1
      requested  1-3-1 refund-silent -3.00
      unanswered 1-3-1 refund-silent -3.00
      abandoned  refund 1-3
      reversed   1-3-1 refund-silent -3.00
      began      refund 1-4 1.00 of sale 1-1
      requested  1-4-1 refund-lost -1.00
      unanswered 1-4-1 refund-lost -1.00
      abandoned  refund 1-4
      reversed   1-4-1 refund-lost -1.00
      closed     day 1
      """
  })
}

test "a refund in doubt keeps the day open, and a restart decides as for a sale" with scenarios {
  with_shop(() => {
    first = run_till(
      "sale 9; card refund-stubborn 4; card bob; refund 1-1; refund 1-1 bob; close; close; close",
      "--timeout 500ms",
    )
    expect first.stdout.trim() == """
      sale 1-1: 9.00 due
      1-1-1 refund-stubborn 4.00: approved
      sale 1-1: 5.00 due
      1-1-2 bob 5.00: approved
      1-1-1 refund-stubborn 4.00: confirmed
      1-1-2 bob 5.00: confirmed
      --------------------------------
      RECEIPT 1-1
      refund-stubborn             4.00
      bob                         5.00
      TOTAL                       9.00
      --------------------------------
      refund 1-2: 9.00 of sale 1-1
      1-2-1 bob -5.00: approved
      1-2-2 refund-stubborn -4.00: no answer
      refund 1-2: canceled
      1-2-1 bob -5.00: reversed
      1-2-2 refund-stubborn -4.00: in doubt, will reverse it again
      1-2-2 refund-stubborn -4.00: in doubt, will reverse it again
      1-2-2 refund-stubborn -4.00: in doubt, will reverse it again
      1-2-2 refund-stubborn -4.00: reversed
      totals for day 1
        till: 9.00 in 2 payments
        processor: 9.00 in 2 payments
      0 differences
      day 1 closed
      """
    expect first.exit_code == 1
    expect first.stderr.lines() == [
      "till: line 5: refund 1-2 is still in doubt",
      "till: line 6: refund 1-2 is still in doubt",
      "till: line 7: refund 1-2 is still in doubt",
    ]

    second = run_till("refund 1-1 bob 2", "--cut-before approved")
    expect second.stdout.trim() == """
      refund 2-1: 2.00 of sale 1-1
      """
    expect second.exit_code == 137 and second.stderr == ""

    third = run_till("refund 1-1 bob", "--cut-before printed")
    expect third.stdout.trim() == """
      refund 2-1: left unfinished, decided to cancel
      refund 2-1: canceled
      2-1-1 bob -2.00: reversed
      refund 2-2: 5.00 of sale 1-1
      2-2-1 bob -5.00: approved
      2-2-1 bob -5.00: confirmed
      --------------------------------
      REFUND 2-2 OF 1-1
      bob                        -5.00
      TOTAL                      -5.00
      --------------------------------
      """
    expect third.exit_code == 137 and third.stderr == ""

    fourth = run_till("close")
    expect fourth.stdout.trim() == """
      refund 2-2: left unfinished, decided to reprint
      --------------------------------
      REFUND 2-2 OF 1-1 (COPY)
      bob                        -5.00
      TOTAL                      -5.00
      --------------------------------
      totals for day 2
        till: 0.00 in 0 payments, less 5.00 in 1 refund, net -5.00
        processor: 0.00 in 0 payments, less 5.00 in 1 refund, net -5.00
      0 differences
      day 2 closed
      """
    expect fourth.exit_code == 0 and fourth.stderr == ""
  })
}

test "a refund in doubt is retried, and only holds up refunds of its own sale" with scenarios {
  with_shop(() => {
    first = run_till("sale 5; card refund-stubborn; sale 7; card ann; refund 1-1; refund 1-2")
    expect first.exit_code == 1 and first.stderr == ""
    expect first.stdout.contains("REFUND 1-4 OF 1-2\n")
    expect first.stdout.ends_with("refund 1-3: in doubt until the next start\n")

    process = start_command("run shop")
    wait(1m)
    process.close_input()
    expect process.wait_for_exit(1s) == 0
    expect process.stdout().ends_with("1-3-1 refund-stubborn -5.00: reversed\n")
  })
}

test "whatever fails, a refund is given in full with a receipt, or not at all" with scenarios {
  card = each("ann", "refund-late")
  with_shop(() => {
    sale = run_till("sale 5; card {card} 2; card bob")
    refund = simulate(() => run_till("refund 1-1"))

    // Whatever became of that one, the money is only given back once.
    again = run_till("refund 1-1")
    given = audit(sale.stdout + refund.stdout + again.stdout, 3, 5)
    expect given.size == if card == "ann" { 2 } else { 1 }
  })
}

test "a refund stands just when its last approval was saved before the power cut" with scenarios {
  stage = each(Stage.began, :requested, :approved, :confirmed, :printing, :printed)
  with_shop(() => {
    sale = run_till("sale 5; card ann 2; card bob")
    cut = run_till("refund 1-1", "--cut-before {stage.name}")
    expect cut.exit_code == 137
    main_host().power_loss()
    expect audit(sale.stdout + cut.stdout, 2, 5).has(1)
      == (stage is :confirmed | :printing | :printed)
  })
}

test "a refund that the backup lacks isn't given again, or undone by a reversal" with scenarios {
  with_shop(() => {
    _ = run_till("sale 5; card ann; close")
    run_and_forget("till", "refund 1-1 3")
    result = run_till("sale 1; card lost; abandon; refund 1-1; refund 1-1 2; close")
    expect result.stdout.contains("2-1-1 lost 1.00: reversed")
    expect result.stdout.contains("2-2-1 ann -5.00: declined")
    expect result.stdout.lines().last_items(5) == [
      "  till: 0.00 in 0 payments, less 2.00 in 1 refund, net -2.00",
      "  processor: 0.00 in 0 payments, less 5.00 in 2 refunds, net -5.00",
      "1 difference",
      "  2-1-1: till has nothing, processor refunded 3.00",
      "day 2 closed",
    ]
  })
}

test "another folder's journal doesn't refund its card from this folder's payment" with scenarios {
  with_shop(() => {
    expect run_command("run other", input: "sale 30\ncard ann\n").exit_code == 0
    expect run_till("sale 30; card bob").exit_code == 0
    write_file("shop/till.0", journal_bytes("other/till.0"))
    expect run_till("refund 1-1").stdout.lines()
      == ["refund 1-2: 30.00 of sale 1-1", "1-2-1 ann -30.00: declined", "refund 1-2: canceled"]
    expect statement_of(1).values() == [:taken(30)]
  })
}

type Mishap = refund(Dollars, cut_before: Stage?) | close | restore(backup: u8)
type Mishaps = List<Mishap> where it.size <= 10

// Returns what the processor has refunded to a card, or holds for it, on these first days.
fn refunded_to(card: Str, days: Size) -> Money {
  heard = requests_heard()
  var total: Money = 0
  for day in 1..=days {
    for reference, charge in statement_of(day) {
      // Only the first request under a number can have been approved.
      request =
        heard.first_where(other => asked_for(other) == reference) else panic("it wasn't asked for")
      if request is :refund(_, draw) and draw.card == card {
        total += match charge {
          :refunded(amount) => amount
          :held(amount) => -amount
          :taken(_) => panic("a refund charged the card")
        }
      }
    }
  }

  total
}

test "no card gets back more than it paid, whichever backups are restored" (mishaps: Mishaps)
    with scenarios {
  with_shop(() => {
    _ = run_till("sale 3; card ann 1; card bob")
    var backups = List<List<u8>>()
    for mishap in mishaps {
      backups.push(journal_bytes("shop/till.0"))
      match mishap {
        :refund(dollars, stage) =>
          _ = run_till("refund 1-1 {dollars}", stage.map(cut => "--cut-before {cut.name}") else "")
        :close => _ = run_till("close")
        :restore(backup) => write_file("shop/till.0", backups[backup % backups.size])
      }
    }

    days = 1 + mishaps.count(mishap => mishap is :close)
    expect refunded_to("ann", days) <= 1 and refunded_to("bob", days) <= 2
  })
}

table Payer | card: Str {
  ann       | "ann"
  bob       | "bob"
  fussy     | "refund-declined"
}

type Payments = List<(Payer, Dollars)> where 1 <= it.size <= 4
type Errand = buy(Payments) | give_back(bill: u8, Payer?, Dollars?) | close
type Errands = List<Errand> where it.size <= 15

// The model keeps each dollar that hasn't been refunded as a coin, in the order they were paid.
data Coin { part: Size, payer: Payer }

test "refunds match a model that hands back one coin at a time" (first: Payments, errands: Errands)
    with scenarios {
  var bills = List<(Text, List<Coin>)>(), day = 1, number = 0
  var lines = List<Text>(), confirmed = List<Text>(), complaints = ""
  for errand in [Errand.buy(first)] + errands {
    match errand {
      :buy(payments) => {
        var coins = List<Coin>()
        lines.push("sale {payments.sum(payment => payment.1)}")
        for part, (payer, dollars) in payments {
          lines.push("card {payer.card} {dollars}")
          coins.grow_by(dollars, Coin { part, payer })
        }

        number += 1
        bills.push(("{day}-{number}", coins))
      }
      :give_back(pick, payer, dollars) => {
        edit bill = bills[pick % bills.size]
        lines.push("refund {bill.0} {payer?.card else ""} {dollars.map(n => "{n}") else ""}")
        left = bill.1.filter(coin => payer is none or payer == coin.payer)
        if left.size < (dollars else 1) {
          complaints += "{lines.size}:"
          continue
        }

        number += 1
        given = left.last_items(dollars else left.size).reversed()
        if given.any(coin => coin.payer is :fussy) { continue }
        for coin in given {
          _ = bill.1.remove(bill.1.find(coin) else panic("it was left"))
        }

        for at, coins in given.chunks_by(coin => coin.part) {
          confirmed.push(
            "{day}-{number}-{at + 1} {coins[0].payer.card} -{coins.size}.00: confirmed"
          )
        }
      }
      :close => {
        lines.push("close")
        day += 1
        number = 0
      }
    }
  }

  with_shop(() => {
    result = run_till(lines.join(";") + "; close")
    expect result.stdout.lines()
        .filter(line => line.contains(" -") and line.ends_with(": confirmed"))
        .join("\n")
      == confirmed.join("\n")
    expect result.stderr.lines().map(line => line.words().list()[2]).join("") == complaints
  })
}
