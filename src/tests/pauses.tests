// Refused lines, and how they pause the open bill.
import server/scenarios { start_command, wait }
import ./helpers/shop { asked_for, requests_heard, run_till, saved_stages, with_shop }

test "a line that's refused changes no bill, and the till goes on" with scenarios {
  with_shop(() => {
    result = run_till(
      "card ann; sale 0; sale 5; sale 6; resume; card 4111; resume; card ann 6; pay; resume;"
        + "card ann; abandon"
    )
    expect result.exit_code == 1
    expect result.stdout.contains("1-1-1 ann 5.00: confirmed")
    expect result.stderr.trim() == """
      till: line 1: no sale is open
      till: line 2: expected an amount above zero, such as 12.50
      till: line 4: sale 1-1 is still open
      till: line 6: expected a card's name: a letter, and then letters, digits or dashes
      till: line 8: only 5.00 is due
      till: line 9: expected sale AMOUNT, card NAME [AMOUNT], total AMOUNT, resume, abandon, refund SALE [NAME] [AMOUNT] or close
      till: line 12: no sale is open
      """
  })
}

test "the next customer's card doesn't pay the bill that a refused sale left open" with scenarios {
  with_shop(() => {
    result =
      run_till("sale 50; card declined; sale 5; card bob; card bob 5; abandon; sale 5; card bob")
    expect result.stdout.trim() == """
      sale 1-1: 50.00 due
      1-1-1 declined 50.00: declined
      sale 1-1: 50.00 due
      sale 1-1: canceled
      sale 1-2: 5.00 due
      1-2-1 bob 5.00: approved
      1-2-1 bob 5.00: confirmed
      --------------------------------
      RECEIPT 1-2
      bob                         5.00
      TOTAL                       5.00
      --------------------------------
      """
    expect result.exit_code == 1
    expect result.stderr.trim() == """
      till: line 3: sale 1-1 is still open
      till: line 4: sale 1-1 is paused: resume or abandon it
      till: line 5: sale 1-1 is paused: resume or abandon it
      """
  })
}

test "resume ends a pause and says what's due, if a bill is open" with scenarios {
  with_shop(() => {
    result = run_till(
      "sale 50; card ann 20; sale 5,00; card bob; resume; card cat 31; resume; card cat; resume"
    )
    expect result.stdout.trim() == """
      sale 1-1: 50.00 due
      1-1-1 ann 20.00: approved
      sale 1-1: 30.00 due
      sale 1-1: 30.00 due
      sale 1-1: 30.00 due
      1-1-2 cat 30.00: approved
      1-1-1 ann 20.00: confirmed
      1-1-2 cat 30.00: confirmed
      --------------------------------
      RECEIPT 1-1
      ann                        20.00
      cat                        30.00
      TOTAL                      50.00
      --------------------------------
      """
    expect result.exit_code == 1
    expect result.stderr.trim() == """
      till: line 3: expected an amount above zero, such as 12.50
      till: line 4: sale 1-1 is paused: resume or abandon it
      till: line 6: only 30.00 is due
      till: line 9: no sale is open
      """
  })
}

test "after a mistyped total, the next card doesn't pay the old amount" with scenarios {
  with_shop(() => {
    result = run_till(
      "sale 30; card ann 10; Total 15; card bob; resume; total 15;; card declined; card bob"
    )
    expect result.stdout.trim() == """
      sale 1-1: 30.00 due
      1-1-1 ann 10.00: approved
      sale 1-1: 20.00 due
      sale 1-1: 20.00 due
      sale 1-1: total corrected from 30.00 to 15.00
      sale 1-1: 5.00 due
      1-1-2 declined 5.00: declined
      sale 1-1: 5.00 due
      1-1-3 bob 5.00: approved
      1-1-1 ann 10.00: confirmed
      1-1-3 bob 5.00: confirmed
      --------------------------------
      RECEIPT 1-1
      ann                        10.00
      bob                         5.00
      TOTAL                      15.00
      --------------------------------
      """
    expect result.exit_code == 1
    expect result.stderr.starts_with("till: line 3: expected sale AMOUNT")
    expect result.stderr.lines()[1..] == ["till: line 4: sale 1-1 is paused: resume or abandon it"]
  })
}

test "a refused total pauses the bill, and a good one doesn't resume it" with scenarios {
  with_shop(() => {
    result =
      run_till("sale 50; card ann 20; total 40,00; card bob; total 40; resume; total 40; card bob")
    expect result.stdout.trim() == """
      sale 1-1: 50.00 due
      1-1-1 ann 20.00: approved
      sale 1-1: 30.00 due
      sale 1-1: 30.00 due
      sale 1-1: total corrected from 50.00 to 40.00
      sale 1-1: 20.00 due
      1-1-2 bob 20.00: approved
      1-1-1 ann 20.00: confirmed
      1-1-2 bob 20.00: confirmed
      --------------------------------
      RECEIPT 1-1
      ann                        20.00
      bob                        20.00
      TOTAL                      40.00
      --------------------------------
      """
    expect result.exit_code == 1
    expect result.stderr.lines() == [
      "till: line 3: expected an amount above zero, such as 12.50",
      "till: line 4: sale 1-1 is paused: resume or abandon it",
      "till: line 5: sale 1-1 is paused: resume or abandon it",
    ]
  })
}

test "a card for more than the corrected total pauses the bill, which goes unpaid" with scenarios {
  with_shop(() => {
    first = run_till(
      "sale 30; card ann 10; total 45; card bob; sale 125; card declined;"
        + "total 12.5; total 12.50; card cat 13; card cat; close"
    )
    expect first.stdout.ends_with("12.50 to 12.50\nsale 1-2: 12.50 due\nsale 1-2: canceled\n")
    expect first.exit_code == 1
    expect first.stderr.lines() == [
      "till: line 9: only 12.50 is due",
      "till: line 10: sale 1-2 is paused: resume or abandon it",
      "till: line 11: sale 1-2 is still open",
    ]

    second = run_till("total 50; refund 1-2 13; refund 1-1")
    expect second.exit_code == 1 and second.stdout.starts_with("refund 1-3: 45.00 of sale 1-1\n")
    expect second.stderr.lines()
      == ["till: line 1: no sale is open", "till: line 2: no such paid sale"]
  })
}

test "a refused card, refund or close pauses the bill, and keeps its own message" with scenarios {
  with_shop(() => {
    result = run_till(
      "oops; sale 30; card cat 1; card ann 1O; card bob; resume; card ann 100; card bob; resume;"
        + "refund 1-1; card bob; resume; close; card bob; abandon; sale 5; card bob; close"
    )
    expect result.stdout.trim() == """
      sale 1-1: 30.00 due
      1-1-1 cat 1.00: approved
      sale 1-1: 29.00 due
      sale 1-1: 29.00 due
      sale 1-1: 29.00 due
      sale 1-1: 29.00 due
      sale 1-1: canceled
      1-1-1 cat 1.00: reversed
      sale 1-2: 5.00 due
      1-2-1 bob 5.00: approved
      1-2-1 bob 5.00: confirmed
      --------------------------------
      RECEIPT 1-2
      bob                         5.00
      TOTAL                       5.00
      --------------------------------
      totals for day 1
        till: 5.00 in 1 payment
        processor: 5.00 in 1 payment
      0 differences
      day 1 closed
      """
    expect result.exit_code == 1
    expect result.stderr.lines()[1..] == [
      "till: line 4: expected an amount above zero, such as 12.50",
      "till: line 5: sale 1-1 is paused: resume or abandon it",
      "till: line 7: only 29.00 is due",
      "till: line 8: sale 1-1 is paused: resume or abandon it",
      "till: line 10: sale 1-1 is still open",
      "till: line 11: sale 1-1 is paused: resume or abandon it",
      "till: line 13: sale 1-1 is still open",
      "till: line 14: sale 1-1 is paused: resume or abandon it",
    ]
  })
}

test "a bill is paid after two unanswered cards and two pauses" with scenarios {
  with_shop(() => {
    result = run_till(
      "sale 30; card silent 5; card late; card ann 10; total 9.99; card bob; resume; card 4111;"
        + "resume; card bob; close",
      "--timeout 500ms",
    )
    expect result.stdout.trim() == """
      sale 1-1: 30.00 due
      1-1-1 silent 5.00: no answer
      1-1-1 silent 5.00: reversed
      sale 1-1: 30.00 due
      1-1-2 late 30.00: no answer
      1-1-2 late 30.00: reversed
      sale 1-1: 30.00 due
      1-1-3 ann 10.00: approved
      sale 1-1: 20.00 due
      sale 1-1: 20.00 due
      sale 1-1: 20.00 due
      1-1-4 bob 20.00: approved
      1-1-3 ann 10.00: confirmed
      1-1-4 bob 20.00: confirmed
      --------------------------------
      RECEIPT 1-1
      ann                        10.00
      bob                        20.00
      TOTAL                      30.00
      --------------------------------
      totals for day 1
        till: 30.00 in 2 payments
        processor: 30.00 in 2 payments
      0 differences
      day 1 closed
      """
    expect result.exit_code == 1 and result.stderr.contains("10.00 is already paid")
  })
}

test "a pause outlasts the retries, and comes before the test of what's due" with scenarios {
  with_shop(() => {
    process = start_command("run shop")
    process.type_text("sale 5\ncard stubborn\nsale 7\n")
    wait(1m)
    process.type_text("card bob 7\n")
    process.close_input()
    expect process.wait_for_exit(1s) == 1
    expect process.stdout().ends_with("1-1-1 stubborn 5.00: reversed\nsale 1-1: canceled\n")
    expect process.stderr().ends_with("line 4: sale 1-1 is paused: resume or abandon it\n")
  })
}

// What a cashier might enter. No card pays a whole bill, so one stays open until it's abandoned.
table Entry     | line: Str {
  sale          | "sale 100"
  bare_sale     | "sale"
  zero_sale     | " sale 0"
  wordy_sale    | "sale\t5 dollars"
  card          | "card ann 1"
  declined_card | "card declined"
  lost_card     | "card lost"
  large_card    | "card bob 101"
  bad_card      | "card 4111"
  bad_share     | "card ann 1O"
  total         | "total 100"
  capital_total | "Total 100"
  joined_total  | "total\u{a0}100"
  resume        | "resume"
  wordy_resume  | "resume it"
  abandon       | "abandon"
  wordy_abandon | "abandon it"
  refund        | "refund 1-1"
  bad_refund    | "refund 1"
  close         | "close"
  unknown       | "sales 5"
  blank         | " \t"
}

type Entries = List<Entry> where it.size <= 20

test "a card is asked just when a bill is open, and no refused line has paused it" (
  entries: Entries,
) with scenarios {
  var is_open = true, is_paused = false, expected = 0
  for entry in entries {
    match entry {
      :sale if not is_open => is_open = true
      :card | :declined_card | :lost_card => if is_open and not is_paused { expected += 1 }
      :resume => is_paused = false
      :abandon => {
        is_open = false
        is_paused = false
      }
      :total | :blank => {}
      else => is_paused = is_open
    }
  }

  with_shop(() => {
    _ = run_till("sale 100;" + entries.map(entry => entry.line).join(";"))
    expect saved_stages().count("requested") == expected
    expect requests_heard().filter_map(asked_for).size == expected
  })
}
