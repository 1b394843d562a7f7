// Paying a bill with one card or several, and abandoning it.
import server/scenarios { main_host, start_command, wait }
import ./helpers/audit { audit, survives_faults }
import ./helpers/shop { Dollars, run_till, with_shop }

test "a split bill is confirmed once it's paid, without the cards that failed" with scenarios {
  with_shop(() => {
    result = run_till("sale 30; card ann 10; card declined; card silent 5; card bob")
    expect result.exit_code == 0 and result.stderr == ""
    expect result.stdout.trim() == """
      sale 1-1: 30.00 due
      1-1-1 ann 10.00: approved
      sale 1-1: 20.00 due
      1-1-2 declined 20.00: declined
      sale 1-1: 20.00 due
      1-1-3 silent 5.00: no answer
      1-1-3 silent 5.00: reversed
      sale 1-1: 20.00 due
      1-1-4 bob 20.00: approved
      1-1-1 ann 10.00: confirmed
      1-1-4 bob 20.00: confirmed
      --------------------------------
      RECEIPT 1-1
      ann                        10.00
      bob                        20.00
      TOTAL                      30.00
      --------------------------------
      """
  })
}

test "a split bill is reversed if it's abandoned, or the input ends" with scenarios {
  ending = each("abandon", "")
  with_shop(() => {
    result = run_till("sale 30; card ann 10; card declined; card bob 5; {ending}")
    expect result.exit_code == 0
    expect result.stdout.lines().last_items(3)
      == ["sale 1-1: canceled", "1-1-1 ann 10.00: reversed", "1-1-3 bob 5.00: reversed"]
  })
}

test "a lost request, a lost answer and a late answer are all reversed" with scenarios {
  card = each("lost", "silent", "late")
  with_shop(() => {
    result = run_till("sale 5; card {card}; card declined")
    expect result.exit_code == 0
    expect result.stdout.contains("1-1-1 {card} 5.00: reversed")
    expect not result.stdout.contains("approved")
  })
}

test "whatever fails, a split bill is charged in full with a receipt, or not at all"
    with scenarios {
  survives_faults("sale 5; card ann 2; card late; card bob; close")
}

test "whatever fails, an abandoned bill isn't charged" with scenarios {
  survives_faults("sale 5; card ann 2; card bob 2; abandon")
}

type TestCard = ann | bob | declined | lost | silent | late | stubborn
type Ending = abandon | power_cut
data Bill { cards: List<(TestCard, Dollars)>, resumes: Bool, ending: Ending } where cards.size <= 6
type Bills = List<Bill> where it.size <= 4

test "a bill is charged just when its good cards add up to its total" (bills: Bills)
    with scenarios {
  with_shop(() => {
    var process = start_command("run shop"), printed = "", expected = List<Size>()
    for at, bill in bills {
      var due = 3, is_paused = false
      process.type_text("sale 3\n")
      for (card, dollars) in bill.cards {
        process.type_text("card {card.name} {dollars}\n")
        if dollars > due {
          if bill.resumes { process.type_text("resume\n") } else { is_paused = true }
        } else if card is :ann | :bob and not is_paused {
          due -= dollars
        }
      }

      if due == 0 { expected.push(at) }
      if bill.ending is :abandon { process.type_text("abandon\n") }
      wait(2m)
      if bill.ending is :power_cut {
        main_host().power_loss()
        printed += process.stdout()
        process = start_command("run shop")
      }
    }

    process.close_input()
    expect process.wait_for_exit(1m) is not none
    expect audit(printed + process.stdout(), bills.size, 3) == expected
  })
}
