// A close's totals and differences, and what keeps a day open.
import server/scenarios { main_host }
import /src/ids { Reference }
import ./helpers/shop { ask_processor, first_payment, run_and_forget, run_till, with_shop }

test "each day closes with its own totals" with scenarios {
  with_shop(() => {
    _ = run_till("sale 5; card ann 2; card bob; sale 9; card ann 1; abandon; sale 0.5; card cat")
    first = run_till("close")
    expect first.exit_code == 0
    expect first.stdout.trim() == """
      totals for day 1
        till: 5.50 in 3 payments
        processor: 5.50 in 3 payments
      0 differences
      day 1 closed
      """

    second = run_till("sale 7; card ann; close")
    expect second.exit_code == 0 and second.stdout.contains("RECEIPT 2-1")
    expect second.stdout.contains("processor: 7.00 in 1 payment\n0 differences\nday 2 closed")
  })
}

test "the close lists what was done behind the till's back" with scenarios {
  with_shop(() => {
    run_and_forget("processor", "sale 5; card ann")
    expect ask_processor(:authorize(Reference { ..first_payment, sale: 8 }, "eve", 3)) == :approved
    result = run_till("close")
    expect result.exit_code == 1
    expect result.stdout.lines().last_items(5) == [
      "2 differences",
      "  1-1-1: till took 5.00, processor has nothing",
      "  1-9-1: till has nothing, processor holds 3.00 unconfirmed",
      "1-9-1 hold of 3.00: reversed",
      "day 1 closed",
    ]
  })
}

test "a paid sale that the backup lacks is listed, even if its number is reversed" with scenarios {
  with_shop(() => {
    _ = run_till("sale 5; card ann")
    run_and_forget("till", "sale 30; card bob")
    result = run_till("sale 7; card lost; abandon; close")
    expect result.stdout.contains("1-2-1 lost 7.00: reversed")
    expect result.stdout.lines().last_items(4) == [
      "  processor: 35.00 in 2 payments",
      "1 difference",
      "  1-2-1: till has nothing, processor took 30.00",
      "day 1 closed",
    ]

    expect result.exit_code == 1
  })
}

test "a power cut after the report leaves the day to be closed again" with scenarios {
  with_shop(() => {
    run_and_forget("processor", "sale 5; card ann")
    cut = run_till("close", "--cut-before closed")
    expect cut.exit_code == 137 and cut.stdout.contains("1 difference\n")
    main_host().power_loss()
    expect run_till("close").stdout == "{cut.stdout}day 1 closed\n"
  })
}

test "sales go on in a day whose close was cut off, and the next close counts them" with scenarios {
  with_shop(() => {
    first = run_till("sale 5; card ann", "--cut-before printing")
    expect first.exit_code == 137
    expect first.stdout.trim() == """
      sale 1-1: 5.00 due
      1-1-1 ann 5.00: approved
      1-1-1 ann 5.00: confirmed
      """

    second = run_till("close", "--cut-before closed")
    expect second.exit_code == 137
    expect second.stdout.trim() == """
      sale 1-1: left unfinished, decided to reprint
      --------------------------------
      RECEIPT 1-1
      ann                         5.00
      TOTAL                       5.00
      --------------------------------
      totals for day 1
        till: 5.00 in 1 payment
        processor: 5.00 in 1 payment
      0 differences
      """

    third = run_till("sale 0.01; card bob; close")
    expect third.exit_code == 0
    expect third.stdout.trim() == """
      sale 1-2: 0.01 due
      1-2-1 bob 0.01: approved
      1-2-1 bob 0.01: confirmed
      --------------------------------
      RECEIPT 1-2
      bob                         0.01
      TOTAL                       0.01
      --------------------------------
      totals for day 1
        till: 5.01 in 2 payments
        processor: 5.01 in 2 payments
      0 differences
      day 1 closed
      """
  })
}

test "the day can't close with a sale open or in doubt" with scenarios {
  with_shop(() => {
    result =
      run_till("sale 5; close; resume; card stubborn; abandon; close; close; close", "--timeout 1s")
    expect result.stderr.lines() == [
      "till: line 2: sale 1-1 is still open",
      "till: line 6: sale 1-1 is still in doubt",
      "till: line 7: sale 1-1 is still in doubt",
    ]
    expect result.stdout.contains("1-1-1 stubborn 5.00: reversed\ntotals for day 1")
    expect result.stdout.count("totals") == 1
  })
}
