// Input that's cut short, or has unusual line endings or amounts.
import server/scenarios { CommandResult, run_command }
import ./helpers/shop { outcome_of, with_shop }

test "a card whose amount was cut off doesn't pay all that's due" with scenarios {
  with_shop(() => {
    result = run_command("run shop", input: "sale 30\ncard bob 5\ncard ann")
    expect result.stdout.trim() == """
      sale 1-1: 30.00 due
      1-1-1 bob 5.00: approved
      sale 1-1: 25.00 due
      sale 1-1: canceled
      1-1-1 bob 5.00: reversed
      """
    expect result.exit_code == 1
    expect result.stderr == "till: line 3: the line has no newline, so it may be cut short\n"
  })
}

test "a total that was cut off doesn't finish the sale" with scenarios {
  (result, stages) = outcome_of("sale 30\ncard ann 10\ntotal 10")
  expect result.stderr == "till: line 3: the line has no newline, so it may be cut short\n"
  expect stages == "began requested approved abandoned reversed"
}

test "wherever the input is cut off, only its whole lines are obeyed" with scenarios {
  script = "sale 30\ncard ann 10\r\n  resume\nabandon\nsale 12\ncard bob\nclose\n"
  input = script[..each(0..=script.size)]
  rest = input.cut_last('\n').1 else input
  (result, stages) = outcome_of(input)
  (whole, whole_stages) = outcome_of(input[..input.size - rest.size])
  expect whole.exit_code == 0 and stages == whole_stages

  line_number = input.count("\n") + 1
  complaint = "till: line {line_number}: the line has no newline, so it may be cut short\n"
  expect result
    == if rest.is_blank() {
      whole
    } else {
      CommandResult { ..whole, exit_code: 1, stderr: complaint }
    }
}

test "a blank last line needs no newline" with scenarios {
  (result, _) = outcome_of("sale 2\nresume\ncard ann\n  ")
  expect result.exit_code == 0 and result.stderr == ""
  expect result.stdout.trim() == """
    sale 1-1: 2.00 due
    sale 1-1: 2.00 due
    1-1-1 ann 2.00: approved
    1-1-1 ann 2.00: confirmed
    --------------------------------
    RECEIPT 1-1
    ann                         2.00
    TOTAL                       2.00
    --------------------------------
    """
}

test "the input may have a byte-order mark and CR LF" with scenarios {
  expect outcome_of("\u{feff}sale 2\r\n\r\ncard ann\r\n") == outcome_of("sale 2\ncard ann\n")
  expect outcome_of("\u{feff}sale 2").0.stderr.contains("no newline")
}

test "the largest amount can be sold twice in a day, and a cent more is refused" with scenarios {
  with_shop(() => {
    input = "\u{feff}sale 92233720368547758.07\r\ncard ann\r\n\r\nsale 92233720368547758.08\r\n"
      + "sale 92233720368547758.07\r\ncard a-card-with-a-long-name\r\nclose\r\n"
    result = run_command("run shop", input)
    expect result.stdout.trim() == """
      sale 1-1: 92233720368547758.07 due
      1-1-1 ann 92233720368547758.07: approved
      1-1-1 ann 92233720368547758.07: confirmed
      --------------------------------
      RECEIPT 1-1
      ann         92233720368547758.07
      TOTAL       92233720368547758.07
      --------------------------------
      sale 1-2: 92233720368547758.07 due
      1-2-1 a-card-with-a-long-name 92233720368547758.07: approved
      1-2-1 a-card-with-a-long-name 92233720368547758.07: confirmed
      --------------------------------
      RECEIPT 1-2
      a-card-with-a-long-name 92233720368547758.07
      TOTAL       92233720368547758.07
      --------------------------------
      totals for day 1
        till: 184467440737095516.14 in 2 payments
        processor: 184467440737095516.14 in 2 payments
      0 differences
      day 1 closed
      """
    expect result.exit_code == 1 and result.stderr.contains("line 4: expected an amount")
  })
}
