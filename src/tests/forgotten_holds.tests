// How a close reverses the holds that the till has nothing for.
import server/scenarios { CommandResult, run_command, start_command, wait, write_file }
import /src/ids { Reference }
import /src/protocol { Advice, Call, Draw, Request }
import ./helpers/fake_processor { reply_line, with_processor }
import ./helpers/shop {
  ask_processor, first_payment, journal_bytes, requests_heard, run_and_forget, run_till,
  saved_stages, statement_of, with_shop,
}

test "the close reverses a hold that the till forgot when its journal lost its end" with scenarios {
  with_shop(() => {
    expect run_till("sale 5; card ann", "--cut-before approved").exit_code == 137
    journal = journal_bytes("shop/till.0")
    write_file("shop/till.0", journal.cut_bytes("ann").0)
    result = run_till("close")
    expect result.exit_code == 1
    expect result.stdout.lines().last_items(3) == [
      "  1-1-1: till has nothing, processor holds 5.00 unconfirmed",
      "1-1-1 hold of 5.00: reversed",
      "day 1 closed",
    ]

    expect ask_processor(:statement(1)) == :statement(Map())
  })
}

test "the close reverses a held refund that the till forgot, which frees the money" with scenarios {
  with_shop(() => {
    _ = run_till("sale 5; card ann")
    draw = Draw { payment: first_payment, card: "ann", amount: 5 }
    expect ask_processor(:refund(Reference { ..first_payment, sale: 1 }, draw)) == :approved
    expect run_till("close").stdout.lines().last_items(3) == [
      "  1-2-1: till has nothing, processor holds -5.00 unconfirmed",
      "1-2-1 hold of -5.00: reversed",
      "day 1 closed",
    ]

    expect run_till("refund 1-1").stdout.contains("2-1-1 ann -5.00: confirmed")
  })
}

test "a hold in doubt keeps the day open, and only a close tries it again" with scenarios {
  with_shop(() => {
    expect ask_processor(:authorize(Reference { ..first_payment, sale: 8 }, "stubborn", 4)) is none
    expect ask_processor(:authorize(Reference { ..first_payment, sale: 2 }, "cat", 8)) == :approved
    process = start_command("run shop")
    process.type_text("close\n")
    wait(1m)
    process.close_input()
    expect process.wait_for_exit(1s) == 1
    expect process.stderr() == "till: line 1: a hold is still in doubt\n"
    expect process.stdout().lines().last_items(4) == [
      "  1-9-1: till has nothing, processor holds 4.00 unconfirmed",
      "  1-3-1: till has nothing, processor holds 8.00 unconfirmed",
      "1-9-1 hold of 4.00: in doubt, will reverse it again",
      "1-3-1 hold of 8.00: reversed",
    ]

    expect run_till("") == CommandResult {}
    expect run_till("close; close; close").stderr.lines() == [
      "till: line 1: a hold is still in doubt",
      "till: line 2: a hold is still in doubt",
      "till: line 3: the day closed with differences",
    ]

    expect saved_stages() == "closed"
  })
}

const forgotten_calls = """
  \{"trace":1,"request":\{"authorize":["1-1-1","bob",30.00]}}
  \{"trace":2,"request":\{"advise":["1-1-1","confirm"]}}
  \{"trace":3,"request":\{"authorize":["1-2-1","stubborn",4.00]}}
  \{"trace":4,"request":\{"authorize":["1-3-1","cat",8.00]}}
  """

test "sales go on under forgotten numbers, until a close has reversed every hold" with scenarios {
  with_shop(() => {
    expect run_command("processor shop", input: forgotten_calls + "\n") == CommandResult {
      stdout: reply_line(1, :approved) + reply_line(2, :acknowledged) + reply_line(4, :approved),
    }

    first = run_till("sale 7; card lost; abandon; close", "--timeout 1s")
    expect first.exit_code == 1 and first.stderr == "till: line 4: a hold is still in doubt\n"
    expect first.stdout.trim() == """
      sale 1-1: 7.00 due
      1-1-1 lost 7.00: no answer
      1-1-1 lost 7.00: reversed
      sale 1-1: 7.00 due
      sale 1-1: canceled
      totals for day 1
        till: 0.00 in 0 payments
        processor: 30.00 in 1 payment
      3 differences
        1-1-1: till has nothing, processor took 30.00
        1-2-1: till has nothing, processor holds 4.00 unconfirmed
        1-3-1: till has nothing, processor holds 8.00 unconfirmed
      1-2-1 hold of 4.00: in doubt, will reverse it again
      1-3-1 hold of 8.00: reversed
      """

    report = """
      totals for day 1
        till: 6.00 in 1 payment
        processor: 36.00 in 2 payments
      2 differences
        1-1-1: till has nothing, processor took 30.00
        1-2-1: till has nothing, processor holds 4.00 unconfirmed
      """
    second = run_till("sale 6; card dan; card dan; close; close; close; close", "--timeout 1s")
    expect second.exit_code == 1
    expect second.stderr.ends_with("till: line 6: the day closed with differences\n")
    expect second.stdout.trim() == """
      sale 1-2: 6.00 due
      1-2-1 dan 6.00: declined
      sale 1-2: 6.00 due
      1-2-2 dan 6.00: approved
      1-2-2 dan 6.00: confirmed
      --------------------------------
      RECEIPT 1-2
      dan                         6.00
      TOTAL                       6.00
      --------------------------------
      {report}
      1-2-1 hold of 4.00: in doubt, will reverse it again
      {report}
      1-2-1 hold of 4.00: in doubt, will reverse it again
      {report}
      1-2-1 hold of 4.00: reversed
      day 1 closed
      totals for day 2
        till: 0.00 in 0 payments
        processor: 0.00 in 0 payments
      0 differences
      day 2 closed
      """
  })
}

test "a hold that was left between two restores is reversed by a later day's close" with scenarios {
  with_shop(() => {
    during = journal_bytes("shop/till.0")
    expect run_till("close").exit_code == 0
    afterward = journal_bytes("shop/till.0")
    write_file("shop/till.0", during)
    expect run_till("sale 30; card ann", "--cut-before approved").exit_code == 137
    write_file("shop/till.0", afterward)

    result = run_till("close")
    expect result.stdout.trim() == """
      totals for day 2
        till: 0.00 in 0 payments
        processor: 0.00 in 0 payments
      1 difference
        1-1-1: till has nothing, processor holds 30.00 unconfirmed
      1-1-1 hold of 30.00: reversed
      day 2 closed
      """
    expect result.exit_code == 1
    expect ask_processor(:statement(1)) == :statement(Map())
  })
}

const calls_of_several_days = """
  \{"trace":1,"request":\{"authorize":["10-1-1","dan",2.00]}}
  \{"trace":2,"request":\{"authorize":["3-1-1","stubborn",8.00]}}
  \{"trace":3,"request":\{"authorize":["1-3-1","ann",30.00]}}
  \{"trace":4,"request":\{"authorize":["2-1-1","eve",4.00]}}
  \{"trace":5,"request":\{"authorize":["3-2-1","cat",6.00]}}
  \{"trace":6,"request":\{"advise":["3-2-1","confirm"]}}
  \{"trace":7,"request":\{"refund":["1-4-1",\{"payment":"1-2-1","card":"bob","amount":1.50}]}}
  """

test "other days' holds follow the day's own in order, and the close waits for them"
    with scenarios {
  with_shop(() => {
    expect run_till("sale 30; card cat 1; abandon; sale 5; card bob; close").exit_code == 0
    expect run_command("processor shop", input: calls_of_several_days).exit_code == 0
    result = run_till("close; close; close; close; close", "--timeout 500ms")
    expect result.stdout.trim() == """
      totals for day 2
        till: 0.00 in 0 payments
        processor: 0.00 in 0 payments
      5 differences
        2-1-1: till has nothing, processor holds 4.00 unconfirmed
        1-3-1: till has nothing, processor holds 30.00 unconfirmed
        1-4-1: till has nothing, processor holds -1.50 unconfirmed
        3-1-1: till has nothing, processor holds 8.00 unconfirmed
        10-1-1: till has nothing, processor holds 2.00 unconfirmed
      2-1-1 hold of 4.00: reversed
      1-3-1 hold of 30.00: reversed
      1-4-1 hold of -1.50: reversed
      3-1-1 hold of 8.00: in doubt, will reverse it again
      10-1-1 hold of 2.00: reversed
      totals for day 2
        till: 0.00 in 0 payments
        processor: 0.00 in 0 payments
      1 difference
        3-1-1: till has nothing, processor holds 8.00 unconfirmed
      3-1-1 hold of 8.00: in doubt, will reverse it again
      totals for day 2
        till: 0.00 in 0 payments
        processor: 0.00 in 0 payments
      1 difference
        3-1-1: till has nothing, processor holds 8.00 unconfirmed
      3-1-1 hold of 8.00: in doubt, will reverse it again
      totals for day 2
        till: 0.00 in 0 payments
        processor: 0.00 in 0 payments
      1 difference
        3-1-1: till has nothing, processor holds 8.00 unconfirmed
      3-1-1 hold of 8.00: reversed
      day 2 closed
      totals for day 3
        till: 0.00 in 0 payments
        processor: 6.00 in 1 payment
      1 difference
        3-2-1: till has nothing, processor took 6.00
      day 3 closed
      """
    expect result.exit_code == 1 and result.stderr.count("a hold is still in doubt") == 3
  })
}

// Approves any card, and acknowledges any advice, but says that the first payment is still held.
fn respond_with_a_hold(call: Call) -> Text? {
  reply_line(call.trace, match call.request {
    :authorize(_, _, _) | :refund(_, _) => :approved
    :advise(_, _) => :acknowledged
    :statement(_) | :reconcile(_) => :statement(Map.of_pairs([(first_payment, :held(5))]))
  })
}

test "a hold on a confirmed payment is only listed" with scenarios {
  with_processor(respond_with_a_hold, () => {
    expect run_till("sale 5; card ann; close").stdout.lines().last_items(2)
      == ["  1-1-1: till took 5.00, processor holds 5.00 unconfirmed", "day 1 closed"]
    expect not requests_heard().has(:advise(first_payment, :reverse))
  })
}

test "a hold is reversed again if the processor still lists it" with scenarios {
  with_processor(respond_with_a_hold, () => {
    expect run_till("sale 5; card ann 1; abandon; close").stdout.lines().last_items(2)
      == ["1-1-1 hold of 5.00: reversed", "day 1 closed"]
    expect requests_heard().count(request => request == :advise(first_payment, :reverse)) == 2
  })
}

test "whatever fails, the day doesn't close on a forgotten hold" with scenarios {
  with_shop(() => {
    expect ask_processor(:authorize(first_payment, "ann", 5)) == :approved
    expect ask_processor(:authorize(Reference { ..first_payment, part: 1 }, "bob", 7)) == :approved
    expect ask_processor(:authorize(Reference { ..first_payment, day: 2 }, "cat", 9)) == :approved
    _ = simulate(() => run_till("close"))

    // This syncs any `closed` that a power cut could still undo.
    expect run_till("").exit_code == 0
    if saved_stages() == "" { expect run_till("close").stdout.ends_with("day 1 closed\n") }
    expect saved_stages() == "closed"
    expect statement_of(1).is_empty() and statement_of(2).is_empty()
  })
}

type Position = Int where 0 <= it <= 2
type Outcome = paid | declined | abandoned
type TradingDay = List<Outcome> where it.size <= 3
type TradingDays = List<TradingDay> where it.size <= 2

// A payment or a refund part that's approved behind the till's back. With no advice, it stays held.
data Stray { day: Position, sale: Position, part: Position, is_refund: Bool, advice: Advice? }
type Strays = List<Stray> where it.size <= 12

// Returns the first word of each line that has this phrase.
fn first_words(text: Str, phrase: Str) -> List<Text> {
  text.lines().filter(line => line.contains(phrase)).map(line => "{line.words().list()[0]}")
}

test "a close lists and releases just the holds that the till has nothing for, of whatever day" (
  closed_days: TradingDays,
  strays: Strays,
) with scenarios {
  var lines = "", confirmed = Set<Reference>()
  for day, outcomes in closed_days {
    for sale, outcome in outcomes {
      if outcome is :paid { confirmed.add(Reference { day: day + 1, sale, part: 0 }) }
      lines += match outcome {
        :paid => "sale 1; card ann;"
        :declined => "sale 1; card declined; abandon;"
        :abandoned => "sale 2; card ann 1; abandon;"
      }
    }

    lines += "close;"
  }

  with_shop(() => {
    run_and_forget("processor", lines)
    draw = Draw { payment: Reference { ..first_payment, day: 9 }, card: "eve", amount: 1 }
    expect ask_processor(:authorize(draw.payment, "eve", 100)) == :approved
    expect ask_processor(:advise(draw.payment, :confirm)) == :acknowledged

    today = closed_days.size + 1
    var own = List<Reference>(), others = List<Reference>(), forgotten = Set<Reference>()
    for stray in strays {
      reference = Reference { day: stray.day + 1, sale: stray.sale, part: stray.part }
      request: Request = if stray.is_refund {
        :refund(reference, draw)
      } else {
        :authorize(reference, "eve", 1)
      }

      if ask_processor(request) == :declined { continue }  // An earlier one has this number.
      if stray.advice is some(advice) {
        expect ask_processor(:advise(reference, advice)) == :acknowledged
      }

      if stray.advice is none and not confirmed.has(reference) { forgotten.add(reference) }
      if reference.day == today and stray.advice != :reverse { own.push(reference) }
      if reference.day != today and forgotten.has(reference) { others.push(reference) }
    }

    kept = [1, 2, 3].map(day => statement_of(day).filter((key, _) => not forgotten.has(key)))
    listed = own + others.sorted_by(reference => "{reference}")
    result = run_till("close")
    expect result.stdout.ends_with("day {today} closed\n")
    expect [1, 2, 3].map(day => statement_of(day)) == kept
    expect first_words(result.stdout, "till has nothing") == listed.map(key => "{key}:")
    expect first_words(result.stdout, "hold of")
      == listed.filter(key => forgotten.has(key)).map(key => "{key}")
    expect result.exit_code == if listed.is_empty() { 0 } else { 1 }
  })
}
