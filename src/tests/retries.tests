// When an unacknowledged confirmation or reversal is sent again, and when it isn't.
import server/scenarios { CommandResult, start_command, wait }
import /src/ids { Reference }
import /src/protocol { Call, Request }
import ./helpers/fake_processor { reply_line, with_processor }
import ./helpers/shop {
  asked_for, first_payment, requests_heard, run_till, saved_stages, with_shop,
}

test "reversals are repeated until they're acknowledged, while the cashier types" with scenarios {
  with_shop(() => {
    process = start_command("run shop")
    process.type_text("sale 5\ncard stubborn\ncard stubborn\ncard a")
    wait(1m)
    expect process.stdout().count("stubborn 5.00: reversed") == 2

    process.type_text("nn\n")
    process.close_input()
    expect process.wait_for_exit(1s) == 0
    expect process.stdout().contains("1-1-3 ann 5.00: confirmed")
  })
}

// Ignores all calls about the first payment, and any advice among the first nine calls.
fn respond_reluctantly(call: Call) -> Text? {
  match call.request {
    :authorize(reference, _, _) if reference != first_payment => reply_line(call.trace, :approved)
    :advise(reference, _) if reference != first_payment and call.trace > 9 =>
      reply_line(call.trace, :acknowledged)
    else => ""
  }
}

test "a reversal that's never acknowledged doesn't hold up another sale's confirmation"
    with scenarios {
  with_processor(respond_reluctantly, () => {
    process = start_command("run shop")
    process.type_text("sale 5\ncard ann\nabandon\nsale 7\ncard bob\n")
    wait(1m)
    expect saved_stages()
      == "began requested unanswered abandoned began requested approved printing printed confirmed"

    // The reversal goes on alone. A round takes the timeout of 2s, and then a pause of 5s.
    heard = requests_heard().size
    wait(70s)
    expect requests_heard()[heard..] == List.filled(10, Request.advise(first_payment, :reverse))
  })
}

test "a reversal is repeated at each start until it's acknowledged" with scenarios {
  with_shop(() => {
    first = run_till("sale 5; card stubborn; card ann", "--timeout 1s")
    expect first.exit_code == 1
    expect first.stdout.ends_with("sale 1-1: in doubt until the next start\n")
    for _ in 0..2 { expect run_till("").exit_code == 1 }
    expect run_till("") == CommandResult {
      stdout: "sale 1-1: left unfinished, decided to reverse\n1-1-1 stubborn 5.00: reversed\n",
    }
  })
}

test "a later sale that goes well doesn't hide one that's in doubt" with scenarios {
  with_shop(() => {
    result = run_till("sale 5; card stubborn; abandon; sale 7; card ann", "--timeout 1s")
    expect result.exit_code == 1
    expect result.stdout.ends_with("sale 1-1: in doubt until the next start\n")
  })
}

test "a close sends every advice that's owed, even if none is answered" with scenarios {
  with_processor(
    _ => "",
    () => {
      result = run_till(
        "sale 5; card ann; card bob; abandon; sale 7; card cat; abandon; close",
        "--timeout 10ms",
      )
      expect result.stderr.contains("line 8: sale 1-1 is still in doubt")
      expect requests_heard().last_items(3) == [
        :advise(first_payment, :reverse),
        :advise(Reference { ..first_payment, part: 1 }, :reverse),
        :advise(Reference { ..first_payment, sale: 1 }, :reverse),
      ]
    },
  )
}

test "while the processor hangs, each card takes no longer than the first" with scenarios {
  with_processor(
    _ => "",
    () => {
      process = start_command("run shop --timeout 500ms")
      process.type_text("sale 9\ncard ann\ncard bob\ncard cat\ncard dan\nabandon\n")
      process.close_input()

      // Each card waits for its request and its own reversal.
      expect process.wait_for_exit(4.4s) == 1
      expect requests_heard().size == 8
    },
  )
}

test "a card, a total, an abandon and the input's end don't show an earlier reversal again"
    with scenarios {
  with_shop(() => {
    first = run_till(
      "sale 9; card stubborn; card ann 4; abandon; sale 6; card stubborn; card bob 2; total 2",
      "--timeout 500ms",
    )
    expect first.stdout.trim() == """
      sale 1-1: 9.00 due
      1-1-1 stubborn 9.00: no answer
      1-1-1 stubborn 9.00: in doubt, will reverse it again
      sale 1-1: 9.00 due
      1-1-2 ann 4.00: approved
      sale 1-1: 5.00 due
      sale 1-1: canceled
      1-1-2 ann 4.00: reversed
      sale 1-2: 6.00 due
      1-2-1 stubborn 6.00: no answer
      1-2-1 stubborn 6.00: in doubt, will reverse it again
      sale 1-2: 6.00 due
      1-2-2 bob 2.00: approved
      sale 1-2: 4.00 due
      sale 1-2: total corrected from 6.00 to 2.00
      1-2-2 bob 2.00: confirmed
      --------------------------------
      RECEIPT 1-2
      bob                         2.00
      TOTAL                       2.00
      --------------------------------
      sale 1-1: in doubt until the next start
      sale 1-2: in doubt until the next start
      """
    expect first.exit_code == 1 and first.stderr == ""

    second = run_till("sale 3; card stubborn", "--timeout 500ms")
    expect second.stdout.trim() == """
      sale 1-1: left unfinished, decided to cancel
      1-1-1 stubborn 9.00: in doubt, will reverse it again
      sale 1-2: left unfinished, decided to reverse
      1-2-1 stubborn 6.00: in doubt, will reverse it again
      sale 1-3: 3.00 due
      1-3-1 stubborn 3.00: no answer
      1-3-1 stubborn 3.00: in doubt, will reverse it again
      sale 1-3: 3.00 due
      sale 1-3: canceled
      sale 1-1: in doubt until the next start
      sale 1-2: in doubt until the next start
      sale 1-3: in doubt until the next start
      """
    expect second.exit_code == 1 and second.stderr == ""
  })
}

test "a correction that leaves something due sends nothing, though a reversal is owed"
    with scenarios {
  with_processor(
    _ => "",
    () => {
      result = run_till("sale 5; card ann; total 3", "--timeout 10ms --cut-before abandoned")
      expect result.stdout.ends_with("total corrected from 5.00 to 3.00\nsale 1-1: 3.00 due\n")
      expect requests_heard()
        == [:authorize(first_payment, "ann", 5), :advise(first_payment, :reverse)]
    },
  )
}

table Attempt     | line: Str {
  sale            | "sale 3"
  good_card       | "card ann 1"
  unanswered_card | "card bob"
  total           | "total 2"
  resume          | "resume"
  abandon         | "abandon"
}

type Attempts = List<Attempt> where it.size <= 20

// Approves ann's card, and ignores every other call.
fn respond_only_to_ann(call: Call) -> Text? {
  if call.request is :authorize(_, "ann", _) { reply_line(call.trace, :approved) } else { "" }
}

fn advised(requests: [Request]) -> List<Reference> {
  requests.filter_map(request => if request is :advise(reference, _) { reference } else { none })
}

test "lines send each confirmation and reversal just once, and a start sends them all again" (
  attempts: Attempts,
  is_cut: Bool,
) with scenarios {
  with_processor(respond_only_to_ann, () => {
    // This timeout lets the fake save each call, and a run still ends before its first retry.
    lines = "sale 3; card bob;" + attempts.map(attempt => attempt.line).join(";")
    run = run_till(lines, "--timeout 50ms {if is_cut { "--cut-before abandoned" } else { "" }}")
    heard = requests_heard()
    asked = heard.filter_map(asked_for)
    expect heard.all(request => heard.count(other => other == request) == 1)
    if run.exit_code != 137 { expect Set.of(advised(heard)) == Set.of(asked) }

    expect run_till("", "--timeout 50ms").exit_code == 1
    expect advised(requests_heard()[heard.size..]) == asked
  })
}
