// These tests run the real main on a simulated machine.
import json
import server/scenarios { CommandResult, main_host, run_command }
import ./protocol { Answer, Call, Reference, Reply, Request }

fn with_machine(scene: fn()) {
  scenarios.run(main, autostart: false, other_programs: _ => main(), scene)
}

// Creates both journals first, to keep the notices about that out of what the scene sees.
fn with_shop(scene: fn()) {
  with_machine(() => {
    expect run_till("").exit_code == 0 and run_command("processor shop").exit_code == 0
    scene()
  })
}

// Runs the till on these commands, which are separated by semicolons.
fn run_till(commands: Str, options: Str = "") -> CommandResult {
  run_command("run shop {options}", input: commands.replace(";", "\n"))
}

// Calls the processor behind the till's back.
fn ask_processor(request: Request) -> Answer {
  result = run_command("processor shop", input: json.encode(Call { trace: 7, request }))
  reply = json.decode<Reply>(result.stdout) catch e { panic("{e}: {result.stderr}") }
  expect reply.trace == 7
  reply.answer
}

const first_payment = Reference { day: 1, sale: 0, part: 0 }

test "the processor remembers a reversal through a power cut" with scenarios {
  with_machine(() => {
    expect ask_processor(:advise(first_payment, :reverse)) == :acknowledged
    main_host().power_loss()
    expect ask_processor(:authorize(first_payment, "ann", 5)) == :declined
    expect ask_processor(:authorize(Reference { ..first_payment, part: 1 }, "ann", 5)) == :approved
  })
}

test "a wrong command line and a garbled call have their own exit codes" with scenarios {
  with_machine(() => {
    expect run_command("dance").exit_code == 2
    expect run_command("processor shop", input: "hello\n").exit_code == 3
  })
}

test "a split bill is confirmed once it's paid, without the cards that failed" with scenarios {
  with_shop(() => {
    result = run_till("sale 30; card ann 10; card declined; card silent 5; card bob")
    expect result.exit_code == 0 and result.stderr == ""
    expect result.stdout.trim() == """
      sale 1-1: 30.00 due
      1-1-1 ann 10.00: approved
      sale 1-1: 20.00 due
      1-1-2 declined 20.00: declined
      sale 1-1: 20.00 due
      1-1-3 silent 5.00: no answer
      1-1-3 silent 5.00: reversed
      sale 1-1: 20.00 due
      1-1-4 bob 20.00: approved
      1-1-1 ann 10.00: confirmed
      1-1-4 bob 20.00: confirmed
      --------------------------------
      RECEIPT 1-1
      ann                        10.00
      bob                        20.00
      TOTAL                      30.00
      --------------------------------
      """
  })
}

test "a split bill is reversed if it's abandoned, or the input ends" with scenarios {
  ending = each("abandon", "")
  with_shop(() => {
    result = run_till("sale 30; card ann 10; card declined; card bob 5; {ending}")
    expect result.exit_code == 0
    expect result.stdout.lines().last_items(3)
      == ["sale 1-1: canceled", "1-1-1 ann 10.00: reversed", "1-1-3 bob 5.00: reversed"]
  })
}

test "a lost request, a lost answer and a late answer are all reversed" with scenarios {
  card = each("lost", "silent", "late")
  with_shop(() => {
    result = run_till("sale 5; card {card}; card declined")
    expect result.exit_code == 0
    expect result.stdout.contains("1-1-1 {card} 5.00: reversed")
    expect not result.stdout.contains("approved")
  })
}

test "a line that's refused changes nothing, and the till goes on" with scenarios {
  with_shop(() => {
    result =
      run_till("card ann; sale 0; sale 5; sale 6; card 4111; card ann 6; pay; card ann; abandon")
    expect result.exit_code == 1
    expect result.stdout.contains("1-1-1 ann 5.00: confirmed")
    expect result.stderr.trim() == """
      till: line 1: no sale is open
      till: line 2: expected an amount above zero, such as 12.50
      till: line 4: sale 1-1 isn't finished
      till: line 5: expected a card's name: a letter, and then letters, digits or dashes
      till: line 6: only 5.00 is due
      till: line 7: expected sale AMOUNT, card NAME [AMOUNT] or abandon
      till: line 9: no sale is open
      """
  })
}
