// These tests run the real main on a simulated machine.
import json
import server/scenarios { CommandResult, main_host, run_command }
import ./protocol { Answer, Call, Reference, Reply, Request }

fn with_machine(scene: fn()) { scenarios.run(main, autostart: false, scene) }

// Calls the processor behind the till's back.
fn ask_processor(request: Request) -> Answer {
  result = run_command("processor shop", input: json.encode(Call { trace: 7, request }))
  reply = json.decode<Reply>(result.stdout) catch e { panic("{e}: {result.stderr}") }
  expect reply.trace == 7
  reply.answer
}

const first_payment = Reference { day: 1, sale: 0, part: 0 }

test "the processor remembers a reversal through a power cut" with scenarios {
  with_machine(() => {
    expect ask_processor(:advise(first_payment, :reverse)) == :acknowledged
    main_host().power_loss()
    expect ask_processor(:authorize(first_payment, "ann", 5)) == :declined
    expect ask_processor(:authorize(Reference { ..first_payment, part: 1 }, "ann", 5)) == :approved
  })
}

test "a wrong command line and a garbled call have their own exit codes" with scenarios {
  with_machine(() => {
    expect run_command("dance").exit_code == 2
    expect run_command("processor shop", input: "hello\n").exit_code == 3
  })
}
