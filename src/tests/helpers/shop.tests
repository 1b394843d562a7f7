// Runs the real main on a simulated machine, in the folder "shop", and looks at what it saved.
import bytes
import json
import server/scenarios { CommandResult, read_file_bytes, run_command, write_file }
import server/wal
import /src/main
import /src/money { Amount }
import /src/protocol { Answer, Call, Reference, Reply, Request, Statement }
import /src/sale { Card }

pub const first_payment = Reference { day: 1, sale: 0, part: 0 }

pub fn with_machine(scene: fn()) {
  scenarios.run(
    main.main,
    autostart: false,
    other_programs: name => if name == "wiretap" { wiretap() } else { main.main() },
    scene,
  )
}

// Creates both journals first, to keep the notices about that out of what the scene sees.
pub fn with_shop(scene: fn()) {
  with_machine(() => {
    expect run_till("").exit_code == 0 and run_command("processor shop").exit_code == 0
    scene()
  })
}

// Runs the till on these commands, which are separated by semicolons.
pub fn run_till(commands: Str, options: Str = "") -> CommandResult {
  run_command("run shop {options}", input: commands.replace(";", "\n") + "\n")
}

// Returns how a run in a new shop goes, and the stages that it saves.
pub fn outcome_of(input: Str) -> (CommandResult, Text) {
  var outcome: (CommandResult, Text) = (CommandResult {}, "")
  with_shop(() => outcome = (run_command("run shop", input), saved_stages()))
  outcome
}

pub fn saved_stages() -> Text {
  run_command("journal shop").stdout.lines().map(line => line.cut(' ').0).join(" ")
}

// Runs these commands, and then restores one side's journal from a backup made before them.
pub fn run_and_forget(journal: Str, commands: Str) {
  path = "shop/{journal}.0"
  backup = read_file_bytes(path) else panic("there's no journal")
  expect run_till(commands).exit_code == 0
  write_file(path, backup)
}

// Calls the processor behind the till's back.
pub fn ask_processor(request: Request) -> Answer {
  result = run_command("processor shop", input: json.encode(Call { trace: 7, request }))
  reply = json.decode<Reply>(result.stdout) catch e { panic("{e}: {result.stderr}") }
  expect reply.trace == 7
  reply.answer
}

// Has the processor hold money that the till knows nothing about.
pub fn leave_hold(reference: Reference, card: Card, amount: Amount) {
  call = Call { trace: 7, request: :authorize(reference, card, amount) }
  expect run_command("processor shop", input: json.encode(call)).exit_code == 0
}

pub fn statement_of(day: Size) -> Statement {
  :statement(statement) = ask_processor(:statement(day)) else panic("that isn't a statement")
  statement
}

// Prints each reversal in the processor's journal, and each request for approval as the till's
// journal would show it.
fn wiretap() -> u8 {
  wal.read("shop", "processor", record => {
    request = bytes.try_decode<Request>(record) else return false
    match request {
      :authorize(reference, card, amount) => Console.print("requested  {reference} {card} {amount}")
      :refund(reference, draw) => Console.print("requested  {reference} {draw.card} -{draw.amount}")
      :advise(reference, :reverse) => Console.print("reversal {reference}")
      :advise(_, :confirm) | :statement(_) | :reconcile(_) => {}
    }

    true
  }) catch _ {
    return 1
  }

  0
}
