// Runs the real main on a simulated machine, in the folder "shop", and looks at what it saved.
import bytes
import json
import server/scenarios { CommandResult, main_host, read_file_bytes, run_command, write_file }
import server/wal
import /src/ids { Reference }
import /src/main
import /src/protocol { Answer, Call, Reply, Request, Statement }

pub const first_payment = Reference { day: 1, sale: 0, part: 0 }

// Drawn amounts are small, so that they often add up to a bill exactly.
pub type Dollars = Int where 1 <= it <= 3

pub fn with_machine(scene: fn()) { run_machine(() => main.main(), scene) }

// `processor` is what runs when the till starts its child.
pub fn run_machine(processor: concurrent fn() -> u8, scene: fn()) {
  scenarios.run(
    main.main,
    autostart: false,
    other_programs: name => if name == "wiretap" { wiretap() } else { processor() },
    scene,
  )
}

// Creates both journals first, to keep the notices about that out of what the scene sees.
pub fn with_shop(scene: fn()) {
  with_machine(() => {
    expect run_till("").exit_code == 0 and run_command("processor shop").exit_code == 0
    scene()
  })
}

// Runs the till on these commands, which are separated by semicolons.
pub fn run_till(commands: Str, options: Str = "") -> CommandResult {
  run_command("run shop {options}", input: commands.replace(";", "\n") + "\n")
}

// Returns how a run in a new shop goes, and the stages that it saves.
pub fn outcome_of(input: Str) -> (CommandResult, Text) {
  var outcome: (CommandResult, Text) = (CommandResult {}, "")
  with_shop(() => outcome = (run_command("run shop", input), saved_stages()))
  outcome
}

pub fn saved_stages() -> Text {
  run_command("journal shop").stdout.lines().map(line => line.cut(' ').0).join(" ")
}

pub fn journal_bytes(path: Str) -> List<u8> {
  read_file_bytes(path) else panic("there's no journal at {path}")
}

// Runs these commands, and then restores one side's journal from a backup made before them.
pub fn run_and_forget(journal: Str, commands: Str) {
  path = "shop/{journal}.0"
  backup = journal_bytes(path)
  expect run_till(commands).exit_code == 0
  write_file(path, backup)
}

// Calls the processor behind the till's back. Returns none if it sends no reply.
pub fn ask_processor(request: Request) -> Answer? {
  result = run_command("processor shop", input: json.encode(Call { trace: 7, request }))
  expect result.exit_code == 0
  if result.stdout.is_empty() { return none }

  reply = json.try_decode<Reply>(result.stdout) else panic("that isn't a reply")
  expect reply.trace == 7
  reply.answer
}

pub fn statement_of(day: Size) -> Statement {
  :statement(statement) = ask_processor(:statement(day)) else panic("that isn't a statement")
  statement
}

// Returns every request in the processor's journal, in order.
pub fn requests_heard() -> List<Request> {
  tapped = main_host().run_command("", program: "wiretap")
  expect tapped.exit_code == 0
  tapped.stdout.lines()
    .map(line => (json.try_decode<Call>(line) else panic("that isn't a call")).request)
}

// A journal can only be read by a program on its own machine, so this one prints it for the test.
fn wiretap() -> u8 {
  wal.read("shop", "processor", record => {
    request = bytes.try_decode<Request>(record) else return false
    Console.print(json.encode(Call { trace: 0, request }))
    true
  }) catch _ {
    return 1
  }

  0
}

// The payment or refund part that a request asks to have approved.
pub fn asked_for(request: Request) -> Reference? {
  if request is :authorize(reference, _, _) | :refund(reference, _) { reference } else { none }
}
