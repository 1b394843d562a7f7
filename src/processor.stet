// Runs the stand-in processor, which reads calls on standard input and replies on standard output.
import bytes
import io
import json
import ./journal { Journal }
import ./protocol { Call, Reply, Request }
import ./stand_in { Accounts }

const journal_name: Literal = "processor"

// Serves until the input ends.
pub fn serve(folder: Path) {
  // The copy that an interrupted till started may take a moment to die.
  io.make_folders(folder)
  _lock = io.lock("{folder}/processor.lock")

  var accounts = Accounts()
  var journal = Journal.open(folder, journal_name, record => {
    _ = accounts.handle(bytes.try_decode<Request>(record) else return false)
    true
  })

  var held_back = ""  // Late replies, which go out just before the next one.
  io.each_stdin_line(line => {
    call = json.decode<Call>(line)
    journal.append(bytes.encode(call.request))
    match accounts.handle(call.request) {
      :at_once(answer) => io.write_stdout(replace(edit held_back, "") + reply_line(call, answer))
      :late(answer) => held_back += reply_line(call, answer)
      :silence => {}
    }
  })
}

fn reply_line(call: Call, answer: protocol.Answer) -> Text {
  json.encode(Reply { trace: call.trace, answer }) + "\n"
}
