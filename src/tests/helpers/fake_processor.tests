// Puts a processor whose replies the test chooses in the stand-in's place.
import bytes
import io
import json
import /src/journal { Journal }
import /src/protocol { Answer, Call, Reply }
import ./shop { run_machine }

// Runs a scene in which the processor writes whatever `respond` makes of each call, or quits on
// none.
pub fn with_processor(respond: concurrent fn(Call) -> Text?, scene: fn()) {
  run_machine(() => {
    play_processor(respond) catch _ { return 1 }
    0
  }, scene)
}

// Saves each request as the stand-in does, so that `requests_heard` works for both.
fn play_processor(respond: fn(Call) -> Text?) {
  var journal = Journal.open("shop", "processor", _ => true), input = io.stdin()
  while input.read_line() is some(line) {
    call = json.decode<Call>(line)
    journal.append(bytes.encode(call.request))
    io.write_stdout(respond(call) else return)
  }
}

pub fn reply_line(trace: Int, answer: Answer) -> Text {
  json.encode(Reply { trace, answer }) + "\n"
}
