// Puts a processor whose replies the test chooses in the stand-in's place.
import io
import json
import server/scenarios { read_file }
import /src/main
import /src/protocol { Answer, Call, Reply, Request }

// Runs a scene in which the processor writes whatever `respond` makes of each call, or quits on
// none.
pub fn with_processor(respond: concurrent fn(Call) -> Text?, scene: fn()) {
  scenarios.run(
    main.main,
    autostart: false,
    other_programs: _ => {
      play_processor(respond) catch _ { return 1 }
      0
    },
    scene,
  )
}

// Keeps each call in the file "heard".
fn play_processor(respond: fn(Call) -> Text?) {
  var input = io.stdin()
  while input.read_line() is some(line) {
    call = json.decode<Call>(line)
    io.append_lines("heard", json.encode(call) + "\n")
    io.write_stdout(respond(call) else return)
  }
}

pub fn requests_heard() -> List<Request> {
  heard = read_file("heard") else panic("the processor heard nothing")
  heard.lines().map(line => (json.try_decode<Call>(line) else panic("that isn't a call")).request)
}

pub fn reply_line(trace: Int, answer: Answer) -> Text {
  json.encode(Reply { trace, answer }) + "\n"
}
