// The till's end of the pipes to the stand-in processor, which is a child process.
import error
import exec
import json
import net
import streams
import system
import tasks
import ./protocol { Answer, Call, Reply, Request }

// Dropping this kills the child.
type Pipes { child: exec.Child, input: net.ConnId, output: net.ConnId, lines: streams.LineReader }

fn Pipes.start(folder: Path) -> Pipes {
  claim exec.start called and succeeds == (exec.start returned :started(_))

  options = exec.Start {
    input: :pipe,
    output: :pipe,
    error: :inherit,
    input_permit: exec.any_input(),
  }

  child = match exec.start("/proc/self/exe processor -- {exec.any_argument(folder)}", options) {
    :started(started) => started
    :not_runnable => fail error.other("it can't be run")
    :failed(cause) => fail error.other("it didn't start: {cause}")
  }

  input = Exec.stream(child, :input) else panic("the input is a pipe")
  output = Exec.stream(child, :output) else panic("the output is a pipe")
  Pipes { child, input, output, lines: streams.LineReader.new(system.no_limit) }
}

// Whether this is the latest reply that was read from the processor.
spec fn has_heard(reply: Reply) -> Bool {
  last json.decode<Reply> returned heard and identical(heard, reply)
}

// Returns none if the reply doesn't come in time. After a failure, the pipes can't be used again.
fn Pipes.exchange(edit self, call: Call, timeout: Duration) -> Answer? {
  // The call is written once, as it was given.
  claim net.Conn.add.calls.size <= 1
  claim net.Conn.add called
  claim before net.Conn.add(_, line) {
    line.strip_suffix("\n") is some(text) and json.spells(text, call)
  }

  // An answer is what the processor's reply to that very call said.
  claim if succeeds and result is some(answer) { has_heard(Reply { trace: call.trace, answer }) }

  tasks.limit_waits(timeout, () => {
    @input.add(json.encode(call) + "\n")
    loop {
      has_line = @output.next_line(edit @lines) catch e {
        if e.cause is :timed_out | :stopped { return none }
        fail e
      }

      if not has_line { fail error.other("it quit") }
      reply = json.decode<Reply>(@lines.line())
      if reply.trace == call.trace { return reply.answer }
    }
  })
}

pub type Link { folder: Path, timeout: Duration, pipes: Pipes? = none, last_trace: Int = 0 }

pub fn Link.new(folder: Path, timeout: Duration) -> Link { Link { folder, timeout } }

// Sends a request once, starting the processor if it isn't running. Returns none if there's no
// answer, and then the processor may or may not have acted on it.
pub fn Link.ask(edit self, request: Request) -> Answer? {
  claim never uses network.io except [Pipes.exchange]
  claim Pipes.exchange.calls.size <= 1

  // Nothing keeps it from being written, except that the processor can't be started.
  claim Pipes.exchange called or Pipes.start failed _

  // Each call has a new trace number, so only the reply to this request can answer it.
  claim @last_trace == old @last_trace + 1
  claim before Pipes.exchange(_, call, _) {
    call.trace == old @last_trace + 1 and call.request == request
  }

  claim if result is some(answer) { has_heard(Reply { trace: @last_trace, answer }) }

  @last_trace += 1
  {
    var pipes = @pipes.take() else Pipes.start(@folder)
    answer = pipes.exchange(Call { trace: @last_trace, request }, @timeout)
    @pipes = pipes
    answer
  } catch e {
    Log.line("till: lost the processor: {e}")
    none
  }
}
