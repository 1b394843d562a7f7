// The command line.
import cli
import io
import ./processor

// A card terminal that reverses any sale it can't be sure of.
type Mode =
  | processor(folder: cli.File)  // be the stand-in processor

Mode is cli.Cli

fn run(mode: Mode) -> u8 {
  match mode {
    :processor(folder) => processor.serve(folder.path())
  }

  0
}

fn main() -> u8 {
  mode = cli.read<Mode>("till") catch e { return cli.report(e) }
  run(mode) catch e { io.report(3, "till: {e}") }
}
