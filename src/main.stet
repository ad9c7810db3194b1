// traceweave --radio COMMAND --scheduler COMMAND --control COMMAND [--timeout DURATION]
//   [--from TIME] [--to TIME] [--only SOURCES] [--no-repeats] [TRACE]
//
// Exits with 0 if the output has no markers, 1 if it has some, 2 if the options are wrong
// or the trace can't be read, and 3 if the output can't be written.
import cli
import io
import system
import ./input { Input }
import ./pipeline
import ./pool { Commands, Pool }
import ./selection { Selection, Sources, Time }

// Sends each record of a binary trace to its decoder, and prints their text in the trace's order.
data Options {
  radio: Text?,            // the shell command that decodes radio records
  scheduler: Text?,        // the same for scheduler records
  control: Text?,          // the same for control records
  timeout: Timeout = 10s,  // how long a decoder may take over one answer
  from: Time?,             // leave out records that are earlier than this, in seconds
  to: Time?,               // leave out those that are later than this
  only: Sources?,          // the sources wanted, such as radio,control; no other needs a command
  no_repeats: Bool,        // leave out each define that only repeats the definition in force
  trace: cli.FileOrDash?,  // the trace, which is standard input by default
}

Options is cli.Cli {
  radio as "--radio COMMAND"
  scheduler as "--scheduler COMMAND"
  control as "--control COMMAND"
  timeout as "--timeout DURATION"
  from as "--from TIME"
  to as "--to TIME"
  only as "--only SOURCES"
  trace as "TRACE"
}

type Timeout = Duration where it > 0s, "has to be more than 0s"

fn main() -> u8 {
  options = cli.read<Options>("traceweave") catch e { return cli.report(e) }
  Options { radio, scheduler, control, timeout, from, to, only, no_repeats, trace } = options
  commands = Commands { radio, scheduler, control }
  wanted = Selection {
    sources: only else Sources {},
    from: from?.micros else 0,
    to: to?.micros else u64.max_value(),
  }

  if wanted.from > wanted.to { return refuse("--from is later than --to") }
  if wanted.sources.listed.first_where(source => commands.of(source) is none) is some(source) {
    return refuse("--{source.name} is needed")
  }

  input = Input.open(trace?.path()) catch e { return io.report(2, "traceweave: {e}") }
  decoders = Pool.new(commands, timeout, input.is_live(), no_repeats)
  summary = pipeline.run(input, decoders, wanted) catch e {
    // A reader such as `head` has seen enough, which isn't worth a message.
    if e.reason is :closed { return 3 }
    return io.report(3, "traceweave: output was lost: {e}")
  }

  if summary.read_error is some(e) {
    if e.reason is not :changed { return io.report(2, "traceweave: {e}") }
    name = system.unquoted_line(e.path)
    return io.report(2, "traceweave: \"{name}\": it changed while it was being read")
  }

  if from is not none or to is not none or only is not none or no_repeats {
    Log.line("traceweave: left out {system.unquoted_line(summary.left_out.text())}")
  }

  if summary.has_markers { 1 } else { 0 }
}

fn refuse(reason: LogLine) -> u8 { cli.report(cli.invalid("traceweave", reason)) }
