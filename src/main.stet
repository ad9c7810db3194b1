// traceweave --radio COMMAND --scheduler COMMAND --control COMMAND [--timeout DURATION] [TRACE]
//
// Exits with 0 if every byte was decoded, 1 if the output has markers, 2 if the options are wrong
// or the trace can't be read, and 3 if the output can't be written.
import cli
import io
import ./pipeline
import ./pool { Commands, Pool }

// Sends each record of a binary trace to its decoder, and prints their text in the trace's order.
data Options {
  radio: Text,             // the shell command that decodes radio records
  scheduler: Text,         // the same for scheduler records
  control: Text,           // the same for control records
  timeout: Timeout = 10s,  // how long a decoder may take over one answer
  trace: cli.FileOrDash?,  // the trace, which is standard input by default
}

Options is cli.Cli {
  radio as "--radio COMMAND"
  scheduler as "--scheduler COMMAND"
  control as "--control COMMAND"
  timeout as "--timeout DURATION"
  trace as "TRACE"
}

type Timeout = Duration where it > 0s, "has to be more than 0s"

fn main() -> u8 {
  Options { radio, scheduler, control, timeout, trace } = cli.read<Options>("traceweave") catch e {
    return cli.report(e)
  }

  input = io.reader_or_stdin(trace?.path()) catch e { return io.report(2, "traceweave: {e}") }
  decoders = Pool.new(Commands { radio, scheduler, control }, timeout)
  summary = pipeline.run(input, decoders) catch e {
    // A reader such as `head` has seen enough, which isn't worth a message.
    if e.reason is :closed { return 3 }
    return io.report(3, "traceweave: output was lost: {e}")
  }

  if summary.read_error is some(e) { return io.report(2, "traceweave: {e}") }
  if summary.has_markers { 1 } else { 0 }
}
