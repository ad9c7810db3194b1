// traceweave [TRACE]
//
// Prints a line for each record of a binary trace, and for each range that had to be skipped.
import cli
import codec
import io
import ./entries { Entry }
import ./scanner { Scanner }

// Prints a damaged binary trace as text.
data Options {
  trace: cli.FileOrDash?,  // the trace, which is standard input by default
}

Options is cli.Cli { trace as "TRACE" }

fn main() -> u8 {
  options = cli.read<Options>("traceweave") catch e { return cli.report(e) }
  var input = io.reader_or_stdin(options.trace?.path()) catch e {
    return io.report(2, "traceweave: {e}")
  }

  var scanner = Scanner.new(), has_markers = false
  while not scanner.has_ended {
    chunk = input.next() catch e { return io.report(2, "traceweave: {e}") }
    if chunk is some(bytes) { scanner.add(bytes) } else { scanner.end() }

    var text = ""
    while scanner.next() is some(piece) {
      entry: Entry = match piece {
        :record(record) => :decoded(record, codec.hex(record.payload))
        :skipped(skip) => :skipped(skip)
      }

      has_markers = has_markers or entry.is_marker()
      text.add(entry.line())
    }

    io.write_stdout(text) catch e { return io.report(3, "traceweave: output was lost: {e}") }
  }

  if has_markers { 1 } else { 0 }
}
