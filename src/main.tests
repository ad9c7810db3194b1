// These tests run the real main on a simulated machine, with the decoder in fake_decoder.tests.
// Failures, retries and choosing records each have a file beside this one, which uses its helpers.
import server/scenarios { CommandResult, main_host, run_command, start_command, wait, write_file }
import ./fake_decoder
import ./records { Source }
import ./samples { written }

pub const all_ok = "--radio ok --scheduler ok --control ok"

pub fn with_tool(scene: fn()) { fake_decoder.with_program(main, scene) }

// The output's lines, without their padding or a time of 0.
pub fn brief(output: Str) -> List<Text> {
  output.lines().map(line => line.words().filter(word => word != "0.000000").join(" "))
}

// Input, output and exit codes.

test "a trace is read from a file or from standard input" with scenarios {
  trace = written(:control, :define, 1, "ab")
  stdout = "  0+26                0.000000 control   define 1   ab\n"
  with_tool(() => {
    write_file("trace", trace)
    expect run_command("{all_ok} trace") == CommandResult { stdout }
    expect run_command(all_ok + each("", " -"), input: trace) == CommandResult { stdout }
  })
}

test "an empty trace is clean, and a damaged one exits with 1" with scenarios {
  with_tool(() => {
    expect run_command(all_ok) == CommandResult {}
    stdout = "! 0+5             SKIPPED 5 bytes: no record starts here\n"
    expect run_command(all_ok, input: "noise") == CommandResult { exit_code: 1, stdout }
  })
}

test "a trace that can't be read or a missing option exits with 2" with scenarios {
  with_tool(() => {
    stderr = "traceweave: \"x\": no such file or folder\n"
    expect run_command("{all_ok} x") == CommandResult { exit_code: 2, stderr }
    expect run_command("--radio ok").exit_code == 2
    expect run_command("{all_ok} --timeout 0s").exit_code == 2
  })
}

test "a reader that goes away ends the run quietly with 3" with scenarios {
  with_tool(() => {
    process = start_command(all_ok)
    process.close_output()
    process.type_bytes(written(:radio, :define, 1))
    expect process.wait_for_exit(1m) == 3 and process.stderr() == ""
  })
}

test "a live trace is decoded as it arrives, and a quiet spell isn't a timeout" with scenarios {
  with_tool(() => {
    process = start_command(all_ok)
    event = written(:radio, :event, 1, "a")
    process.type_bytes(written(:radio, :define, 1, "x") + event[..10])
    wait(1h)
    expect brief(process.stdout()) == ["0+25 radio define 1 x"]

    process.type_bytes(event[10..])
    wait(1s)
    expect brief(process.stdout()) == ["0+25 radio define 1 x", "25+25 radio event 1 x=a"]
    process.close_input()
    expect process.wait_for_exit(1s) == 0 and process.stderr() == ""
  })
}

// Sending each record to its own decoder.

test "each source has its own definitions, and a slow decoder changes nothing" with scenarios {
  trace = concat([
    written(:radio, :define, 1, "rssi"),
    written(:scheduler, :define, 1, "slot"),
    "noise",
    written(:radio, :event, 1, "-71"),
    written(:control, :event, 1, "up"),
    written(:scheduler, :event, 1, "4"),
  ])

  with_tool(() => {
    commands = "--radio {each("ok", "slow")} --scheduler {each("ok", "slow")} --control ok"
    result = run_command(commands, input: trace)
    expect result.exit_code == 1 and result.stderr == ""
    expect brief(result.stdout) == [
      "0+28 radio define 1 rssi",
      "28+28 scheduler define 1 slot",
      "! 56+5 SKIPPED 5 bytes: no record starts here",
      "61+27 radio event 1 rssi=-71",
      "! 88+26 control event 1 FAILED: undefined",
      "114+25 scheduler event 1 slot=4",
    ]
  })
}

test "each source is decoded by its own command" with scenarios {
  broken = each(Source.all)
  commands =
    Source.all.map(source => "--{source.name} {if source == broken { "missing" } else { "ok" }}")
  trace = Source.all.flat_map(source => written(source, :define, 1))
  with_tool(() => {
    lines = run_command(commands.join(" "), input: trace).stdout
      .lines()
      .map(line => line.starts_with("!"))
    expect lines == Source.all.map(source => source == broken)
  })
}

// A file that changes.

// Makes a change to the trace's file while reading has paused for the first record's answer.
fn run_with_change(trace: [u8], change: nonblocking fn(edit List<u8>)) -> CommandResult {
  write_file("trace", trace)
  process = start_command("--only radio --radio slow trace")
  wait(0.5s)
  main_host().edit_disk(disk => change(edit disk.files["trace"]))
  exit_code = process.wait_for_exit(1m) else panic("the run ends")
  CommandResult { exit_code, stdout: process.stdout(), stderr: process.stderr() }
}

// How far a byte is before the end of those that have been read.
type Recent = Int where 1 <= it <= 4096

test "a change to any of the last 4 KiB that were read ends the trace there" (
  drawn: Recent,
  is_cut: Bool,
) with scenarios {
  // The first record and the one that reading has paused in are the only ones with lines.
  filler = written(:control, :event, 1, "x".repeat(50_000))
  trace = written(:radio, :define, 1) + filler.repeat(26)
  with_tool(() => {
    emptied = run_with_change(trace, (edit file) => file.clear())
    [_, marker] = brief(emptied.stdout) else panic("there are two lines")
    range = marker.words().list()[1]
    read_so_far = range.split('+').list().sum(number => number.to_int() else panic("a number"))

    at = read_so_far - each(1, drawn, 4096)
    result = run_with_change(trace, (edit file) => {
      if is_cut { file.truncate(at) } else { file[at] ^= 1 }
    })

    stderr = "traceweave: \"trace\": it changed while it was being read\n"
    expect result == CommandResult { exit_code: 2, stdout: emptied.stdout, stderr }
  })
}
