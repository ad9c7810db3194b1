// These tests run the real main on a simulated machine, with the decoder in fake_decoder.tests.
import exec { Script, ScriptStep }
import server/scenarios { CommandResult, main_host, run_command, start_command, wait, write_file }
import ./fake_decoder
import ./records { Kind, Source }
import ./samples { written }

const all_ok = "--radio ok --scheduler ok --control ok"

fn with_tool(scene: fn()) { fake_decoder.with_program(main, scene) }

// The output's lines, without their padding or a time of 0.
fn brief(output: Str) -> List<Text> {
  output.lines().map(line => line.words().filter(word => word != "0.000000").join(" "))
}

test "a trace is read from a file or from standard input" with scenarios {
  trace = written(:control, :define, 1, "ab")
  stdout = "  0+26                0.000000 control   define 1   ab\n"
  with_tool(() => {
    write_file("trace", trace)
    expect run_command("{all_ok} trace") == CommandResult { stdout }
    expect run_command(all_ok + each("", " -"), input: trace) == CommandResult { stdout }
  })
}

test "an empty trace is clean, and a damaged one exits with 1" with scenarios {
  with_tool(() => {
    expect run_command(all_ok) == CommandResult {}
    stdout = "! 0+5             SKIPPED 5 bytes: no record starts here\n"
    expect run_command(all_ok, input: "noise") == CommandResult { exit_code: 1, stdout }
  })
}

test "a trace that can't be read or a missing option exits with 2" with scenarios {
  with_tool(() => {
    stderr = "traceweave: \"x\": no such file or folder\n"
    expect run_command("{all_ok} x") == CommandResult { exit_code: 2, stderr }
    expect run_command("--radio ok").exit_code == 2
    expect run_command("{all_ok} --timeout 0s").exit_code == 2
  })
}

test "a reader that goes away ends the run quietly with 3" with scenarios {
  with_tool(() => {
    process = start_command(all_ok)
    process.close_output()
    process.type_bytes(written(:radio, :define, 1))
    expect process.wait_for_exit(1m) == 3 and process.stderr() == ""
  })
}

test "each source has its own definitions, and a slow decoder changes nothing" with scenarios {
  trace = concat([
    written(:radio, :define, 1, "rssi"),
    written(:scheduler, :define, 1, "slot"),
    "noise",
    written(:radio, :event, 1, "-71"),
    written(:control, :event, 1, "up"),
    written(:scheduler, :event, 1, "4"),
  ])

  with_tool(() => {
    commands = "--radio {each("ok", "slow")} --scheduler {each("ok", "slow")} --control ok"
    result = run_command(commands, input: trace)
    expect result.exit_code == 1 and result.stderr == ""
    expect brief(result.stdout) == [
      "0+28 radio define 1 rssi",
      "28+28 scheduler define 1 slot",
      "! 56+5 SKIPPED 5 bytes: no record starts here",
      "61+27 radio event 1 rssi=-71",
      "! 88+26 control event 1 FAILED: undefined",
      "114+25 scheduler event 1 slot=4",
    ]
  })
}

table Misbehavior | payload: Str | fault: Str {
  crash           | "crash"      | "exited with code 9"
  half            | "half"       | "exited with code 9"
  hang            | "hang"       | "gave no answer in 10s"
  dribble         | "dribble"    | "gave no answer in 10s"
  flood           | "flood"      | "wrote a line of more than 1048576 bytes"
  babble          | "babble"     | "wrote an unexpected line, \"debug: got here\""
}

test "a record that breaks its decoder is marked, and the next has its definition" with scenarios {
  how = each(Misbehavior.all)
  trace = concat([
    written(:radio, :define, 1, "old"),
    written(:radio, :event, 1, how.payload),
    written(:radio, :event, 1, "a"),
    written(:radio, :define, 1, "new"),
    written(:radio, :event, 1, "b"),
  ])

  with_tool(() => {
    result = run_command(all_ok, input: trace)
    size = 24 + how.payload.size
    expect brief(result.stdout) == [
      "0+27 radio define 1 old",
      "! 27+{size} radio event 1 FAILED: the decoder {how.fault}",
      "{27 + size}+25 radio event 1 old=a",
      "{52 + size}+27 radio define 1 new",
      "{79 + size}+25 radio event 1 new=b",
    ]
    expect result.exit_code == 1
    expect result.stderr == "traceweave: the radio decoder {how.fault}\n".repeat(2)
  })
}

test "a missing decoder costs only its own records" with scenarios {
  trace = concat([
    written(:radio, :define, 1),
    written(:control, :define, 1, "a"),
    written(:radio, :event, 1),
  ])
  with_tool(() => {
    result = run_command("--radio missing --scheduler ok --control ok", input: trace)
    failed = "FAILED: the decoder couldn't be started: it exited with code 127"
    expect brief(result.stdout) == [
      "! 0+24 radio define 1 {failed}",
      "24+25 control define 1 a",
      "! 49+24 radio event 1 {failed}",
    ]
    expect result.stderr.lines().size == 3
  })
}

test "each source is decoded by its own command" with scenarios {
  broken = each(Source.all)
  commands =
    Source.all.map(source => "--{source.name} {if source == broken { "missing" } else { "ok" }}")
  trace = Source.all.flat_map(source => written(source, :define, 1))
  with_tool(() => {
    lines = run_command(commands.join(" "), input: trace).stdout
      .lines()
      .map(line => line.starts_with("!"))
    expect lines == Source.all.map(source => source == broken)
  })
}

test "each hung decoder is killed on time, whatever the others are doing" with scenarios {
  trace = concat([
    written(:radio, :event, 1, "hang"),
    written(:scheduler, :event, 1).repeat(3),
    written(:scheduler, :event, 1, "hang"),
  ])

  with_tool(() => {
    process = start_command("--radio ok --scheduler slow --control ok")
    process.type_bytes(trace)
    radio = "traceweave: the radio decoder gave no answer in 10s"
    scheduler = "traceweave: the scheduler decoder gave no answer in 10s"
    wait(9.5s)
    expect process.stderr() == ""
    wait(1s)
    expect process.stderr().lines() == [radio]
    wait(2s)
    expect process.stderr().lines() == [radio]
    wait(1s)
    expect process.stderr().lines() == [radio, scheduler]
    process.close_input()
    expect process.wait_for_exit(1m) == 1
  })
}

test "the timeout is for each answer, and not for the whole queue" with scenarios {
  trace =
    concat([written(:radio, :define, 1), written(:radio, :event, 1), written(:radio, :event, 1)])
  with_tool(() => {
    result = run_command("--radio slow --scheduler ok --control ok --timeout 1.5s", input: trace)
    expect result.exit_code == 0 and result.stderr == ""
  })
}

test "a live trace is decoded as it arrives, and a quiet spell isn't a timeout" with scenarios {
  with_tool(() => {
    process = start_command(all_ok)
    event = written(:radio, :event, 1, "a")
    process.type_bytes(written(:radio, :define, 1, "x") + event[..10])
    wait(1h)
    expect brief(process.stdout()) == ["0+25 radio define 1 x"]

    process.type_bytes(event[10..])
    wait(1s)
    expect brief(process.stdout()) == ["0+25 radio define 1 x", "25+25 radio event 1 x=a"]
    process.close_input()
    expect process.wait_for_exit(1s) == 0 and process.stderr() == ""
  })
}

test "a decoder that ends badly is reported, but the trace is still clean" with scenarios {
  trace = written(:radio, :define, 1) + written(:control, :define, 1)
  with_tool(() => {
    result = run_command("--radio clingy --scheduler ok --control grumpy", input: trace)
    expect result.exit_code == 0 and brief(result.stdout).size == 2
    expect result.stderr.lines() == [
      "traceweave: the control decoder wrote an unexpected line, \"goodbye\"",
      "traceweave: the control decoder exited with code 5",
      "traceweave: the radio decoder didn't exit when its input ended",
    ]
  })
}

test "a decoder that was given up on is tried again a minute later, with its definitions"
    with scenarios {
  with_tool(() => {
    for _ in 0..3 { Exec.register_once("/bin/sh", Script { code: 1 }) }
    process = start_command(all_ok)
    process.type_bytes(written(:radio, :define, 1, "x"))
    for (pause, payload) in [(59s, "a"), (2s, "b")] {
      wait(pause)
      process.type_bytes(written(:radio, :event, 1, payload))
    }

    process.close_input()
    expect process.wait_for_exit(1s) == 1
    failed = "FAILED: the decoder couldn't be started: it exited with code 1"
    expect brief(process.stdout()) == [
      "! 0+25 radio define 1 {failed}",
      "! 25+25 radio event 1 {failed}",
      "50+25 radio event 1 x=b",
    ]
  })
}

test "a decoder that prints a banner after `ready` hasn't started, and costs no definition"
    with scenarios {
  with_tool(() => {
    for _ in 0..3 {
      Exec.register_once("/bin/sh", Script { steps: [:stdout("ready\nv1.0\n"), :sleep(1h)] })
    }

    process = start_command(all_ok)
    process.type_bytes(written(:radio, :define, 1, "x") + written(:radio, :event, 1, "a"))
    wait(61s)
    process.type_bytes(written(:radio, :event, 1, "b"))
    process.close_input()
    expect process.wait_for_exit(1s) == 1
    failed = "FAILED: the decoder couldn't be started: it wrote an unexpected line, \"v1.0\""
    expect brief(process.stdout()) == [
      "! 0+25 radio define 1 {failed}",
      "! 25+25 radio event 1 {failed}",
      "50+25 radio event 1 x=b",
    ]
  })
}

test "wherever decoders are killed or hang, each line is the right one or a marker" with scenarios {
  trace = concat([
    written(:radio, :define, 1, "old"),
    written(:control, :define, 1, "link"),
    written(:radio, :event, 1, "a"),
    written(:scheduler, :define, 1, "slot"),
    written(:control, :event, 1, "up"),
    written(:radio, :define, 1, "new"),
    written(:radio, :event, 1, "b"),
  ])

  expected: List<Text> = [
    "0+27 radio define 1 old",
    "27+28 control define 1 link",
    "55+25 radio event 1 old=a",
    "80+28 scheduler define 1 slot",
    "108+26 control event 1 link=up",
    "134+27 radio define 1 new",
    "161+25 radio event 1 new=b",
  ]

  with_tool(() => {
    result = simulate(() => run_command("--radio slow --scheduler ok --control ok", input: trace))
    var lines = brief(result.stdout)

    // The simulation may also send this program SIGKILL or SIGTERM, or break its streams. The
    // output then stops early.
    if result.stderr.contains("traceweave: output was lost") {
      expect result.exit_code == 3
    } else if result.stderr.contains("traceweave: \"standard input\"") {
      expect result.exit_code == 2

      // The part of a record that was read before the error is still accounted for.
      if result.stdout.ends_with("the record runs past the end of the trace\n") { _ = lines.pop() }
    } else if result.exit_code is not 137 | 143 {
      expect lines.size == expected.size
      expect result.exit_code == if lines == expected { 0 } else { 1 }
    }

    for at, line in lines {
      if line == expected[at] { continue }

      // It takes two failures of a record's own decoder to cost that record its text.
      words = expected[at].words().list()
      expect line.starts_with("! {words[..4].join(" ")} FAILED: ")
      expect result.stderr.count("the {words[1]} decoder") >= 2
    }
  })
}

test "only a listed source's decoder is needed or started" with scenarios {
  trace = concat([
    written(:radio, :define, 1, "a"),
    written(:control, :define, 1, "b"),
    written(:scheduler, :event, 1, "c"),
    written(:control, :event, 1, "d"),
  ])

  with_tool(() => {
    result = run_command("--only control --control ok" + each("", " --radio missing"), input: trace)
    expect brief(result.stdout) == ["25+25 control define 1 b", "75+25 control event 1 b=d"]
    expect result.stderr == "traceweave: left out 2 records and 0 skipped ranges\n"
    expect result.exit_code == 0
  })
}

test "a listed source with no command exits with 2" with scenarios {
  with_tool(() => {
    stderr = "traceweave: --scheduler is needed (see --help)\n"
    options = "--radio ok" + each("", " --only scheduler", " --only radio,scheduler")
    expect run_command(options, input: "noise") == CommandResult { exit_code: 2, stderr }
  })
}

test "the count of what's left out comes after the decoders have ended" with scenarios {
  trace = written(:radio, :define, 1) + written(:control, :event, 1).repeat(1204)
  with_tool(() => {
    expect run_command("--only radio --radio grumpy", input: trace).stderr.lines() == [
      "traceweave: the radio decoder wrote an unexpected line, \"goodbye\"",
      "traceweave: the radio decoder exited with code 5",
      "traceweave: left out 1,204 records and 0 skipped ranges",
    ]
  })
}

test "each record is judged by its own time, and has the whole trace's definitions" with scenarios {
  trace = concat([
    written(:radio, :define, 1, "old", seconds: 1),
    written(:radio, :event, 1, "crash", seconds: 3),
    written(:radio, :event, 1, "a", seconds: 4),
    written(:radio, :define, 1, "new", seconds: 9),
    written(:radio, :event, 1, "crash", seconds: 7),
    written(:radio, :define, 2, "crash", seconds: 8),
    written(:radio, :event, 1, "b", seconds: 6),
    written(:radio, :undefine, 1, seconds: 2),
    written(:radio, :event, 1, "c", seconds: 5),
  ])

  with_tool(() => {
    result = run_command("{all_ok} --from 4 --to 6", input: trace)
    fault = "decoder exited with code 9"
    expect brief(result.stdout) == [
      "56+25 4.000000 radio event 1 old=a",
      "! 137+29 8.000000 radio define 2 FAILED: the {fault}, so this id is now undefined",
      "166+25 6.000000 radio event 1 new=b",
      "! 215+25 5.000000 radio event 1 FAILED: undefined",
    ]
    expect result.exit_code == 1
    expect result.stderr
      == "traceweave: the radio {fault}\n".repeat(2)
        + "traceweave: left out 5 records and 0 skipped ranges\n"
  })
}

test "any one option brings the count, even if it leaves nothing out" with scenarios {
  option = each(
    "--from 0",
    "--to 0",
    "--from 0 --to 0.0",
    "--only control,radio,scheduler",
    "--no-repeats",
  )
  with_tool(() => {
    result = run_command("{all_ok} {option}", input: written(:radio, :define, 1))
    expect result.exit_code == 0 and brief(result.stdout) == ["0+24 radio define 1"]
    expect result.stderr == "traceweave: left out 0 records and 0 skipped ranges\n"
  })
}

test "a wrong window or source exits with 2, and prints no lines" with scenarios {
  option =
    each("--from 2.5 --to 2.499999", "--from 1.", "--to 18446744073710", "--only=", "--only x")
  with_tool(() => {
    result = run_command("{all_ok} {option}", input: "noise")
    expect result.exit_code == 2 and result.stdout == ""
    expect result.stderr.ends_with("(see --help)\n")
  })
}

test "on a live trace, lines and markers don't wait for what's left out" with scenarios {
  with_tool(() => {
    process = start_command("--only radio --radio ok --from 4 --to 6")
    var expected = List<Text>()
    steps: List<(List<u8>, List<Text>)> = [
      (concat(["noise", written(:radio, :define, 1, "x", seconds: 1)]), []),
      (
        written(:radio, :event, 1, "a", seconds: 5),
        ["! 0+30 LEFT OUT 1 record and 1 skipped range", "30+25 5.000000 radio event 1 x=a"],
      ),
      (
        concat(["noise", written(:control, :event, 1, seconds: 7)]),
        ["! 55+5 SKIPPED 5 bytes: no record starts here"],
      ),
      (concat(["noise", written(:radio, :event, 1, seconds: 8), "noise"]), []),
    ]

    for (bytes, lines) in steps {
      process.type_bytes(bytes)
      wait(10ms)
      expected += lines
      expect brief(process.stdout()) == expected
    }

    process.close_input()
    expect process.wait_for_exit(1s) == 1 and brief(process.stdout()) == expected
    expect process.stderr() == "traceweave: left out 3 records and 3 skipped ranges\n"
  })
}

test "damage that's left out after the last line isn't marked, and exits with 0" with scenarios {
  trace = concat(["noise", written(:radio, :define, 1, seconds: 1)])
  with_tool(() => {
    stderr = "traceweave: left out 1 record and 1 skipped range\n"
    expect run_command("{all_ok} --from 60", input: trace) == CommandResult { stderr }
  })
}

type Second = u64 where it <= 4
type Step { source: Source, kind: Kind, seconds: Second, crashes: Bool, follows_noise: Bool }

// More could start a stretch in just one of the two runs below. test/large.py covers stretches.
type Steps = List<Step> where it.size <= 8

test "a chosen record has the same line as in a run with no options" (
  steps: Steps,
  ends: (Second, Second),
  sources: (Source, Source),
) with scenarios {
  (from, to) = (min(ends.0, ends.1), max(ends.0, ends.1))
  var trace = List<u8>(), chosen = List<Int>()
  for at, step in steps {
    if step.follows_noise { trace.extend("noise") }
    if [sources.0, sources.1].has(step.source) and from <= step.seconds <= to {
      chosen.push(trace.size)
    }

    payload = if step.crashes { "crash" } else { "step{at}" }
    trace += written(step.source, step.kind, 1, payload, step.seconds)
  }

  with_tool(() => {
    options = "--from {from} --to {to} --only {sources.0.name},{sources.1.name}"
    part = run_command("{all_ok} {options}", input: trace).stdout.lines()
    whole = run_command(all_ok, input: trace).stdout.lines()
    for offset in chosen {
      expect part.count(line => line[2..].starts_with("{offset}+") and whole.has(line)) == 1
    }

    for line in part { expect whole.has(line) or line.contains("LEFT OUT") }
  })
}

test "a window keeps its definitions whatever fails, and only a finished run has a count"
    with scenarios {
  trace = concat([
    written(:radio, :define, 1, "old", seconds: 1),
    written(:radio, :event, 1, "crash", seconds: 2),
    written(:radio, :event, 1, "a", seconds: 5),
    written(:radio, :event, 1, "b", seconds: 5),
    written(:radio, :define, 1, "new", seconds: 9),
  ])

  with_tool(() => {
    result = simulate(() => run_command("--only radio --radio slow --from 5 --to 5", input: trace))
    lines = brief(result.stdout)
    for line in lines {
      expect line.starts_with("!")
        or line == "56+25 5.000000 radio event 1 old=a"
        or line == "81+25 5.000000 radio event 1 old=b"
    }

    if result.exit_code is 0 | 1 {
      left_out = (5 - lines.size).with_noun("record")
      expect result.stderr.ends_with("traceweave: left out {left_out} and 0 skipped ranges\n")
      expect result.stdout.count(" radio     event 1 ") == 2
    } else if result.exit_code is not 137 | 143 {
      expect result.exit_code is 2 | 3 and not result.stderr.contains("left out")
    }
  })
}

test "--no-repeats takes no value" with scenarios {
  with_tool(() => {
    write_file("trace", written(:radio, :define, 1).repeat(2))
    expect brief(run_command("{all_ok} --no-repeats trace").stdout) == ["0+24 radio define 1"]
    expect run_command("{all_ok} --no-repeats={each("yes", "true")} trace").exit_code == 2
  })
}

test "a definition that was withdrawn or fatal is tried when it's given again" with scenarios {
  trace = concat([
    written(:radio, :define, 1, "a"),
    written(:radio, :undefine, 1),
    written(:radio, :define, 1, "a").repeat(2),
    written(:radio, :define, 2, "crash").repeat(2),
    written(:radio, :event, 1, "b"),
  ])

  with_tool(() => {
    result = run_command("{all_ok} --no-repeats", input: trace)
    failed = "FAILED: the decoder exited with code 9, so this id is now undefined"
    expect brief(result.stdout) == [
      "0+25 radio define 1 a",
      "25+24 radio undefine 1",
      "49+25 radio define 1 a",
      "! 99+29 radio define 2 {failed}",
      "! 128+29 radio define 2 {failed}",
      "157+25 radio event 1 a=b",
    ]
    expect result.stderr.ends_with("traceweave: left out 1 record and 0 skipped ranges\n")
  })
}

test "on a live trace, a repeat holds up neither a line nor another decoder" with scenarios {
  with_tool(() => {
    process = start_command("--radio slow --scheduler ok --control slow --no-repeats")
    definitions = written(:radio, :define, 1, "x").repeat(2) + written(:control, :define, 1, "x")
    process.type_bytes(definitions)
    wait(1.1s)
    expect brief(process.stdout()) == ["0+25 radio define 1 x", "50+25 control define 1 x"]

    process.type_bytes(definitions + written(:radio, :event, 1, "a") + definitions)
    wait(1.1s)
    expect brief(process.stdout())[2..] == ["150+25 radio event 1 x=a"]

    // No answer is owed for the last repeats, so nothing times out.
    wait(1h)
    process.close_input()
    expect process.wait_for_exit(1s) == 0
    expect process.stderr() == "traceweave: left out 7 records and 0 skipped ranges\n"
  })
}

type Payload = power | heat | crash
type Changes = List<(Kind, Payload, Second, Bool)> where it.size <= 12

test "--no-repeats changes no line, and only takes away those of good definitions" (
  changes: Changes,
  from: Second,
) with scenarios {
  trace = changes.flat_map(((kind, payload, seconds, is_twice)) => {
    written(:radio, kind, 1, payload.name, seconds).repeat(1 + Int(is_twice))
  })

  with_tool(() => {
    result = run_command("{all_ok} --from {from} --no-repeats", input: trace)
    part = result.stdout.lines()
    whole = run_command("{all_ok} --from {from}", input: trace).stdout.lines()
    expect part == whole.filter(
      line => part.has(line) or line.starts_with("!") or not line.contains(" define ")
    )
    left_out = changes.size + changes.count(change => change.3) - part.size
    expect result.stderr.ends_with("left out {left_out.with_noun("record")} and 0 skipped ranges\n")
  })
}

// Makes a change to the trace's file while reading has paused for the first record's answer.
fn run_with_change(trace: [u8], change: nonblocking fn(edit List<u8>)) -> CommandResult {
  write_file("trace", trace)
  process = start_command("--only radio --radio slow trace")
  wait(0.5s)
  main_host().edit_disk(disk => change(edit disk.files["trace"]))
  exit_code = process.wait_for_exit(1m) else panic("the run ends")
  CommandResult { exit_code, stdout: process.stdout(), stderr: process.stderr() }
}

// How far a byte is before the end of those that have been read.
type Recent = Int where 1 <= it <= 4096

test "a change to any of the last 4 KiB that were read ends the trace there" (
  drawn: Recent,
  is_cut: Bool,
) with scenarios {
  // The first record and the one that reading has paused in are the only ones with lines.
  filler = written(:control, :event, 1, "x".repeat(50_000))
  trace = written(:radio, :define, 1) + filler.repeat(26)
  with_tool(() => {
    emptied = run_with_change(trace, (edit file) => file.clear())
    [_, marker] = brief(emptied.stdout) else panic("there are two lines")
    range = marker.words().list()[1]
    read_so_far = range.split('+').list().sum(number => number.to_int() else panic("a number"))

    at = read_so_far - each(1, drawn, 4096)
    result = run_with_change(trace, (edit file) => {
      if is_cut { file.truncate(at) } else { file[at] ^= 1 }
    })

    stderr = "traceweave: \"trace\": it changed while it was being read\n"
    expect result == CommandResult { exit_code: 2, stdout: emptied.stdout, stderr }
  })
}

// Events of these sources in turn, which come to more than is ever read ahead.
fn long_run_of(sources: [Source]) -> List<u8> {
  payload = "x".repeat(65_000)
  sources.flat_map(source => written(source, :event, 1, payload)).repeat(18 / sources.size)
}

test "decoders that never get ready don't take turns to time out" with scenarios {
  trace =
    long_run_of([:radio]) + long_run_of([:radio, :scheduler]) + long_run_of(Source.all).repeat(3)
  with_tool(() => {
    write_file("trace", trace)
    result = run_command("--radio mute --scheduler mute --control mute trace")
    expect result.exit_code == 1 and result.stderr.count("gave no answer in 10s") == 9
  })
}

type Layout = List<(Source, Source)> where it.size <= 3
type TimeoutSeconds = Int where 1 <= it <= 600

test "a decoder that never gets ready costs three timeouts, however long they are" (
  layout: Layout,
  timeout: TimeoutSeconds,
  is_piped: Bool,
) with scenarios {
  set_time_limit(120s)
  trace = layout.flat_map(((one, other)) => long_run_of([one, other]))
    + Source.all.flat_map(source => written(source, :event, 1))
  with_tool(() => {
    write_file("trace", trace)
    options = "--radio mute --scheduler mute --control mute --timeout {timeout}s"
    result = if is_piped {
      run_command(options, input: trace)
    } else {
      run_command("{options} trace")
    }

    expect result.exit_code == 1
    for source in Source.all { expect result.stderr.count("the {source.name} decoder") == 3 }
  })
}

fn radio_has_text(output: Str) -> List<Bool> {
  output.lines().filter(line => line.contains(" radio ")).map(line => not line.starts_with("!"))
}

test "on a quiet live trace, a decoder comes back after a minute though others never do" (
  timeout: TimeoutSeconds,
) with scenarios {
  set_time_limit(120s)
  with_tool(() => {
    for _ in 0..3 { Exec.register_once("/bin/sh", Script { code: 1 }) }
    process = start_command("--radio ok --scheduler mute --control mute --timeout {timeout}s")
    for _ in 0..5 {
      for source in Source.all {
        process.type_bytes(written(source, :define, 1))
        wait(7s)
      }
    }

    process.close_input()
    expect process.wait_for_exit(1h) == 1
    expect radio_has_text(process.stdout()) == [false, false, false, true, true]
  })
}

test "on a live trace, a decoder comes back though the run is always waiting on another's starts"
    with scenarios {
  with_tool(() => {
    // This comes into force unsent. From then on it fails every replay, and brings the next try.
    hang = written(:scheduler, :define, 1, "hang")
    for _ in 0..3 { Exec.register_once("/bin/sh", Script { code: 1 }) }
    process = start_command("--only radio,scheduler --radio ok --scheduler ok --timeout 25s")
    process.type_bytes(hang)
    wait(61s)

    for _ in 0..3 { Exec.register_once("/bin/sh", Script { code: 1 }) }
    process.type_bytes(written(:radio, :define, 1))
    wait(1s)
    process.type_bytes((hang + long_run_of([:control]) + written(:radio, :event, 1)).repeat(3))
    process.close_input()
    expect process.wait_for_exit(1h) == 1
    expect radio_has_text(process.stdout()) == [false, false, true, true]
  })
}

// Two of these are still within the time that a decoder has to exit.
type Pause = Int where 0 <= it < 5000
type Cut = Int where 0 <= it <= 18

test "the first stray line is reported once, however late and in whatever pieces it comes" (
  pauses: (Pause, Pause),
  cut: Cut,
  trace_ends_after: Pause,
) with scenarios {
  stray = "cause 17\ncause 18\n"
  steps: List<ScriptStep> = [
    :read_until("hello\n"),
    :stdout("ready\n"),
    :read_until("\n"),
    :stdout("0 ok link down\n" + each("", stray)),
    :sleep(Duration.from_ms(pauses.0)),
    :stdout(stray[..cut]),
    :sleep(Duration.from_ms(pauses.1)),
    :stdout(stray[cut..]),
  ]

  with_tool(() => {
    Exec.register_once("/bin/sh", Script { steps })
    process = start_command("--only radio --radio ok")
    process.type_bytes(written(:radio, :event, 1))
    wait(Duration.from_ms(trace_ends_after))
    process.close_input()
    expect process.wait_for_exit(1m) == 0
    expect brief(process.stdout()) == ["0+24 radio event 1 link down"]
    expect process.stderr().lines() == [
      "traceweave: the radio decoder wrote an unexpected line, \"cause 17\"",
      "traceweave: left out 0 records and 0 skipped ranges",
    ]
  })
}
