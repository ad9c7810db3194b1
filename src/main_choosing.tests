// Whole runs with the options that leave records out.
import server/scenarios { CommandResult, run_command, start_command, wait, write_file }
import ./main { all_ok, brief, with_tool }
import ./records { Kind, Source }
import ./samples { written }

type Second = u64 where it <= 4

// Choosing sources, with --only.

test "only a listed source's decoder is needed or started" with scenarios {
  trace = concat([
    written(:radio, :define, 1, "a"),
    written(:control, :define, 1, "b"),
    written(:scheduler, :event, 1, "c"),
    written(:control, :event, 1, "d"),
  ])

  with_tool(() => {
    result = run_command("--only control --control ok" + each("", " --radio missing"), input: trace)
    expect brief(result.stdout) == ["25+25 control define 1 b", "75+25 control event 1 b=d"]
    expect result.stderr == "traceweave: left out 2 records and 0 skipped ranges\n"
    expect result.exit_code == 0
  })
}

test "a listed source with no command exits with 2" with scenarios {
  with_tool(() => {
    stderr = "traceweave: --scheduler is needed (see --help)\n"
    options = "--radio ok" + each("", " --only scheduler", " --only radio,scheduler")
    expect run_command(options, input: "noise") == CommandResult { exit_code: 2, stderr }
  })
}

// Choosing a window, with --from and --to.

test "each record is judged by its own time, and has the whole trace's definitions" with scenarios {
  trace = concat([
    written(:radio, :define, 1, "old", seconds: 1),
    written(:radio, :event, 1, "crash", seconds: 3),
    written(:radio, :event, 1, "a", seconds: 4),
    written(:radio, :define, 1, "new", seconds: 9),
    written(:radio, :event, 1, "crash", seconds: 7),
    written(:radio, :define, 2, "crash", seconds: 8),
    written(:radio, :event, 1, "b", seconds: 6),
    written(:radio, :undefine, 1, seconds: 2),
    written(:radio, :event, 1, "c", seconds: 5),
  ])

  with_tool(() => {
    result = run_command("{all_ok} --from 4 --to 6", input: trace)
    fault = "decoder exited with code 9"
    expect brief(result.stdout) == [
      "56+25 4.000000 radio event 1 old=a",
      "! 137+29 8.000000 radio define 2 FAILED: the {fault}, so this id is now undefined",
      "166+25 6.000000 radio event 1 new=b",
      "! 215+25 5.000000 radio event 1 FAILED: undefined",
    ]
    expect result.exit_code == 1
    expect result.stderr
      == "traceweave: the radio {fault}\n".repeat(2)
        + "traceweave: left out 5 records and 0 skipped ranges\n"
  })
}

test "a wrong window or source exits with 2, and prints no lines" with scenarios {
  option =
    each("--from 2.5 --to 2.499999", "--from 1.", "--to 18446744073710", "--only=", "--only x")
  with_tool(() => {
    result = run_command("{all_ok} {option}", input: "noise")
    expect result.exit_code == 2 and result.stdout == ""
    expect result.stderr.ends_with("(see --help)\n")
  })
}

test "on a live trace, lines and markers don't wait for what's left out" with scenarios {
  with_tool(() => {
    process = start_command("--only radio --radio ok --from 4 --to 6")
    var expected = List<Text>()
    steps: List<(List<u8>, List<Text>)> = [
      (concat(["noise", written(:radio, :define, 1, "x", seconds: 1)]), []),
      (
        written(:radio, :event, 1, "a", seconds: 5),
        ["! 0+30 LEFT OUT 1 record and 1 skipped range", "30+25 5.000000 radio event 1 x=a"],
      ),
      (
        concat(["noise", written(:control, :event, 1, seconds: 7)]),
        ["! 55+5 SKIPPED 5 bytes: no record starts here"],
      ),
      (concat(["noise", written(:radio, :event, 1, seconds: 8), "noise"]), []),
    ]

    for (bytes, lines) in steps {
      process.type_bytes(bytes)
      wait(10ms)
      expected += lines
      expect brief(process.stdout()) == expected
    }

    process.close_input()
    expect process.wait_for_exit(1s) == 1 and brief(process.stdout()) == expected
    expect process.stderr() == "traceweave: left out 3 records and 3 skipped ranges\n"
  })
}

test "damage that's left out after the last line isn't marked, and exits with 0" with scenarios {
  trace = concat(["noise", written(:radio, :define, 1, seconds: 1)])
  with_tool(() => {
    stderr = "traceweave: left out 1 record and 1 skipped range\n"
    expect run_command("{all_ok} --from 60", input: trace) == CommandResult { stderr }
  })
}

type Step { source: Source, kind: Kind, seconds: Second, crashes: Bool, follows_noise: Bool }

// More could start a stretch in just one of the two runs below. test/large.py covers stretches.
type Steps = List<Step> where it.size <= 8

test "a chosen record has the same line as in a run with no options" (
  steps: Steps,
  ends: (Second, Second),
  sources: (Source, Source),
) with scenarios {
  (from, to) = (min(ends.0, ends.1), max(ends.0, ends.1))
  var trace = List<u8>(), chosen = List<Int>()
  for at, step in steps {
    if step.follows_noise { trace.extend("noise") }
    if [sources.0, sources.1].has(step.source) and from <= step.seconds <= to {
      chosen.push(trace.size)
    }

    payload = if step.crashes { "crash" } else { "step{at}" }
    trace += written(step.source, step.kind, 1, payload, step.seconds)
  }

  with_tool(() => {
    options = "--from {from} --to {to} --only {sources.0.name},{sources.1.name}"
    part = run_command("{all_ok} {options}", input: trace).stdout.lines()
    whole = run_command(all_ok, input: trace).stdout.lines()
    for offset in chosen {
      expect part.count(line => line[2..].starts_with("{offset}+") and whole.has(line)) == 1
    }

    for line in part { expect whole.has(line) or line.contains("LEFT OUT") }
  })
}

test "a window keeps its definitions whatever fails, and only a finished run has a count"
    with scenarios {
  trace = concat([
    written(:radio, :define, 1, "old", seconds: 1),
    written(:radio, :event, 1, "crash", seconds: 2),
    written(:radio, :event, 1, "a", seconds: 5),
    written(:radio, :event, 1, "b", seconds: 5),
    written(:radio, :define, 1, "new", seconds: 9),
  ])

  with_tool(() => {
    result = simulate(() => run_command("--only radio --radio slow --from 5 --to 5", input: trace))
    lines = brief(result.stdout)
    for line in lines {
      expect line.starts_with("!")
        or line == "56+25 5.000000 radio event 1 old=a"
        or line == "81+25 5.000000 radio event 1 old=b"
    }

    if result.exit_code is 0 | 1 {
      left_out = (5 - lines.size).with_noun("record")
      expect result.stderr.ends_with("traceweave: left out {left_out} and 0 skipped ranges\n")
      expect result.stdout.count(" radio     event 1 ") == 2
    } else if result.exit_code is not 137 | 143 {
      expect result.exit_code is 2 | 3 and not result.stderr.contains("left out")
    }
  })
}

// Leaving out repeats, with --no-repeats.

test "--no-repeats takes no value" with scenarios {
  with_tool(() => {
    write_file("trace", written(:radio, :define, 1).repeat(2))
    expect brief(run_command("{all_ok} --no-repeats trace").stdout) == ["0+24 radio define 1"]
    expect run_command("{all_ok} --no-repeats={each("yes", "true")} trace").exit_code == 2
  })
}

test "a definition that was withdrawn or fatal is tried when it's given again" with scenarios {
  trace = concat([
    written(:radio, :define, 1, "a"),
    written(:radio, :undefine, 1),
    written(:radio, :define, 1, "a").repeat(2),
    written(:radio, :define, 2, "crash").repeat(2),
    written(:radio, :event, 1, "b"),
  ])

  with_tool(() => {
    result = run_command("{all_ok} --no-repeats", input: trace)
    failed = "FAILED: the decoder exited with code 9, so this id is now undefined"
    expect brief(result.stdout) == [
      "0+25 radio define 1 a",
      "25+24 radio undefine 1",
      "49+25 radio define 1 a",
      "! 99+29 radio define 2 {failed}",
      "! 128+29 radio define 2 {failed}",
      "157+25 radio event 1 a=b",
    ]
    expect result.stderr.ends_with("traceweave: left out 1 record and 0 skipped ranges\n")
  })
}

test "on a live trace, a repeat holds up neither a line nor another decoder" with scenarios {
  with_tool(() => {
    process = start_command("--radio slow --scheduler ok --control slow --no-repeats")
    definitions = written(:radio, :define, 1, "x").repeat(2) + written(:control, :define, 1, "x")
    process.type_bytes(definitions)
    wait(1.1s)
    expect brief(process.stdout()) == ["0+25 radio define 1 x", "50+25 control define 1 x"]

    process.type_bytes(definitions + written(:radio, :event, 1, "a") + definitions)
    wait(1.1s)
    expect brief(process.stdout())[2..] == ["150+25 radio event 1 x=a"]

    // No answer is owed for the last repeats, so nothing times out.
    wait(1h)
    process.close_input()
    expect process.wait_for_exit(1s) == 0
    expect process.stderr() == "traceweave: left out 7 records and 0 skipped ranges\n"
  })
}

type Payload = power | heat | crash
type Changes = List<(Kind, Payload, Second, Bool)> where it.size <= 12

test "--no-repeats changes no line, and only takes away those of good definitions" (
  changes: Changes,
  from: Second,
) with scenarios {
  trace = changes.flat_map(((kind, payload, seconds, is_twice)) => {
    written(:radio, kind, 1, payload.name, seconds).repeat(1 + Int(is_twice))
  })

  with_tool(() => {
    result = run_command("{all_ok} --from {from} --no-repeats", input: trace)
    part = result.stdout.lines()
    whole = run_command("{all_ok} --from {from}", input: trace).stdout.lines()
    expect part == whole.filter(
      line => part.has(line) or line.starts_with("!") or not line.contains(" define ")
    )
    left_out = changes.size + changes.count(change => change.3) - part.size
    expect result.stderr.ends_with("left out {left_out.with_noun("record")} and 0 skipped ranges\n")
  })
}

// The count of what was left out.

test "the count of what's left out comes after the decoders have ended" with scenarios {
  trace = written(:radio, :define, 1) + written(:control, :event, 1).repeat(1204)
  with_tool(() => {
    expect run_command("--only radio --radio grumpy", input: trace).stderr.lines() == [
      "traceweave: the radio decoder wrote an unexpected line, \"goodbye\"",
      "traceweave: the radio decoder exited with code 5",
      "traceweave: left out 1,204 records and 0 skipped ranges",
    ]
  })
}

test "any one option brings the count, even if it leaves nothing out" with scenarios {
  option = each(
    "--from 0",
    "--to 0",
    "--from 0 --to 0.0",
    "--only control,radio,scheduler",
    "--no-repeats",
  )
  with_tool(() => {
    result = run_command("{all_ok} {option}", input: written(:radio, :define, 1))
    expect result.exit_code == 0 and brief(result.stdout) == ["0+24 radio define 1"]
    expect result.stderr == "traceweave: left out 0 records and 0 skipped ranges\n"
  })
}
