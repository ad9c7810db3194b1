// Whole runs in which a decoder crashes, hangs or writes what it shouldn't.
import exec { Script, ScriptStep }
import server/scenarios { run_command, start_command, wait }
import ./main { all_ok, brief, with_tool }
import ./samples { written }

// Records that break their decoder.

table Misbehavior | payload: Str | fault: Str {
  crash           | "crash"      | "exited with code 9"
  half            | "half"       | "exited with code 9"
  hang            | "hang"       | "gave no answer in 10s"
  dribble         | "dribble"    | "gave no answer in 10s"
  flood           | "flood"      | "wrote a line of more than 1048576 bytes"
  babble          | "babble"     | "wrote an unexpected line, \"debug: got here\""
}

test "a record that breaks its decoder is marked, and the next has its definition" with scenarios {
  how = each(Misbehavior.all)
  trace = concat([
    written(:radio, :define, 1, "old"),
    written(:radio, :event, 1, how.payload),
    written(:radio, :event, 1, "a"),
    written(:radio, :define, 1, "new"),
    written(:radio, :event, 1, "b"),
  ])

  with_tool(() => {
    result = run_command(all_ok, input: trace)
    size = 24 + how.payload.size
    expect brief(result.stdout) == [
      "0+27 radio define 1 old",
      "! 27+{size} radio event 1 FAILED: the decoder {how.fault}",
      "{27 + size}+25 radio event 1 old=a",
      "{52 + size}+27 radio define 1 new",
      "{79 + size}+25 radio event 1 new=b",
    ]
    expect result.exit_code == 1
    expect result.stderr == "traceweave: the radio decoder {how.fault}\n".repeat(2)
  })
}

test "wherever decoders are killed or hang, each line is the right one or a marker" with scenarios {
  trace = concat([
    written(:radio, :define, 1, "old"),
    written(:control, :define, 1, "link"),
    written(:radio, :event, 1, "a"),
    written(:scheduler, :define, 1, "slot"),
    written(:control, :event, 1, "up"),
    written(:radio, :define, 1, "new"),
    written(:radio, :event, 1, "b"),
  ])

  expected: List<Text> = [
    "0+27 radio define 1 old",
    "27+28 control define 1 link",
    "55+25 radio event 1 old=a",
    "80+28 scheduler define 1 slot",
    "108+26 control event 1 link=up",
    "134+27 radio define 1 new",
    "161+25 radio event 1 new=b",
  ]

  with_tool(() => {
    result = simulate(() => run_command("--radio slow --scheduler ok --control ok", input: trace))
    var lines = brief(result.stdout)

    // The simulation may also send this program SIGKILL or SIGTERM, or break its streams. The
    // output then stops early.
    if result.stderr.contains("traceweave: output was lost") {
      expect result.exit_code == 3
    } else if result.stderr.contains("traceweave: \"standard input\"") {
      expect result.exit_code == 2

      // The part of a record that was read before the error is still accounted for.
      if result.stdout.ends_with("the record runs past the end of the trace\n") { _ = lines.pop() }
    } else if result.exit_code is not 137 | 143 {
      expect lines.size == expected.size
      expect result.exit_code == if lines == expected { 0 } else { 1 }
    }

    for at, line in lines {
      if line == expected[at] { continue }

      // It takes two failures of a record's own decoder to cost that record its text.
      words = expected[at].words().list()
      expect line.starts_with("! {words[..4].join(" ")} FAILED: ")
      expect result.stderr.count("the {words[1]} decoder") >= 2
    }
  })
}

// Timeouts.

test "each hung decoder is killed on time, whatever the others are doing" with scenarios {
  trace = concat([
    written(:radio, :event, 1, "hang"),
    written(:scheduler, :event, 1).repeat(3),
    written(:scheduler, :event, 1, "hang"),
  ])

  with_tool(() => {
    process = start_command("--radio ok --scheduler slow --control ok")
    process.type_bytes(trace)
    radio = "traceweave: the radio decoder gave no answer in 10s"
    scheduler = "traceweave: the scheduler decoder gave no answer in 10s"
    wait(9.5s)
    expect process.stderr() == ""
    wait(1s)
    expect process.stderr().lines() == [radio]
    wait(2s)
    expect process.stderr().lines() == [radio]
    wait(1s)
    expect process.stderr().lines() == [radio, scheduler]
    process.close_input()
    expect process.wait_for_exit(1m) == 1
  })
}

test "the timeout is for each answer, and not for the whole queue" with scenarios {
  trace =
    concat([written(:radio, :define, 1), written(:radio, :event, 1), written(:radio, :event, 1)])
  with_tool(() => {
    result = run_command("--radio slow --scheduler ok --control ok --timeout 1.5s", input: trace)
    expect result.exit_code == 0 and result.stderr == ""
  })
}

// Faults after the last answer.

test "a decoder that ends badly is reported, but the trace is still clean" with scenarios {
  trace = written(:radio, :define, 1) + written(:control, :define, 1)
  with_tool(() => {
    result = run_command("--radio clingy --scheduler ok --control grumpy", input: trace)
    expect result.exit_code == 0 and brief(result.stdout).size == 2
    expect result.stderr.lines() == [
      "traceweave: the control decoder wrote an unexpected line, \"goodbye\"",
      "traceweave: the control decoder exited with code 5",
      "traceweave: the radio decoder didn't exit when its input ended",
    ]
  })
}

// Two of these are still within the time that a decoder has to exit.
type Pause = Int where 0 <= it < 5000
type Cut = Int where 0 <= it <= 18

test "the first stray line is reported once, however late and in whatever pieces it comes" (
  pauses: (Pause, Pause),
  cut: Cut,
  trace_ends_after: Pause,
) with scenarios {
  stray = "cause 17\ncause 18\n"
  steps: List<ScriptStep> = [
    :read_until("hello\n"),
    :stdout("ready\n"),
    :read_until("\n"),
    :stdout("0 ok link down\n" + each("", stray)),
    :sleep(Duration.from_ms(pauses.0)),
    :stdout(stray[..cut]),
    :sleep(Duration.from_ms(pauses.1)),
    :stdout(stray[cut..]),
  ]

  with_tool(() => {
    Exec.register_once("/bin/sh", Script { steps })
    process = start_command("--only radio --radio ok")
    process.type_bytes(written(:radio, :event, 1))
    wait(Duration.from_ms(trace_ends_after))
    process.close_input()
    expect process.wait_for_exit(1m) == 0
    expect brief(process.stdout()) == ["0+24 radio event 1 link down"]
    expect process.stderr().lines() == [
      "traceweave: the radio decoder wrote an unexpected line, \"cause 17\"",
      "traceweave: left out 0 records and 0 skipped ranges",
    ]
  })
}
