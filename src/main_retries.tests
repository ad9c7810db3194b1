// Whole runs in which a decoder can't be started, is given up on and is tried again.
import exec { Script }
import server/scenarios { run_command, start_command, wait, write_file }
import ./main { all_ok, brief, with_tool }
import ./records { Source }
import ./samples { written }

// Events of these sources in turn, which come to more than is ever read ahead.
fn long_run_of(sources: [Source]) -> List<u8> {
  payload = "x".repeat(65_000)
  sources.flat_map(source => written(source, :event, 1, payload)).repeat(18 / sources.size)
}

fn radio_has_text(output: Str) -> List<Bool> {
  output.lines().filter(line => line.contains(" radio ")).map(line => not line.starts_with("!"))
}

type Layout = List<(Source, Source)> where it.size <= 3
type TimeoutSeconds = Int where 1 <= it <= 600

// Giving up, and the next try.

test "a missing decoder costs only its own records" with scenarios {
  trace = concat([
    written(:radio, :define, 1),
    written(:control, :define, 1, "a"),
    written(:radio, :event, 1),
  ])
  with_tool(() => {
    result = run_command("--radio missing --scheduler ok --control ok", input: trace)
    failed = "FAILED: the decoder couldn't be started: it exited with code 127"
    expect brief(result.stdout) == [
      "! 0+24 radio define 1 {failed}",
      "24+25 control define 1 a",
      "! 49+24 radio event 1 {failed}",
    ]
    expect result.stderr.lines().size == 3
  })
}

test "a decoder that was given up on is tried again a minute later, with its definitions"
    with scenarios {
  with_tool(() => {
    for _ in 0..3 { Exec.register_once("/bin/sh", Script { code: 1 }) }
    process = start_command(all_ok)
    process.type_bytes(written(:radio, :define, 1, "x"))
    for (pause, payload) in [(59s, "a"), (2s, "b")] {
      wait(pause)
      process.type_bytes(written(:radio, :event, 1, payload))
    }

    process.close_input()
    expect process.wait_for_exit(1s) == 1
    failed = "FAILED: the decoder couldn't be started: it exited with code 1"
    expect brief(process.stdout()) == [
      "! 0+25 radio define 1 {failed}",
      "! 25+25 radio event 1 {failed}",
      "50+25 radio event 1 x=b",
    ]
  })
}

test "a decoder that prints a banner after `ready` hasn't started, and costs no definition"
    with scenarios {
  with_tool(() => {
    for _ in 0..3 {
      Exec.register_once("/bin/sh", Script { steps: [:stdout("ready\nv1.0\n"), :sleep(1h)] })
    }

    process = start_command(all_ok)
    process.type_bytes(written(:radio, :define, 1, "x") + written(:radio, :event, 1, "a"))
    wait(61s)
    process.type_bytes(written(:radio, :event, 1, "b"))
    process.close_input()
    expect process.wait_for_exit(1s) == 1
    failed = "FAILED: the decoder couldn't be started: it wrote an unexpected line, \"v1.0\""
    expect brief(process.stdout()) == [
      "! 0+25 radio define 1 {failed}",
      "! 25+25 radio event 1 {failed}",
      "50+25 radio event 1 x=b",
    ]
  })
}

// Other sources' failed starts put that try off.

test "decoders that never get ready don't take turns to time out" with scenarios {
  trace =
    long_run_of([:radio]) + long_run_of([:radio, :scheduler]) + long_run_of(Source.all).repeat(3)
  with_tool(() => {
    write_file("trace", trace)
    result = run_command("--radio mute --scheduler mute --control mute trace")
    expect result.exit_code == 1 and result.stderr.count("gave no answer in 10s") == 9
  })
}

test "a decoder that never gets ready costs three timeouts, however long they are" (
  layout: Layout,
  timeout: TimeoutSeconds,
  is_piped: Bool,
) with scenarios {
  set_time_limit(120s)
  trace = layout.flat_map(((one, other)) => long_run_of([one, other]))
    + Source.all.flat_map(source => written(source, :event, 1))
  with_tool(() => {
    write_file("trace", trace)
    options = "--radio mute --scheduler mute --control mute --timeout {timeout}s"
    result = if is_piped {
      run_command(options, input: trace)
    } else {
      run_command("{options} trace")
    }

    expect result.exit_code == 1
    for source in Source.all { expect result.stderr.count("the {source.name} decoder") == 3 }
  })
}

test "on a quiet live trace, a decoder comes back after a minute though others never do" (
  timeout: TimeoutSeconds,
) with scenarios {
  set_time_limit(120s)
  with_tool(() => {
    for _ in 0..3 { Exec.register_once("/bin/sh", Script { code: 1 }) }
    process = start_command("--radio ok --scheduler mute --control mute --timeout {timeout}s")
    for _ in 0..5 {
      for source in Source.all {
        process.type_bytes(written(source, :define, 1))
        wait(7s)
      }
    }

    process.close_input()
    expect process.wait_for_exit(1h) == 1
    expect radio_has_text(process.stdout()) == [false, false, false, true, true]
  })
}

test "on a live trace, a decoder comes back though the run is always waiting on another's starts"
    with scenarios {
  with_tool(() => {
    // This comes into force unsent. From then on it fails every replay, and brings the next try.
    hang = written(:scheduler, :define, 1, "hang")
    for _ in 0..3 { Exec.register_once("/bin/sh", Script { code: 1 }) }
    process = start_command("--only radio,scheduler --radio ok --scheduler ok --timeout 25s")
    process.type_bytes(hang)
    wait(61s)

    for _ in 0..3 { Exec.register_once("/bin/sh", Script { code: 1 }) }
    process.type_bytes(written(:radio, :define, 1))
    wait(1s)
    process.type_bytes((hang + long_run_of([:control]) + written(:radio, :event, 1)).repeat(3))
    process.close_input()
    expect process.wait_for_exit(1h) == 1
    expect radio_has_text(process.stdout()) == [false, false, true, true]
  })
}
