// These tests run the pipeline on a simulated machine, with a small limit on the text that's held.
import server/scenarios { run_command, start_command, wait }
import ./fake_decoder
import ./pool { Commands }
import ./records { Kind }
import ./samples

// The arguments are the limit, and the command of the scheduler and control decoders.
fn limited_main() -> u8 {
  [limit, command] = Env.args() else panic("there are two arguments")
  decoders = Pool.new(
    Commands { radio: "slow", scheduler: copy Str(command), control: copy Str(command) },
    10s,
    is_live: true,
  )
  text_limit = limit.to_int() else panic("a number")
  summary = run(Input.open(none), decoders, Selection {}, text_limit) catch _ { return 3 }
  if summary.has_markers { 1 } else { 0 }
}

fn with_tool(scene: fn()) {
  scenarios.run(limited_main, autostart: false, other_programs: _ => fake_decoder.run(), scene)
}

fn record(source: Source, kind: Kind, payload: Str) -> List<u8> {
  samples.encode(samples.record(source, kind, 1, payload))
}

type Payload = plain | crash | hang | babble | half
type Steps = List<(Source, Kind, Payload)> where it.size <= 12
type SmallLimit = Int where 1 <= it <= 20

test "pausing changes no line and costs no death" (steps: Steps, limit: SmallLimit) with scenarios {
  trace = steps.flat_map(((source, kind, payload)) => record(source, kind, payload.name))
  with_tool(() => {
    limited = run_command("{limit} ok", input: trace)
    unlimited = run_command("1000000 ok", input: trace)
    expect limited.stdout == unlimited.stdout and limited.exit_code == unlimited.exit_code
    expect limited.stderr.lines().sorted() == unlimited.stderr.lines().sorted()
    expect limited.stdout.lines().size == steps.size
  })
}

test "a decoder may be paused for minutes, and is timed out once it's resumed" with scenarios {
  trace = concat([
    record(:radio, :define, "a").repeat(300),
    record(:scheduler, :define, "a"),
    record(:scheduler, :event, "hang"),
  ])

  with_tool(() => {
    process = start_command("1 ok")
    process.type_bytes(trace)
    process.close_input()
    wait(309s)
    expect process.stderr() == ""
    wait(2s)
    expect process.stderr() == "traceweave: the scheduler decoder gave no answer in 10s\n"
    expect process.wait_for_exit(1m) == 1
  })
}

// It would wait for its first request until it lost patience, and that would be a failed start.
test "a decoder that dies while it's paused isn't restarted until it's resumed" with scenarios {
  trace = concat([
    record(:radio, :define, "a").repeat(30),
    record(:scheduler, :define, "a"),
    record(:scheduler, :event, "crash"),
    record(:scheduler, :event, "b"),
  ])

  with_tool(() => {
    result = run_command("1 impatient", input: trace)
    expect result.stdout.ends_with("a=b\n") and result.stdout.count("FAILED") == 1
    expect result.stderr == "traceweave: the scheduler decoder exited with code 9\n".repeat(2)
  })
}
