// These tests run the pipeline on a simulated machine, with a small limit on the text that's held.
import server/scenarios { run_command, start_command, wait }
import ./fake_decoder { with_program }
import ./pool { Commands }
import ./records { Kind }
import ./samples { written }

// The arguments are the limit, and the command of the scheduler and control decoders.
fn limited_main() -> u8 {
  [limit, command] = Env.args() else panic("there are two arguments")
  decoders = Pool.new(
    Commands { radio: "slow", scheduler: copy Str(command), control: copy Str(command) },
    10s,
    is_live: true,
  )
  text_limit = limit.to_int() else panic("a number")
  summary = run(Input.open(none), decoders, Selection {}, text_limit) catch _ { return 3 }
  if summary.has_markers { 1 } else { 0 }
}

type Payload = plain | crash | hang | babble | half
type Steps = List<(Source, Kind, Payload)> where it.size <= 12
type SmallLimit = Int where 1 <= it <= 20

test "pausing changes no line and costs no death" (steps: Steps, limit: SmallLimit) with scenarios {
  trace = steps.flat_map(((source, kind, payload)) => written(source, kind, 1, payload.name))
  with_program(limited_main, () => {
    limited = run_command("{limit} ok", input: trace)
    unlimited = run_command("1000000 ok", input: trace)
    expect limited.stdout == unlimited.stdout and limited.exit_code == unlimited.exit_code
    expect limited.stderr.lines().sorted() == unlimited.stderr.lines().sorted()
    expect limited.stdout.lines().size == steps.size
  })
}

test "a decoder may be paused for minutes, and is timed out once it's resumed" with scenarios {
  trace = concat([
    written(:radio, :define, 1, "a").repeat(300),
    written(:scheduler, :define, 1, "a"),
    written(:scheduler, :event, 1, "hang"),
  ])

  with_program(limited_main, () => {
    process = start_command("1 ok")
    process.type_bytes(trace)
    process.close_input()
    wait(309s)
    expect process.stderr() == ""
    wait(2s)
    expect process.stderr() == "traceweave: the scheduler decoder gave no answer in 10s\n"
    expect process.wait_for_exit(1m) == 1
  })
}

// It would wait for its first request until it lost patience, and that would be a failed start.
test "a decoder that dies while it's paused isn't restarted until it's resumed" with scenarios {
  trace = concat([
    written(:radio, :define, 1, "a").repeat(30),
    written(:scheduler, :define, 1, "a"),
    written(:scheduler, :event, 1, "crash"),
    written(:scheduler, :event, 1, "b"),
  ])

  with_program(limited_main, () => {
    result = run_command("1 impatient", input: trace)
    expect result.stdout.ends_with("a=b\n") and result.stdout.count("FAILED") == 1
    expect result.stderr == "traceweave: the scheduler decoder exited with code 9\n".repeat(2)
  })
}
