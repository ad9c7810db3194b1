// A decoder for the simulated machine, which is started in place of the shell. It shows an event as
// its definition's text and then its own. Some payloads make it misbehave.
import codec
import io
import tasks
import server/scenarios

// Runs the scene on a simulated machine that has this program, and this decoder.
pub fn with_program(program: concurrent fn() -> u8, scene: fn()) {
  scenarios.run(program, autostart: false, other_programs: _ => run(), scene)
}

// The shell command is "ok", "slow", "missing", "mute", "grumpy", "clingy" or "impatient".
fn run() -> u8 {
  [_, command] = Env.args() else panic("it's run as sh -c COMMAND")
  if command == "missing" { return 127 }
  if command == "mute" { _ = tasks.sleep(24h) }
  patience = if command == "impatient" { 1s } else { forever }
  code = serve(if command == "slow" { 1s } else { 0s }, patience) catch _ { 1 }
  if command == "clingy" { _ = tasks.sleep(24h) }
  if command != "grumpy" { return code }
  io.write_stdout("goodbye\n") catch _ { return 1 }
  5
}

fn serve(delay: Duration, patience: Duration) -> u8 {
  var input = io.stdin(), known = Map<Text, Text>()
  while tasks.limit_waits(patience, () => input.read_line()?.utf8_lossy()) is some(request) {
    [offset, kind, id, hex] = request.words().list() else {
      io.write_stdout("ready\n")
      continue
    }

    payload = (codec.from_hex(hex) else []).utf8_lossy()
    if delay > 0s { _ = tasks.sleep(delay) }
    if payload == "crash" { return 9 }
    if payload == "hang" { _ = tasks.sleep(24h) }
    while payload == "dribble" and tasks.sleep(3s) is :woke { io.write_stdout("x") }
    if payload == "flood" { io.write_stdout("x".repeat(2 << 20)) }
    if payload == "babble" { io.write_stdout("debug: got here\n") }
    if payload == "half" {
      io.write_stdout("{offset} ok the first ha")
      return 9
    }

    if kind == "define" { known[id] = payload }
    if kind == "undefine" { known.swap_remove(id) }
    answer = if kind != "event" {
      "ok {payload}"
    } else if known.get(id) is some(name) {
      "ok {name}={payload}"
    } else {
      "error undefined"
    }

    io.write_stdout("{offset} {answer}\n")
  }

  0
}
