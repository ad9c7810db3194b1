// These tests run the real main on a simulated machine.
import server/scenarios { CommandResult, run_command, write_file }
import ./samples { encode, record }

fn with_tool(scene: fn()) { scenarios.run(main, autostart: false, scene) }

test "a trace is read from a file or from standard input" with scenarios {
  trace = encode(record(:control, :event, 1, "ab"))
  stdout = "  0+26                0.000000 control   event 1    6162\n"
  with_tool(() => {
    write_file("trace", trace)
    expect run_command("trace") == CommandResult { stdout }
    expect run_command(each("", "-"), input: trace) == CommandResult { stdout }
  })
}

test "an empty trace is clean, and a damaged one exits with 1" with scenarios {
  with_tool(() => {
    expect run_command("") == CommandResult {}
    stdout = "! 0+5             SKIPPED 5 bytes: no record starts here\n"
    expect run_command("", input: "noise") == CommandResult { exit_code: 1, stdout }
  })
}

test "a trace that can't be read exits with 2" with scenarios {
  with_tool(() => {
    stderr = "traceweave: \"x\": no such file or folder\n"
    expect run_command("x") == CommandResult { exit_code: 2, stderr }
  })
}
