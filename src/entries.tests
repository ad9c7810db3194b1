import ./samples

fn example() -> Record {
  Record { ..samples.record(:radio, :event, 7, "ab", offset: 120), micros: 3_000_250 }
}

expect Entry.decoded(example(), "rssi=-71").line()
  == "  120+26              3.000250 radio     event 7    rssi=-71\n"

expect Entry.decoded(example(), "").line() == "  120+26              3.000250 radio     event 7\n"

expect Entry.failed(example(), "too short").line()
  == "! 120+26              3.000250 radio     event 7    FAILED: too short\n"

expect Entry.skipped(Skip { offset: 9, size: 1, damage: :no_sync }).line()
  == "! 9+1             SKIPPED 1 byte: no record starts here\n"

test "a decoder's text can't forge a marker or reach the terminal" {
  line = Entry.decoded(example(), "a\tb\r! 0+1\u{1b}[2J").line()
  expect line.ends_with("a b\u{fffd}! 0+1\u{fffd}[2J\n")
}

test "every entry is one line, but an unwanted record has none" (entry: Entry) {
  line = entry.line()
  if entry is :unwanted(_) {
    expect line == ""
  } else {
    expect line.count("\n") == 1 and line.ends_with("\n")
  }

  expect line.starts_with("!") == (entry is :failed(_, _) | :skipped(_))
}
