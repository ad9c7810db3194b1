import ./samples { record }

expect request(record(:radio, :define, 7, "hi", offset: 120)) == "120 define 7 6869\n"
expect request(record(:radio, :undefine, 7)) == "0 undefine 7 -\n"

fn answer_to_120(line: [u8]) -> Answer? {
  parse_answer(line, record(:radio, :event, 7, offset: 120))
}

expect answer_to_120("120 ok two  words") == :ok("two  words")
expect answer_to_120("120 ok") == :ok("")
expect answer_to_120("120 error too short") == :error("too short")

test "text that isn't UTF-8 is still an answer" {
  expect answer_to_120(concat(["120 ok a", [0xFF]])) == :ok("a\u{fffd}")
}

test "any other line is refused" {
  line = each("", "120", "120 ", "120 okay", "12 ok", "1200 ok", "ok", "ready", "120 event 7 -")
  expect answer_to_120(line) is none
}
