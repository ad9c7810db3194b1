import ./records { Kind }
import ./samples

// Each record's offset is its position in `steps`.
fn decoder_of(steps: [(Kind, u16)]) -> Decoder {
  var decoder = Decoder.new()
  for at, (kind, id) in steps { decoder.add(samples.record(:radio, kind, id, offset: at)) }
  decoder
}

fn Decoder.start(edit self) {
  @process_started()
  expect @take_requests() == "hello\n"
  @receive("ready")
}

// Checks what's sent, and answers it.
fn Decoder.exchange(edit self, requests: Str, answers: [Str]) {
  expect @take_requests() == requests
  for answer in answers { @receive(answer) }
}

fn Decoder.outcomes(edit self) -> List<Text> {
  @take_entries().map(entry => match entry {
    :decoded(record, text) => "{record.offset} {text}"
    :failed(record, reason) => "{record.offset} failed: {reason}"
    :skipped(_) => panic("a decoder skips nothing")
  })
}

test "no process is needed until there's a record" { expect not Decoder.new().needs_process() }

test "records are sent ahead of their answers, and an error needs no restart" {
  var decoder = decoder_of([(:define, 1), (:event, 1)])
  decoder.start()
  decoder.exchange("0 define 1 -\n1 event 1 -\n", ["0 ok a"])
  decoder.exchange("", ["1 error b"])
  expect decoder.outcomes() == ["0 a", "1 failed: b"]
  expect not decoder.owes_answer() and not decoder.needs_process()
}

test "a restart replays what was in force, and not what the dead process had been sent" {
  var decoder = decoder_of([(:define, 1), (:event, 1), (:define, 1)])
  decoder.start()
  decoder.exchange("0 define 1 -\n1 event 1 -\n2 define 1 -\n", ["0 ok a"])
  decoder.process_failed("crashed")
  decoder.start()
  decoder.exchange("0 define 1 -\n", ["0 ok again"])
  decoder.exchange("1 event 1 -\n", ["1 ok b"])
  decoder.exchange("2 define 1 -\n", ["2 ok c"])
  expect decoder.outcomes() == ["0 a", "1 b", "2 c"]
}

test "a record that kills two processes is marked, and the next one resumes after it" {
  var decoder = decoder_of([(:define, 1), (:event, 1)])
  for _ in 0..2 {
    decoder.start()
    _ = decoder.take_requests()
    decoder.process_failed("crashed")
  }

  decoder.start()
  decoder.exchange("1 event 1 -\n", [])
  expect decoder.outcomes() == ["0 failed: the decoder crashed, so this id is now undefined"]
}

test "a line that's out of turn is refused" {
  var decoder = decoder_of([(:event, 1), (:event, 1)])
  decoder.start()
  expect decoder.receive("0 ok before it was asked") fails StrayLine {}
  _ = decoder.take_requests()
  expect decoder.receive(each("1 ok", "ready", "debug")) fails StrayLine {}
  expect decoder.outcomes().is_empty()
}

test "after three failed starts, records are marked without another try" {
  var decoder = decoder_of([(:event, 1)])
  for _ in 0..3 {
    decoder.process_started()
    decoder.process_failed("crashed")
  }

  decoder.add(samples.record(:radio, :define, 1, offset: 1))
  expect not decoder.needs_process()
  reason = "the decoder couldn't be started: it crashed"
  expect decoder.outcomes() == ["0 failed: {reason}", "1 failed: {reason}"]
}

test "failed starts only count while they're in a row" {
  var decoder = decoder_of([(:event, 1), (:event, 1)])
  for offset in 0..2 {
    for _ in 0..2 {
      decoder.process_started()
      decoder.process_failed("crashed")
    }

    decoder.start()
    _ = decoder.take_requests()
    decoder.receive("{offset} ok a")
    decoder.process_failed("crashed")
  }

  expect decoder.outcomes() == ["0 a", "1 a"]
}

test "a definition that can't be replayed stops decoding until the trace replaces it" {
  var decoder = decoder_of([(:define, 1), (:event, 1), (:define, 2), (:define, 1), (:event, 1)])
  decoder.start()
  _ = decoder.take_requests()
  decoder.receive("0 ok a")
  decoder.process_failed("crashed")
  for _ in 0..3 {
    decoder.start()
    decoder.exchange("0 define 1 -\n", [])
    decoder.process_failed("crashed")
  }

  decoder.start()
  decoder.exchange("2 define 2 -\n3 define 1 -\n", ["2 ok", "3 ok"])
  decoder.exchange("4 event 1 -\n", ["4 ok b"])
  failed = "failed: the decoder couldn't be restored: given definition 1, it crashed"
  expect decoder.outcomes() == ["0 a", "1 {failed}", "2 {failed}", "3 {failed}", "4 b"]
}

// A decoder's process, which answers an event with the offset of the definition that it has.
type FakeProcess { unread: Deque<Text> = Deque(), known: Map<Text, Text> = Map() }

fn FakeProcess.answer(edit self, request: Str) -> Text {
  [offset, kind, id, _] = request.words().list() else return "ready"
  if kind == "define" { @known[id] = offset }
  if kind == "undefine" { @known.swap_remove(id) }
  "{offset} ok {@known.get(id) else "undefined"}"
}

// Lets the process answer one request.
fn Decoder.advance(edit self, edit process: FakeProcess) {
  if @needs_process() {
    @process_started()
    process = FakeProcess {}
  }

  for line in @take_requests().lines() { process.unread.push_back(line) }
  if process.unread.pop_front() is some(request) { @receive(process.answer(request)) }
}

fn was_fatal(entry: Entry) -> Bool {
  entry is :failed(_, reason) and reason.starts_with("the decoder crashed")
}

type SmallId = u16 where it < 3
type Step = add(Kind, SmallId) | answer(count: SmallId) | crash

test "wherever it crashes, each record is decoded with the definition before it" (
  steps: List<Step>,
) {
  var decoder = Decoder.new(), process = FakeProcess {}, added = List<Record>()
  for step in steps {
    match step {
      :add(kind, id) => {
        record = samples.record(:radio, kind, id, offset: added.size)
        decoder.add(record)
        added.push(record)
      }
      :answer(count) => for _ in 0..=count * 2 { decoder.advance(edit process) }
      :crash => if decoder.phase is :starting | :restoring | :decoding {
        decoder.process_failed("crashed")
        process = FakeProcess {}
      }
    }
  }

  // The greeting, three definitions and then the records.
  for _ in 0..4 + added.size { decoder.advance(edit process) }

  finished = decoder.take_entries()
  crashes = steps.count(step => step is :crash)
  expect finished.map(entry => entry.offset()) == added.map(record => record.offset)
  expect 2 * finished.count(was_fatal) <= crashes
  expect crashes >= 3 or finished.all(entry => not entry.is_marker() or was_fatal(entry))
  for at, entry in finished {
    :decoded(record, text) = entry else continue
    latest = added[..at + 1].last_where(other => other.id == record.id and other.kind is not :event)
    if latest is some(change)
        and change.kind is :define
        and not was_fatal(finished[change.offset]) {
      expect text == "{change.offset}"
    } else {
      expect text == "undefined"
    }
  }
}
