// Plays a Decoder's process for its tests: a step at a time, or with a Rig that follows a plan.
import ./decoder { Decoder, StrayLine }
import ./decoder_plans { Count, Planned, Trouble, count_tried, expected_outcomes }
import ./entries { Entry }
import ./records { Kind }
import ./samples

// Each record's offset is its position in `steps`.
pub fn decoder_of(steps: [(Kind, u16)], no_repeats: Bool = false) -> Decoder {
  var decoder = Decoder.new(no_repeats)
  for at, (kind, id) in steps { decoder.add(samples.record(:radio, kind, id, offset: at)) }
  decoder
}

pub fn start(edit decoder: Decoder) {
  decoder.process_started()
  expect decoder.take_requests() == "hello\n"
  decoder.receive("ready")
}

// Checks what's sent, and answers it.
pub fn exchange(edit decoder: Decoder, requests: Str, answers: [Str]) {
  expect decoder.take_requests() == requests
  for answer in answers { decoder.receive(answer) }
}

pub fn outcomes(edit decoder: Decoder) -> List<Text> {
  decoder.take_entries().map(entry => match entry {
    :decoded(record, text) => "{record.offset} {text}"
    :failed(record, reason) => "{record.offset} failed: {reason}"
    :unwanted(record) => "{record.offset} left out"
    :skipped(_) => panic("a decoder skips nothing")
  })
}

// Its process has died after answering two definitions, and before answering two events.
pub fn interrupted() -> Decoder {
  var decoder = decoder_of([(:define, 1), (:define, 2), (:event, 1), (:event, 1)])
  start(edit decoder)
  _ = decoder.take_requests()
  for answer in ["0 ok a", "1 ok b"] { decoder.receive(answer) }
  decoder.process_failed("crashed")
  expect outcomes(edit decoder) == ["0 a", "1 b"]
  decoder
}

// A decoder's process, which answers an event with the offset of the definition that it has.
pub data FakeProcess { unread: Deque<Text> = Deque(), known: Map<Text, Text> = Map() }

fn FakeProcess.answer(edit self, request: Str) -> Text {
  [offset, kind, id, _] = request.words().list() else return "ready"
  if kind == "define" { @known[id] = offset }
  if kind == "undefine" { @known.swap_remove(id) }
  "{offset} ok {@known.get(id) else "undefined"}"
}

// Plays a planned trace to a Decoder. Each record's offset is its position in the plan.
pub data Rig {
  plan: List<Planned>,
  holds_answers: Bool,
  read_size: Count,
  decoder: Decoder = Decoder.new(),
  process: FakeProcess = FakeProcess {},
  seen: Set<Int> = Set(),  // The records that some process has read.
  added: Size = 0,
  deaths: Size = 0,
}

pub fn Rig.add(edit self, count: Size) {
  for Planned { kind, id, has_payload, .. } in @plan[@added..].first_items(count) {
    @decoder.add(samples.record(:radio, kind, id, if has_payload { "a" } else { "" }, @added))
    @added += 1
  }
}

pub fn Rig.run(edit self, arrivals: Count) {
  while @added < @plan.size or @decoder.next_offset() is not none {
    @add(arrivals)
    @serve()
  }
}

pub fn Rig.fail_greetings(edit self, count: Size) {
  for _ in 0..count {
    @decoder.process_started()
    @decoder.process_failed("crashed")
  }
}

// Lets the process read once, and answer what it read unless it dies first.
pub fn Rig.serve(edit self) {
  if @decoder.needs_process() { @decoder.process_started() }
  for line in @decoder.take_requests().lines() { @process.unread.push_back(line) }

  var answers = List<Text>(), has_died = false
  for _ in 0..@read_size {
    request = @process.unread.pop_front() else break
    trouble = @read(request)
    has_died = trouble is :fatal | :fatal_once
    if has_died { break }
    answers.push(@process.answer(request))
    if trouble is :chatty { answers.push("debug") }
  }

  if has_died and @holds_answers { answers.clear() }
  for answer in answers {
    @decoder.receive(answer) catch StrayLine(_) {
      has_died = true
      break
    }
  }

  if has_died { @crash() }
}

pub fn Rig.crash(edit self) {
  @deaths += 1
  @process = FakeProcess {}
  @decoder.process_failed("crashed")
}

// Returns what the request does to the process this time.
fn Rig.read(edit self, request: Str) -> Trouble {
  offset = request.cut(' ').0.to_int() else return :harmless
  if @plan[offset].trouble is :fatal_once and @seen.has(offset) { return :harmless }
  @seen.add(offset)
  @plan[offset].trouble
}

// Plays the plan with a process that writes each answer at once, and with one that holds them. Both
// have to give the model's lines, and only the bad records that are tried may cost deaths.
pub fn play_both_ways(
  plan: [Planned],
  read_size: Count,
  arrivals: Count,
  no_repeats: Bool = false,
) -> ignorable List<Rig> {
  fatal = count_tried(plan, :fatal, no_repeats)
  passing = count_tried(plan, :fatal_once, no_repeats)
  [false, true].map(holds_answers => {
    var rig = Rig { plan, holds_answers, read_size, decoder: Decoder.new(no_repeats) }
    rig.run(arrivals)
    expect outcomes(edit rig.decoder) == expected_outcomes(plan, no_repeats: no_repeats)
    most_each = if holds_answers { 3 } else { 2 }
    expect 2 * fatal + passing <= rig.deaths <= most_each * fatal + passing
    rig
  })
}

pub fn was_fatal(entry: Entry) -> Bool {
  entry is :failed(_, reason) and reason.starts_with("the decoder crashed")
}
