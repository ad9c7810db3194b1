import ./records { Kind }
import ./samples

// Each record's offset is its position in `steps`.
fn decoder_of(steps: [(Kind, u16)], no_repeats: Bool = false) -> Decoder {
  var decoder = Decoder.new(no_repeats)
  for at, (kind, id) in steps { decoder.add(samples.record(:radio, kind, id, offset: at)) }
  decoder
}

fn Decoder.start(edit self) {
  @process_started()
  expect @take_requests() == "hello\n"
  @receive("ready")
}

// Checks what's sent, and answers it.
fn Decoder.exchange(edit self, requests: Str, answers: [Str]) {
  expect @take_requests() == requests
  for answer in answers { @receive(answer) }
}

fn Decoder.outcomes(edit self) -> List<Text> {
  @take_entries().map(entry => match entry {
    :decoded(record, text) => "{record.offset} {text}"
    :failed(record, reason) => "{record.offset} failed: {reason}"
    :unwanted(record) => "{record.offset} left out"
    :skipped(_) => panic("a decoder skips nothing")
  })
}

test "no process is needed until there's a record" { expect not Decoder.new().needs_process() }

test "records are sent ahead of their answers, and an error needs no restart" {
  var decoder = decoder_of([(:define, 1), (:event, 1)])
  decoder.start()
  decoder.exchange("0 define 1 -\n1 event 1 -\n", ["0 ok a"])
  decoder.exchange("", ["1 error b"])
  expect decoder.outcomes() == ["0 a", "1 failed: b"]
  expect not decoder.owes_answer() and not decoder.needs_process()
}

test "a restart replays what was in force, and not what the dead process had been sent" {
  var decoder = decoder_of([(:define, 1), (:event, 1), (:define, 1)])
  decoder.start()
  decoder.exchange("0 define 1 -\n1 event 1 -\n2 define 1 -\n", ["0 ok a"])
  decoder.process_failed("crashed")
  decoder.start()
  decoder.exchange("0 define 1 -\n", ["0 ok again"])
  decoder.exchange("1 event 1 -\n", ["1 ok b"])
  decoder.exchange("2 define 1 -\n", ["2 ok c"])
  expect decoder.outcomes() == ["0 a", "1 b", "2 c"]
}

test "a record that kills two processes is marked, and the next one resumes after it" {
  var decoder = decoder_of([(:define, 1), (:event, 1)])
  for _ in 0..2 {
    decoder.start()
    _ = decoder.take_requests()
    decoder.process_failed("crashed")
  }

  decoder.start()
  decoder.exchange("1 event 1 -\n", [])
  expect decoder.outcomes() == ["0 failed: the decoder crashed, so this id is now undefined"]
}

test "unanswered records go one at a time, until the fatal one is found" {
  var decoder = decoder_of([(:event, 1), (:event, 1), (:event, 1), (:event, 1)])
  decoder.start()
  _ = decoder.take_requests()
  decoder.process_failed("crashed")
  decoder.start()
  decoder.exchange("0 event 1 -\n", ["0 ok a"])
  for _ in 0..2 {
    decoder.exchange("1 event 1 -\n", [])
    decoder.process_failed("crashed")
    decoder.start()
  }

  decoder.exchange("2 event 1 -\n3 event 1 -\n", [])
  expect decoder.outcomes() == ["0 a", "1 failed: the decoder crashed"]
}

test "a crash that doesn't come again slows only the 8192 records that had been sent" {
  var decoder = decoder_of(List.filled(20_000, (Kind.event, u16(1))))
  decoder.start()
  expect decoder.take_requests().lines().size == 8192
  decoder.process_failed("crashed")
  decoder.start()
  for offset in 0..8192 { decoder.exchange("{offset} event 1 -\n", ["{offset} ok a"]) }
  expect decoder.take_requests().lines().size == 8192

  // Each answer makes room for another request.
  decoder.receive("8192 ok a")
  decoder.exchange("16384 event 1 -\n", [])
}

test "a line that's out of turn is refused" {
  var decoder = decoder_of([(:event, 1), (:event, 1)])
  decoder.start()
  expect decoder.receive("0 ok before it was asked") fails StrayLine {}
  _ = decoder.take_requests()
  expect decoder.receive(each("1 ok", "ready", "debug")) fails StrayLine {}
  expect decoder.outcomes().is_empty()
}

// Its process has died after answering two definitions, and before answering two events.
fn interrupted() -> Decoder {
  var decoder = decoder_of([(:define, 1), (:define, 2), (:event, 1), (:event, 1)])
  decoder.start()
  _ = decoder.take_requests()
  for answer in ["0 ok a", "1 ok b"] { decoder.receive(answer) }
  decoder.process_failed("crashed")
  expect decoder.outcomes() == ["0 a", "1 b"]
  decoder
}

test "a process that strays after a replayed definition is sent nothing more" {
  var decoder = interrupted()
  decoder.start()
  decoder.exchange("0 define 1 -\n1 define 2 -\n", ["0 ok", "1 ok"])
  expect decoder.receive("debug") fails StrayLine {}
  expect decoder.take_requests() == ""
}

test "a stray line isn't blamed on the replay once a record has been sent" {
  var decoder = interrupted()
  decoder.start()
  decoder.exchange("0 define 1 -\n1 define 2 -\n", ["0 ok", "1 ok"])
  decoder.exchange("2 event 1 -\n", ["2 ok c"])
  expect decoder.receive("debug") fails StrayLine {}
  decoder.process_failed("strayed")
  expect decoder.failed_starts == 0
}

test "a stray line isn't blamed on an earlier process's replay" {
  var decoder = interrupted()
  decoder.start()
  decoder.exchange("0 define 1 -\n1 define 2 -\n", ["0 ok"])
  decoder.process_failed("crashed")
  decoder.process_started()
  expect decoder.receive("debug") fails StrayLine {}
  expect decoder.current_request() is :greeting
}

test "a failed start isn't blamed on a definition that wasn't sent" {
  var decoder = interrupted()
  replayed = each(0, 1)
  strays = each(false, true)
  for attempt in 0..3 {
    decoder.start()
    if attempt > 0 and replayed == 1 { decoder.exchange("0 define 1 -\n", ["0 ok"]) }
    if strays { expect decoder.receive("debug") fails StrayLine {} }
    decoder.process_failed("crashed")
  }

  step = if replayed == 0 { "started:" } else { "restored: given definition 1," }
  reason = "the decoder couldn't be {step} it crashed"
  expect decoder.outcomes() == ["2 failed: {reason}", "3 failed: {reason}"]
}

test "a record isn't marked for one crash, after a death from before it was sent" {
  var decoder = decoder_of([(:event, 1)])
  decoder.start()
  decoder.exchange("0 event 1 -\n", ["0 ok a"])
  decoder.add(samples.record(:radio, :event, 1, offset: 1))
  if each(false, true) {
    expect decoder.receive("debug") fails StrayLine {}
    _ = decoder.take_requests()  // The pool asks for these while the process is being killed.
  }

  decoder.process_failed("crashed")
  decoder.start()
  decoder.exchange("1 event 1 -\n", [])
  decoder.process_failed("crashed")
  expect decoder.outcomes() == ["0 a"]
}

test "after a failed start, definitions go one at a time" {
  var decoder = interrupted()
  for _ in 0..each(1, 2) {
    decoder.process_started()
    expect decoder.take_requests() == "hello\n"
    expect decoder.receive("hello") fails StrayLine {}
    decoder.process_failed("strayed")
  }

  decoder.start()
  decoder.exchange("0 define 1 -\n", ["0 ok"])
  decoder.exchange("1 define 2 -\n", ["1 ok"])
}

test "after three failed starts, records are marked without another try" {
  var decoder = decoder_of([(:event, 1)])
  for _ in 0..3 {
    decoder.process_started()
    decoder.process_failed("crashed")
  }

  decoder.add(samples.record(:radio, :define, 1, offset: 1))
  expect not decoder.needs_process()
  reason = "the decoder couldn't be started: it crashed"
  expect decoder.outcomes() == ["0 failed: {reason}", "1 failed: {reason}"]
}

test "failed starts only count while they're in a row" {
  var decoder = decoder_of([(:event, 1), (:event, 1)])
  for offset in 0..2 {
    for _ in 0..2 {
      decoder.process_started()
      decoder.process_failed("crashed")
    }

    decoder.start()
    _ = decoder.take_requests()
    decoder.receive("{offset} ok a")
    decoder.process_failed("crashed")
  }

  expect decoder.outcomes() == ["0 a", "1 a"]
}

test "a definition that can't be replayed stops decoding until the trace replaces it" {
  var decoder = decoder_of([(:define, 1), (:event, 1), (:define, 2), (:define, 1), (:event, 1)])
  decoder.start()
  _ = decoder.take_requests()
  decoder.receive("0 ok a")
  decoder.process_failed("crashed")
  for _ in 0..3 {
    decoder.start()
    decoder.exchange("0 define 1 -\n", [])
    decoder.process_failed("crashed")
  }

  decoder.start()
  decoder.exchange("2 define 2 -\n3 define 1 -\n", ["2 ok", "3 ok"])
  decoder.exchange("4 event 1 -\n", ["4 ok b"])
  failed = "failed: the decoder couldn't be restored: given definition 1, it crashed"
  expect decoder.outcomes() == ["0 a", "1 {failed}", "2 {failed}", "3 {failed}", "4 b"]
}

// A decoder's process, which answers an event with the offset of the definition that it has.
type FakeProcess { unread: Deque<Text> = Deque(), known: Map<Text, Text> = Map() }

fn FakeProcess.answer(edit self, request: Str) -> Text {
  [offset, kind, id, _] = request.words().list() else return "ready"
  if kind == "define" { @known[id] = offset }
  if kind == "undefine" { @known.swap_remove(id) }
  "{offset} ok {@known.get(id) else "undefined"}"
}

fn was_fatal(entry: Entry) -> Bool {
  entry is :failed(_, reason) and reason.starts_with("the decoder crashed")
}

type SmallId = u16 where it < 3
type Step = add(Kind, SmallId) | answer(count: SmallId) | crash

test "wherever it crashes, each record is decoded with the definition before it" (
  steps: List<Step>,
) {
  var rig = Rig { plan: [], holds_answers: false, read_size: 1 }, crashes = 0
  for step in steps {
    match step {
      :add(kind, id) => {
        rig.plan.push(Planned { kind, id, trouble: :harmless })
        rig.add(1)
      }
      :answer(count) => for _ in 0..=count * 2 { rig.serve() }
      :crash => if rig.decoder.has_process() {
        rig.crash()
        crashes += 1
      }
    }
  }

  // The greeting, three definitions and then the records.
  for _ in 0..4 + rig.plan.size { rig.serve() }

  finished = rig.decoder.take_entries()
  expect rig.deaths == crashes and finished.size == rig.plan.size
  for at, entry in finished { expect entry.offset() == at }
  expect 2 * finished.count(was_fatal) <= crashes
  expect crashes >= 3 or finished.all(entry => not entry.is_marker() or was_fatal(entry))
  for at, entry in finished {
    :decoded(record, text) = entry else continue
    latest = rig.plan[..at + 1].find_last_where(
      other => other.id == record.id and other.kind is not :event
    )
    if latest is some(offset)
        and rig.plan[offset].kind is :define
        and not was_fatal(finished[offset]) {
      expect text == "{offset}"
    } else {
      expect text == "undefined"
    }
  }
}

// What a record does to a process that reads it. A `chatty` one's answer has a stray line after it.
type Trouble = harmless | fatal | fatal_once | chatty
data Planned { kind: Kind, id: SmallId, trouble: Trouble, has_payload: Bool = false }

// How many records are in a run or arrive at a time, or how many requests a process reads before
// it waits.
type Count = Int where 1 <= it <= 50

// Plays a planned trace to a Decoder. Each record's offset is its position in the plan.
type Rig {
  plan: List<Planned>,
  holds_answers: Bool,
  read_size: Count,
  decoder: Decoder = Decoder.new(),
  process: FakeProcess = FakeProcess {},
  seen: Set<Int> = Set(),  // The records that some process has read.
  added: Size = 0,
  deaths: Size = 0,
}

fn Rig.add(edit self, count: Size) {
  for Planned { kind, id, has_payload, .. } in @plan[@added..].first_items(count) {
    @decoder.add(samples.record(:radio, kind, id, if has_payload { "a" } else { "" }, @added))
    @added += 1
  }
}

fn Rig.run(edit self, arrivals: Count) {
  while @added < @plan.size or not @decoder.backlog.waiting.is_empty() {
    @add(arrivals)
    @serve()
  }
}

fn Rig.fail_greetings(edit self, count: Size) {
  for _ in 0..count {
    @decoder.process_started()
    @decoder.process_failed("crashed")
  }
}

// Lets the process read once, and answer what it read unless it dies first.
fn Rig.serve(edit self) {
  if @decoder.needs_process() { @decoder.process_started() }
  for line in @decoder.take_requests().lines() { @process.unread.push_back(line) }

  var answers = List<Text>(), has_died = false
  for _ in 0..@read_size {
    request = @process.unread.pop_front() else break
    trouble = @read(request)
    has_died = trouble is :fatal | :fatal_once
    if has_died { break }
    answers.push(@process.answer(request))
    if trouble is :chatty { answers.push("debug") }
  }

  if has_died and @holds_answers { answers.clear() }
  for answer in answers {
    @decoder.receive(answer) catch StrayLine(_) {
      has_died = true
      break
    }
  }

  if has_died { @crash() }
}

fn Rig.crash(edit self) {
  @deaths += 1
  @process = FakeProcess {}
  @decoder.process_failed("crashed")
}

// Returns what the request does to the process this time.
fn Rig.read(edit self, request: Str) -> Trouble {
  offset = request.cut(' ').0.to_int() else return :harmless
  if @plan[offset].trouble is :fatal_once and @seen.has(offset) { return :harmless }
  @seen.add(offset)
  @plan[offset].trouble
}

const not_tried = "failed: not tried, since the decoder keeps failing"

// What each record should come to, if no process could be started for those from `outage` up to
// `outage_end`. It knows nothing of restarts, or of when a process flushes.
fn expected_outcomes(
  plan: [Planned],
  outage: Size = 0,
  outage_end: Size = 0,
  no_repeats: Bool = false,
) -> List<Text> {
  var outcomes = List<Text>(), in_force = Map<u16, Int>(), has_given_up = false
  var fatal_in_row = 0, untried_left = 0
  for at, Planned { kind, id, trouble, has_payload } in plan {
    obstacle = in_force.values().filter(offset => plan[offset].trouble is :fatal | :chatty).min()
    is_same = in_force.get(id) is some(earlier) and plan[earlier].has_payload == has_payload
    if no_repeats and kind is :define and is_same {
      brings_try = at >= outage_end and obstacle == in_force.get(id)
      if at + 1 == outage_end or brings_try { has_given_up = false }
      outcomes.push("{at} left out")
      continue
    }

    if kind is :event and untried_left > 0 and not has_given_up {
      untried_left -= 1
      outcomes.push("{at} {not_tried}")
      continue
    }

    if kind is not :event { in_force.swap_remove(id) }
    if outage <= at < outage_end {
      has_given_up = at + 1 < outage_end
      outcomes.push("{at} failed: the decoder couldn't be started: it crashed")
    } else if obstacle is some(offset) {
      has_given_up = in_force.has(plan[offset].id)
      reason = "given definition {plan[offset].id}, it crashed"
      outcomes.push("{at} failed: the decoder couldn't be restored: {reason}")
    } else if trouble is :fatal {
      consequence = if kind is :define { ", so this id is now undefined" } else { "" }
      outcomes.push("{at} failed: the decoder crashed{consequence}")
      if kind is :event {
        fatal_in_row += 1
        if fatal_in_row >= 8 { untried_left = 8 << (fatal_in_row - 8) }
      }

      continue
    } else {
      definition = if kind is :define { at } else { in_force.get(id) }
      outcomes.push(if definition is some(offset) { "{at} {offset}" } else { "{at} undefined" })
      if kind is :event { fatal_in_row = 0 }
    }

    if kind is :define { in_force[id] = at }
  }

  outcomes
}

// How many records that have this trouble should be given to a process.
fn count_tried(plan: [Planned], trouble: Trouble, no_repeats: Bool = false) -> Int {
  var count = 0
  for at, outcome in expected_outcomes(plan, no_repeats: no_repeats) {
    is_sent = not outcome.ends_with(not_tried) and not outcome.ends_with("left out")
    if plan[at].trouble == trouble and is_sent { count += 1 }
  }

  count
}

fn events(count: Size, trouble: Trouble) -> List<Planned> {
  List.filled(count, Planned { kind: :event, id: 0, trouble })
}

// Puts a run of good events before each record, since it's their number that mustn't matter.
fn padded(steps: [(Count, Quiet)]) -> List<Planned> {
  var plan = List<Planned>()
  for (count, planned) in steps {
    plan.grow_by(count - 1, Planned { kind: :event, id: planned.id, trouble: :harmless })
    plan.push(planned)
  }

  plan
}

type Quiet = Planned where it.trouble is not :chatty
type Steps = List<(Count, Quiet)> where it.size <= 12

// Plays the plan with a process that writes each answer at once, and with one that holds them. Both
// have to give the model's lines, and only the bad records that are tried may cost deaths.
fn play_both_ways(
  plan: [Planned],
  read_size: Count,
  arrivals: Count,
  no_repeats: Bool = false,
) -> ignorable List<Rig> {
  fatal = count_tried(plan, :fatal, no_repeats)
  passing = count_tried(plan, :fatal_once, no_repeats)
  [false, true].map(holds_answers => {
    var rig = Rig { plan, holds_answers, read_size, decoder: Decoder.new(no_repeats) }
    rig.run(arrivals)
    expect rig.decoder.outcomes() == expected_outcomes(plan, no_repeats: no_repeats)
    most_each = if holds_answers { 3 } else { 2 }
    expect 2 * fatal + passing <= rig.deaths <= most_each * fatal + passing
    rig
  })
}

test "however answers are held, the lines are the same and only bad records cost restarts" (
  steps: Steps,
  read_size: Count,
  arrivals: Count,
) {
  plan = padded(steps)
  later = expected_outcomes(plan + events(16, :harmless))
  rest_of_stretch = later[plan.size..].count(outcome => outcome.ends_with(not_tried))
  var rigs = play_both_ways(plan, read_size, arrivals)
  for edit rig in rigs {
    // The trouble is past, so records are sent ahead of their answers again.
    for offset in 0..rest_of_stretch + 3 {
      rig.decoder.add(samples.record(:radio, :event, 0, offset: plan.size + offset))
    }

    while rig.decoder.phase is not :decoding { rig.serve() }
    expect rig.decoder.take_requests().lines().size == 3
  }
}

// A record whose effect on a process is the same every time.
type Steady = Planned where it.trouble is not :fatal_once
type SteadyPlan = List<Steady> where 1 <= it.size <= 12
type FailedGreetings = Int where 0 <= it < 3

// A fatal definition comes into force if it arrives while no process can be started.
test "however answers are held, a failed replay is blamed on the definition that caused it" (
  missed: SteadyPlan,
  later: SteadyPlan,
  failed_greetings: FailedGreetings,
  read_size: Count,
  arrivals: Count,
) {
  plan: List<Planned> = (missed + later).map(planned => planned)
  for holds_answers in [false, true] {
    var rig = Rig { plan, holds_answers, read_size }
    rig.add(missed.size)
    rig.fail_greetings(3)
    rig.decoder.try_again()

    // These leave fewer starts in which to find the definition.
    rig.add(1)
    rig.fail_greetings(failed_greetings)
    rig.run(arrivals)
    expect rig.decoder.outcomes() == expected_outcomes(plan, outage_end: missed.size)

    // A chatty record costs one death when it's decoded, and may then fail three replays. That can
    // also bring into force one fatal definition that has cost a death already, as in the next
    // test.
    fatal = plan.count(planned => planned.trouble is :fatal)
    chatty = plan.count(planned => planned.trouble is :chatty)
    expect rig.deaths <= 3 * fatal + 4 * chatty + min(fatal, chatty)
  }
}

test "a definition that's marked unsent gets three replays, though it killed a process before" {
  plan =
    [Trouble.chatty, :fatal, :harmless].map(trouble => Planned { kind: :define, id: 0, trouble })
  var rig = Rig { plan, holds_answers: true, read_size: 2 }
  rig.run(arrivals: 3)
  expect rig.decoder.outcomes() == expected_outcomes(plan)
  expect rig.deaths == 2 * (1 + 3)
}

// Fatal events come in runs here, so that rows are long enough to start stretches.
type Run = bad(Count) | good(Count) | one(Quiet)
type Runs = List<Run> where it.size <= 8

fn plan_of(runs: [Run]) -> List<Planned> {
  runs.flat_map(run => match run {
    :bad(count) => events(count, :fatal)
    :good(count) => events(count, :harmless)
    :one(planned) => [planned]
  })
}

test "however answers are held, the same events go untried, and they cost no death" (
  runs: Runs,
  read_size: Count,
  arrivals: Count,
) {
  play_both_ways(plan_of(runs), read_size, arrivals)
}

test "events that are marked for failed starts count toward neither a row nor a stretch" (
  burst: Count,
  missed: SteadyPlan,
  later: Runs,
  read_size: Count,
  arrivals: Count,
) {
  for holds_answers in [false, true] {
    var rig = Rig { plan: events(burst, :fatal), holds_answers, read_size }
    rig.run(arrivals)
    for planned in missed { rig.plan.push(planned) }
    rig.add(missed.size)
    if rig.decoder.needs_process() {
      rig.fail_greetings(3)
      rig.decoder.try_again()
    }

    rig.plan.append(plan_of(later))
    expected = expected_outcomes(rig.plan, burst, burst + missed.size)

    // A definition that's marked unsent would have its one crash in a replay, as in the next test.
    // The model knows nothing of those, so that crash counts as past.
    for at, outcome in expected {
      if outcome.contains("couldn't be restored") { rig.seen.add(at) }
    }

    rig.run(arrivals)
    expect rig.decoder.outcomes() == expected
  }
}

test "three definitions that each fail their first replay are three failed starts" {
  var plan: List<Planned> = [Planned { kind: :define, id: 0, trouble: :fatal }]
  for id in [2, 1, 0] {
    plan.push(Planned { kind: :define, id: u16(id), trouble: :fatal_once })
  }

  var rig = Rig { plan: plan + events(1, :harmless), holds_answers: false, read_size: 1 }
  rig.add(1)
  rig.fail_greetings(3)
  rig.decoder.try_again()
  rig.run(arrivals: 1)
  reason = "the decoder couldn't be restored: given definition 0, it crashed"
  expect rig.decoder.outcomes().last() == "4 failed: {reason}" and rig.deaths == 3 + 3
}

type LongBurst = Int where 8 <= it <= 600

test "a burst costs one more fatal event as it doubles, and no more good events than its length" (
  burst: LongBurst,
  holds_answers: Bool,
  read_size: Count,
  arrivals: Count,
) {
  define = Planned { kind: :define, id: 0, trouble: :harmless }
  plan = [define] + events(burst, :fatal) + [define] + events(burst + 1, :harmless)
  var rig = Rig { plan, holds_answers, read_size }
  rig.run(arrivals)

  fatal = rig.decoder.finished.count(was_fatal)
  expect fatal >= 8 and 8 << (fatal - 8) <= burst
  expect rig.deaths <= 2 * fatal + 1
  expect rig.decoder.outcomes().last() == "{plan.size - 1} {burst + 1}"
}

test "a repeat isn't sent, holds nothing back, and needs no process" {
  var decoder =
    decoder_of([(:define, 1), (:define, 1), (:event, 1), (:define, 1)], no_repeats: true)
  decoder.start()
  decoder.exchange("0 define 1 -\n2 event 1 -\n", ["0 error a", "2 ok b"])
  expect not decoder.owes_answer()
  decoder.process_failed("crashed")
  decoder.add(samples.record(:radio, :define, 1, offset: 4))
  expect not decoder.needs_process()
  expect decoder.outcomes() == ["0 failed: a", "1 left out", "2 b", "3 left out", "4 left out"]
}

test "the first repeat of a definition that proves fatal is sent in its own place" {
  var decoder = decoder_of(
    [(:define, 1), (:event, 1), (:define, 1), (:define, 1), (:event, 1)],
    no_repeats: true,
  )
  for requests in ["0 define 1 -\n1 event 1 -\n4 event 1 -\n", "0 define 1 -\n"] {
    decoder.start()
    decoder.exchange(requests, [])
    decoder.process_failed("crashed")
  }

  decoder.start()
  decoder.exchange("1 event 1 -\n2 define 1 -\n4 event 1 -\n", ["1 ok a", "2 ok b", "4 ok c"])
  expect decoder.outcomes()[1..] == ["1 a", "2 b", "3 left out", "4 c"]
}

// Gives the same definition again after each record, also within bursts and stretches.
fn with_repeats(plan: [Planned]) -> List<Planned> {
  plan.flat_map(planned => [planned, Planned { ..planned, kind: :define, trouble: :harmless }])
}

test "however answers are held, the same repeats are left out, and they cost no death" (
  runs: Runs,
  read_size: Count,
  arrivals: Count,
) {
  plan = with_repeats(plan_of(runs)) + plan_of(runs)
  play_both_ways(plan, read_size, arrivals, no_repeats: true)
}

test "repeats are left out through failed starts, and replace no definition that fails its replay" (
  missed: SteadyPlan,
  later: SteadyPlan,
  read_size: Count,
  arrivals: Count,
) {
  plan = with_repeats((missed + later).map(planned => planned))
  outage_end = 2 * missed.size
  for holds_answers in [false, true] {
    var rig = Rig { plan, holds_answers, read_size, decoder: Decoder.new(no_repeats: true) }
    rig.add(outage_end)
    rig.fail_greetings(3)
    rig.decoder.try_again()
    rig.run(arrivals)
    expect rig.decoder.outcomes() == expected_outcomes(plan, 0, outage_end, no_repeats: true)
  }
}

type Sound = List<(Kind, SmallId, Bool)> where it.size <= 12

test "once a decoder has recovered, leaving out repeats doesn't change which events are decoded" (
  later: Sound,
  shaky: SmallId,
  arrivals: Count,
) {
  var plan = List.filled_by(3, id => Planned { kind: :define, id: u16(id), trouble: :harmless })
  plan.append(events(1, :fatal_once))
  for (kind, id, has_payload) in later {
    plan.push(Planned { kind, id, trouble: :harmless, has_payload })
    plan.append(events(1, :harmless))
  }

  runs = [false, true].map(no_repeats => {
    var rig = Rig { plan, holds_answers: false, read_size: 1, decoder: Decoder.new(no_repeats) }
    rig.add(3 + arrivals)
    while rig.deaths < 1 { rig.serve() }
    rig.plan[shaky].trouble = :fatal
    while rig.deaths < 1 + 3 { rig.serve() }
    rig.plan[shaky].trouble = :harmless
    rig.run(arrivals)
    rig.decoder.finished.filter_map(entry => {
      if entry is :decoded(record, _) and record.kind is :event { record.offset } else { none }
    })
  })

  expect runs[0] == runs[1]
}
