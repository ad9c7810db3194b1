// What a Decoder does when its processes fail before they're sent a record.
import ./decoder { StrayLine }
import ./decoder_plans { Count, Planned, SteadyPlan, Trouble, events, expected_outcomes }
import ./decoder_rig { Rig, decoder_of, exchange, interrupted, outcomes, start }
import ./samples

test "after three failed starts, records are marked without another try" {
  var decoder = decoder_of([(:event, 1)])
  for _ in 0..3 {
    decoder.process_started()
    decoder.process_failed("crashed")
  }

  decoder.add(samples.record(:radio, :define, 1, offset: 1))
  expect not decoder.needs_process()
  reason = "the decoder couldn't be started: it crashed"
  expect outcomes(edit decoder) == ["0 failed: {reason}", "1 failed: {reason}"]
}

test "failed starts only count while they're in a row" {
  var decoder = decoder_of([(:event, 1), (:event, 1)])
  for offset in 0..2 {
    for _ in 0..2 {
      decoder.process_started()
      decoder.process_failed("crashed")
    }

    start(edit decoder)
    _ = decoder.take_requests()
    decoder.receive("{offset} ok a")
    decoder.process_failed("crashed")
  }

  expect outcomes(edit decoder) == ["0 a", "1 a"]
}

test "after a failed start, definitions go one at a time" {
  var decoder = interrupted()
  for _ in 0..each(1, 2) {
    decoder.process_started()
    expect decoder.take_requests() == "hello\n"
    expect decoder.receive("hello") fails StrayLine {}
    decoder.process_failed("strayed")
  }

  start(edit decoder)
  exchange(edit decoder, "0 define 1 -\n", ["0 ok"])
  exchange(edit decoder, "1 define 2 -\n", ["1 ok"])
}

test "a failed start isn't blamed on a definition that wasn't sent" {
  var decoder = interrupted()
  replayed = each(0, 1)
  strays = each(false, true)
  for attempt in 0..3 {
    start(edit decoder)
    if attempt > 0 and replayed == 1 { exchange(edit decoder, "0 define 1 -\n", ["0 ok"]) }
    if strays { expect decoder.receive("debug") fails StrayLine {} }
    decoder.process_failed("crashed")
  }

  step = if replayed == 0 { "started:" } else { "restored: given definition 1," }
  reason = "the decoder couldn't be {step} it crashed"
  expect outcomes(edit decoder) == ["2 failed: {reason}", "3 failed: {reason}"]
}

test "a definition that can't be replayed stops decoding until the trace replaces it" {
  var decoder = decoder_of([(:define, 1), (:event, 1), (:define, 2), (:define, 1), (:event, 1)])
  start(edit decoder)
  _ = decoder.take_requests()
  decoder.receive("0 ok a")
  decoder.process_failed("crashed")
  for _ in 0..3 {
    start(edit decoder)
    exchange(edit decoder, "0 define 1 -\n", [])
    decoder.process_failed("crashed")
  }

  start(edit decoder)
  exchange(edit decoder, "2 define 2 -\n3 define 1 -\n", ["2 ok", "3 ok"])
  exchange(edit decoder, "4 event 1 -\n", ["4 ok b"])
  failed = "failed: the decoder couldn't be restored: given definition 1, it crashed"
  expect outcomes(edit decoder) == ["0 a", "1 {failed}", "2 {failed}", "3 {failed}", "4 b"]
}

type FailedGreetings = Int where 0 <= it < 3

// A fatal definition comes into force if it arrives while no process can be started.
test "however answers are held, a failed replay is blamed on the definition that caused it" (
  missed: SteadyPlan,
  later: SteadyPlan,
  failed_greetings: FailedGreetings,
  read_size: Count,
  arrivals: Count,
) {
  plan: List<Planned> = (missed + later).map(planned => planned)
  for holds_answers in [false, true] {
    var rig = Rig { plan, holds_answers, read_size }
    rig.add(missed.size)
    rig.fail_greetings(3)
    rig.decoder.try_again()

    // These leave fewer starts in which to find the definition.
    rig.add(1)
    rig.fail_greetings(failed_greetings)
    rig.run(arrivals)
    expect outcomes(edit rig.decoder) == expected_outcomes(plan, outage_end: missed.size)

    // A chatty record costs one death when it's decoded, and may then fail three replays. That can
    // also bring into force one fatal definition that has cost a death already, as in the next
    // test.
    fatal = plan.count(planned => planned.trouble is :fatal)
    chatty = plan.count(planned => planned.trouble is :chatty)
    expect rig.deaths <= 3 * fatal + 4 * chatty + min(fatal, chatty)
  }
}

test "a definition that's marked unsent gets three replays, though it killed a process before" {
  plan =
    [Trouble.chatty, :fatal, :harmless].map(trouble => Planned { kind: :define, id: 0, trouble })
  var rig = Rig { plan, holds_answers: true, read_size: 2 }
  rig.run(arrivals: 3)
  expect outcomes(edit rig.decoder) == expected_outcomes(plan)
  expect rig.deaths == 2 * (1 + 3)
}

test "three definitions that each fail their first replay are three failed starts" {
  var plan: List<Planned> = [Planned { kind: :define, id: 0, trouble: :fatal }]
  for id in [2, 1, 0] {
    plan.push(Planned { kind: :define, id: u16(id), trouble: :fatal_once })
  }

  var rig = Rig { plan: plan + events(1, :harmless), holds_answers: false, read_size: 1 }
  rig.add(1)
  rig.fail_greetings(3)
  rig.decoder.try_again()
  rig.run(arrivals: 1)
  reason = "the decoder couldn't be restored: given definition 0, it crashed"
  expect outcomes(edit rig.decoder).last() == "4 failed: {reason}" and rig.deaths == 3 + 3
}
