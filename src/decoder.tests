// A Decoder's requests and answers, its restarts, and stray lines. Failed starts, stretches and
// repeats each have a file beside this one.
import ./decoder_plans { Count, Planned, Quiet, SmallId, events, expected_outcomes, not_tried }
import ./decoder_rig {
  Rig, decoder_of, exchange, interrupted, outcomes, play_both_ways, start, was_fatal,
}
import ./records { Kind }
import ./samples

// Requests and answers.

test "no process is needed until there's a record" { expect not Decoder.new().needs_process() }

test "records are sent ahead of their answers, and an error needs no restart" {
  var decoder = decoder_of([(:define, 1), (:event, 1)])
  start(edit decoder)
  exchange(edit decoder, "0 define 1 -\n1 event 1 -\n", ["0 ok a"])
  exchange(edit decoder, "", ["1 error b"])
  expect outcomes(edit decoder) == ["0 a", "1 failed: b"]
  expect not decoder.owes_answer() and not decoder.needs_process()
}

// Deaths and restarts.

test "a restart replays what was in force, and not what the dead process had been sent" {
  var decoder = decoder_of([(:define, 1), (:event, 1), (:define, 1)])
  start(edit decoder)
  exchange(edit decoder, "0 define 1 -\n1 event 1 -\n2 define 1 -\n", ["0 ok a"])
  decoder.process_failed("crashed")
  start(edit decoder)
  exchange(edit decoder, "0 define 1 -\n", ["0 ok again"])
  exchange(edit decoder, "1 event 1 -\n", ["1 ok b"])
  exchange(edit decoder, "2 define 1 -\n", ["2 ok c"])
  expect outcomes(edit decoder) == ["0 a", "1 b", "2 c"]
}

test "a record that kills two processes is marked, and the next one resumes after it" {
  var decoder = decoder_of([(:define, 1), (:event, 1)])
  for _ in 0..2 {
    start(edit decoder)
    _ = decoder.take_requests()
    decoder.process_failed("crashed")
  }

  start(edit decoder)
  exchange(edit decoder, "1 event 1 -\n", [])
  expect outcomes(edit decoder) == ["0 failed: the decoder crashed, so this id is now undefined"]
}

test "unanswered records go one at a time, until the fatal one is found" {
  var decoder = decoder_of([(:event, 1), (:event, 1), (:event, 1), (:event, 1)])
  start(edit decoder)
  _ = decoder.take_requests()
  decoder.process_failed("crashed")
  start(edit decoder)
  exchange(edit decoder, "0 event 1 -\n", ["0 ok a"])
  for _ in 0..2 {
    exchange(edit decoder, "1 event 1 -\n", [])
    decoder.process_failed("crashed")
    start(edit decoder)
  }

  exchange(edit decoder, "2 event 1 -\n3 event 1 -\n", [])
  expect outcomes(edit decoder) == ["0 a", "1 failed: the decoder crashed"]
}

test "a crash that doesn't come again slows only the 8192 records that had been sent" {
  var decoder = decoder_of(List.filled(20_000, (Kind.event, u16(1))))
  start(edit decoder)
  expect decoder.take_requests().lines().size == 8192
  decoder.process_failed("crashed")
  start(edit decoder)
  for offset in 0..8192 {
    exchange(edit decoder, "{offset} event 1 -\n", ["{offset} ok a"])
  }

  expect decoder.take_requests().lines().size == 8192

  // Each answer makes room for another request.
  decoder.receive("8192 ok a")
  exchange(edit decoder, "16384 event 1 -\n", [])
}

test "a record isn't marked for one crash, after a death from before it was sent" {
  var decoder = decoder_of([(:event, 1)])
  start(edit decoder)
  exchange(edit decoder, "0 event 1 -\n", ["0 ok a"])
  decoder.add(samples.record(:radio, :event, 1, offset: 1))
  if each(false, true) {
    expect decoder.receive("debug") fails StrayLine {}
    _ = decoder.take_requests()  // The pool asks for these while the process is being killed.
  }

  decoder.process_failed("crashed")
  start(edit decoder)
  exchange(edit decoder, "1 event 1 -\n", [])
  decoder.process_failed("crashed")
  expect outcomes(edit decoder) == ["0 a"]
}

type Step = add(Kind, SmallId) | answer(count: SmallId) | crash

test "wherever it crashes, each record is decoded with the definition before it" (
  steps: List<Step>,
) {
  var rig = Rig { plan: [], holds_answers: false, read_size: 1 }, crashes = 0
  for step in steps {
    match step {
      :add(kind, id) => {
        rig.plan.push(Planned { kind, id, trouble: :harmless })
        rig.add(1)
      }
      :answer(count) => for _ in 0..=count * 2 { rig.serve() }
      :crash => if rig.decoder.has_process() {
        rig.crash()
        crashes += 1
      }
    }
  }

  // The greeting, three definitions and then the records.
  for _ in 0..4 + rig.plan.size { rig.serve() }

  finished = rig.decoder.take_entries()
  expect rig.deaths == crashes and finished.size == rig.plan.size
  for at, entry in finished { expect entry.offset() == at }
  expect 2 * finished.count(was_fatal) <= crashes
  expect crashes >= 3 or finished.all(entry => not entry.is_marker() or was_fatal(entry))
  for at, entry in finished {
    :decoded(record, text) = entry else continue
    latest = rig.plan[..at + 1].find_last_where(
      other => other.id == record.id and other.kind is not :event
    )
    if latest is some(offset)
        and rig.plan[offset].kind is :define
        and not was_fatal(finished[offset]) {
      expect text == "{offset}"
    } else {
      expect text == "undefined"
    }
  }
}

type Steps = List<(Count, Quiet)> where it.size <= 12

// Puts a run of good events before each record, since it's their number that mustn't matter.
fn padded(steps: [(Count, Quiet)]) -> List<Planned> {
  var plan = List<Planned>()
  for (count, planned) in steps {
    plan.grow_by(count - 1, Planned { kind: :event, id: planned.id, trouble: :harmless })
    plan.push(planned)
  }

  plan
}

test "however answers are held, the lines are the same and only bad records cost restarts" (
  steps: Steps,
  read_size: Count,
  arrivals: Count,
) {
  plan = padded(steps)
  later = expected_outcomes(plan + events(16, :harmless))
  rest_of_stretch = later[plan.size..].count(outcome => outcome.ends_with(not_tried))
  var rigs = play_both_ways(plan, read_size, arrivals)
  for edit rig in rigs {
    // The trouble is past, so records are sent ahead of their answers again.
    for offset in 0..rest_of_stretch + 3 {
      rig.decoder.add(samples.record(:radio, :event, 0, offset: plan.size + offset))
    }

    while rig.decoder.phase is not :decoding { rig.serve() }
    expect rig.decoder.take_requests().lines().size == 3
  }
}

// Stray lines.

test "a line that's out of turn is refused" {
  var decoder = decoder_of([(:event, 1), (:event, 1)])
  start(edit decoder)
  expect decoder.receive("0 ok before it was asked") fails StrayLine {}
  _ = decoder.take_requests()
  expect decoder.receive(each("1 ok", "ready", "debug")) fails StrayLine {}
  expect outcomes(edit decoder).is_empty()
}

test "a process that strays after a replayed definition is sent nothing more" {
  var decoder = interrupted()
  start(edit decoder)
  exchange(edit decoder, "0 define 1 -\n1 define 2 -\n", ["0 ok", "1 ok"])
  expect decoder.receive("debug") fails StrayLine {}
  expect decoder.take_requests() == ""
}

test "a stray line isn't blamed on the replay once a record has been sent" {
  var decoder = interrupted()
  start(edit decoder)
  exchange(edit decoder, "0 define 1 -\n1 define 2 -\n", ["0 ok", "1 ok"])
  exchange(edit decoder, "2 event 1 -\n", ["2 ok c"])
  expect decoder.receive("debug") fails StrayLine {}
  decoder.process_failed("strayed")
  expect decoder.failed_starts == 0
}

test "a stray line isn't blamed on an earlier process's replay" {
  var decoder = interrupted()
  start(edit decoder)
  exchange(edit decoder, "0 define 1 -\n1 define 2 -\n", ["0 ok"])
  decoder.process_failed("crashed")
  decoder.process_started()
  expect decoder.receive("debug") fails StrayLine {}
  expect decoder.current_request() is :greeting
}
