// What a Decoder leaves out with --no-repeats.
import ./decoder { Decoder }
import ./decoder_plans {
  Count, Planned, Runs, SmallId, SteadyPlan, events, expected_outcomes, plan_of,
}
import ./decoder_rig { Rig, decoder_of, exchange, outcomes, play_both_ways, start }
import ./records { Kind }
import ./samples

// Gives the same definition again after each record, also within bursts and stretches.
fn with_repeats(plan: [Planned]) -> List<Planned> {
  plan.flat_map(planned => [planned, Planned { ..planned, kind: :define, trouble: :harmless }])
}

test "a repeat isn't sent, holds nothing back, and needs no process" {
  var decoder =
    decoder_of([(:define, 1), (:define, 1), (:event, 1), (:define, 1)], no_repeats: true)
  start(edit decoder)
  exchange(edit decoder, "0 define 1 -\n2 event 1 -\n", ["0 error a", "2 ok b"])
  expect not decoder.owes_answer()
  decoder.process_failed("crashed")
  decoder.add(samples.record(:radio, :define, 1, offset: 4))
  expect not decoder.needs_process()
  expect outcomes(edit decoder) == ["0 failed: a", "1 left out", "2 b", "3 left out", "4 left out"]
}

test "the first repeat of a definition that proves fatal is sent in its own place" {
  var decoder = decoder_of(
    [(:define, 1), (:event, 1), (:define, 1), (:define, 1), (:event, 1)],
    no_repeats: true,
  )
  for requests in ["0 define 1 -\n1 event 1 -\n4 event 1 -\n", "0 define 1 -\n"] {
    start(edit decoder)
    exchange(edit decoder, requests, [])
    decoder.process_failed("crashed")
  }

  start(edit decoder)
  exchange(edit decoder, "1 event 1 -\n2 define 1 -\n4 event 1 -\n", ["1 ok a", "2 ok b", "4 ok c"])
  expect outcomes(edit decoder)[1..] == ["1 a", "2 b", "3 left out", "4 c"]
}

test "however answers are held, the same repeats are left out, and they cost no death" (
  runs: Runs,
  read_size: Count,
  arrivals: Count,
) {
  plan = with_repeats(plan_of(runs)) + plan_of(runs)
  play_both_ways(plan, read_size, arrivals, no_repeats: true)
}

test "repeats are left out through failed starts, and replace no definition that fails its replay" (
  missed: SteadyPlan,
  later: SteadyPlan,
  read_size: Count,
  arrivals: Count,
) {
  plan = with_repeats((missed + later).map(planned => planned))
  outage_end = 2 * missed.size
  for holds_answers in [false, true] {
    var rig = Rig { plan, holds_answers, read_size, decoder: Decoder.new(no_repeats: true) }
    rig.add(outage_end)
    rig.fail_greetings(3)
    rig.decoder.try_again()
    rig.run(arrivals)
    expect outcomes(edit rig.decoder) == expected_outcomes(plan, 0, outage_end, no_repeats: true)
  }
}

type Sound = List<(Kind, SmallId, Bool)> where it.size <= 12

test "once a decoder has recovered, leaving out repeats doesn't change which events are decoded" (
  later: Sound,
  shaky: SmallId,
  arrivals: Count,
) {
  var plan = List.filled_by(3, id => Planned { kind: :define, id: u16(id), trouble: :harmless })
  plan.append(events(1, :fatal_once))
  for (kind, id, has_payload) in later {
    plan.push(Planned { kind, id, trouble: :harmless, has_payload })
    plan.append(events(1, :harmless))
  }

  runs = [false, true].map(no_repeats => {
    var rig = Rig { plan, holds_answers: false, read_size: 1, decoder: Decoder.new(no_repeats) }
    rig.add(3 + arrivals)
    while rig.deaths < 1 { rig.serve() }
    rig.plan[shaky].trouble = :fatal
    while rig.deaths < 1 + 3 { rig.serve() }
    rig.plan[shaky].trouble = :harmless
    rig.run(arrivals)
    rig.decoder.finished.filter_map(entry => {
      if entry is :decoded(record, _) and record.kind is :event { record.offset } else { none }
    })
  })

  expect runs[0] == runs[1]
}
