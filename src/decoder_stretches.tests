// Which events go untried, once many in a row have been fatal.
import ./decoder_plans { Count, Planned, Runs, SteadyPlan, events, expected_outcomes, plan_of }
import ./decoder_rig { Rig, outcomes, play_both_ways, was_fatal }

test "however answers are held, the same events go untried, and they cost no death" (
  runs: Runs,
  read_size: Count,
  arrivals: Count,
) {
  play_both_ways(plan_of(runs), read_size, arrivals)
}

type LongBurst = Int where 8 <= it <= 600

test "a burst costs one more fatal event as it doubles, and no more good events than its length" (
  burst: LongBurst,
  holds_answers: Bool,
  read_size: Count,
  arrivals: Count,
) {
  define = Planned { kind: :define, id: 0, trouble: :harmless }
  plan = [define] + events(burst, :fatal) + [define] + events(burst + 1, :harmless)
  var rig = Rig { plan, holds_answers, read_size }
  rig.run(arrivals)

  fatal = rig.decoder.finished.count(was_fatal)
  expect fatal >= 8 and 8 << (fatal - 8) <= burst
  expect rig.deaths <= 2 * fatal + 1
  expect outcomes(edit rig.decoder).last() == "{plan.size - 1} {burst + 1}"
}

test "events that are marked for failed starts count toward neither a row nor a stretch" (
  burst: Count,
  missed: SteadyPlan,
  later: Runs,
  read_size: Count,
  arrivals: Count,
) {
  for holds_answers in [false, true] {
    var rig = Rig { plan: events(burst, :fatal), holds_answers, read_size }
    rig.run(arrivals)
    for planned in missed { rig.plan.push(planned) }
    rig.add(missed.size)
    if rig.decoder.needs_process() {
      rig.fail_greetings(3)
      rig.decoder.try_again()
    }

    rig.plan.append(plan_of(later))
    expected = expected_outcomes(rig.plan, burst, burst + missed.size)

    // A definition that's marked unsent would have its one crash in a replay, which
    // decoder_failed_starts.tests covers. The model knows nothing of those, so it counts as past.
    for at, outcome in expected {
      if outcome.contains("couldn't be restored") { rig.seen.add(at) }
    }

    rig.run(arrivals)
    expect outcomes(edit rig.decoder) == expected
  }
}
