// Plans for one source's trace, and a slow model of the entries that each should come to.
import ./records { Kind }

pub type SmallId = u16 where it < 3

// What a record does to a process that reads it. A `chatty` one's answer has a stray line after it.
pub type Trouble = harmless | fatal | fatal_once | chatty
pub data Planned { kind: Kind, id: SmallId, trouble: Trouble, has_payload: Bool = false }

// How many records are in a run or arrive at a time, or how many requests a process reads before
// it waits.
pub type Count = Int where 1 <= it <= 50

pub type Quiet = Planned where it.trouble is not :chatty

// A record whose effect on a process is the same every time.
pub type Steady = Planned where it.trouble is not :fatal_once
pub type SteadyPlan = List<Steady> where 1 <= it.size <= 12

pub fn events(count: Size, trouble: Trouble) -> List<Planned> {
  List.filled(count, Planned { kind: :event, id: 0, trouble })
}

// Fatal events come in runs here, so that rows are long enough to start stretches.
pub type Run = bad(Count) | good(Count) | one(Quiet)
pub type Runs = List<Run> where it.size <= 8

pub fn plan_of(runs: [Run]) -> List<Planned> {
  runs.flat_map(run => match run {
    :bad(count) => events(count, :fatal)
    :good(count) => events(count, :harmless)
    :one(planned) => [planned]
  })
}

pub const not_tried = "failed: not tried, since the decoder keeps failing"

// What each record should come to, if no process could be started for those from `outage` up to
// `outage_end`. It knows nothing of restarts, or of when a process flushes.
pub fn expected_outcomes(
  plan: [Planned],
  outage: Size = 0,
  outage_end: Size = 0,
  no_repeats: Bool = false,
) -> List<Text> {
  var outcomes = List<Text>(), in_force = Map<u16, Int>(), has_given_up = false
  var fatal_in_row = 0, untried_left = 0
  for at, Planned { kind, id, trouble, has_payload } in plan {
    obstacle = in_force.values().filter(offset => plan[offset].trouble is :fatal | :chatty).min()
    is_same = in_force.get(id) is some(earlier) and plan[earlier].has_payload == has_payload
    if no_repeats and kind is :define and is_same {
      brings_try = at >= outage_end and obstacle == in_force.get(id)
      if at + 1 == outage_end or brings_try { has_given_up = false }
      outcomes.push("{at} left out")
      continue
    }

    if kind is :event and untried_left > 0 and not has_given_up {
      untried_left -= 1
      outcomes.push("{at} {not_tried}")
      continue
    }

    if kind is not :event { in_force.swap_remove(id) }
    if outage <= at < outage_end {
      has_given_up = at + 1 < outage_end
      outcomes.push("{at} failed: the decoder couldn't be started: it crashed")
    } else if obstacle is some(offset) {
      has_given_up = in_force.has(plan[offset].id)
      reason = "given definition {plan[offset].id}, it crashed"
      outcomes.push("{at} failed: the decoder couldn't be restored: {reason}")
    } else if trouble is :fatal {
      consequence = if kind is :define { ", so this id is now undefined" } else { "" }
      outcomes.push("{at} failed: the decoder crashed{consequence}")
      if kind is :event {
        fatal_in_row += 1
        if fatal_in_row >= 8 { untried_left = 8 << (fatal_in_row - 8) }
      }

      continue
    } else {
      definition = if kind is :define { at } else { in_force.get(id) }
      outcomes.push(if definition is some(offset) { "{at} {offset}" } else { "{at} undefined" })
      if kind is :event { fatal_in_row = 0 }
    }

    if kind is :define { in_force[id] = at }
  }

  outcomes
}

// How many records that have this trouble should be given to a process.
pub fn count_tried(plan: [Planned], trouble: Trouble, no_repeats: Bool = false) -> Int {
  var count = 0
  for at, outcome in expected_outcomes(plan, no_repeats: no_repeats) {
    is_sent = not outcome.ends_with(not_tried) and not outcome.ends_with("left out")
    if plan[at].trouble == trouble and is_sent { count += 1 }
  }

  count
}
