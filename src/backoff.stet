// Decides which of a source's events go untried, once its decoder has failed on many in a row.
import ./outcome { Outcome }

// How many events in a row have to be fatal before any go untried.
const fatal_row = 8
const first_stretch = 8

// How many of these events have had this outcome since the last one that was answered.
spec fn since_answer(events: [Outcome], outcome: Outcome) -> Int {
  claim 0 <= result <= events.size

  last = events.last() else return 0
  if last is :answered { return 0 }
  since_answer(events[..events.size - 1], outcome) + Int(last == outcome)
}

// How many of these events have gone untried since the last one that was tried.
spec fn since_try(events: [Outcome]) -> Int {
  claim 0 <= result <= since_answer(events, :untried)

  last = events.last() else return 0
  if last is :answered | :fatal { return 0 }
  since_try(events[..events.size - 1]) + Int(last is :untried)
}

spec fn two_to_the(power: Int) -> Int {
  claim result >= 1

  if power <= 0 { 1 } else { 2 * two_to_the(power - 1) }
}

// Whether the next event has to go untried. The 8th fatal event in a row calls for 8 of those, the
// 9th for 16 more, and so on.
pub spec fn is_stretch_due(events: [Outcome]) -> Bool {
  since_answer(events, :untried) < 8 * (two_to_the(since_answer(events, :fatal) - 7) - 1)
}

pub type Backoff {
  row: Size = 0,  // How many events have been fatal since the last one that was answered.
  stretch_left: Int = 0,
  next_stretch: Int = first_stretch,
  pub readonly events: ProofOnly<List<Outcome>> = proof_only([]),
}
  claim @row == since_answer(@events, :fatal)
  claim 0 <= @stretch_left
    and @next_stretch == first_stretch + since_answer(@events, :untried) + @stretch_left
  claim @next_stretch == 8 * two_to_the(@row - 7)
  claim since_try(@events) + @stretch_left == if @row < 8 { 0 } else { @next_stretch / 2 }
  // Past the first 8, it takes twice as many events for one more to be fatal.
  claim @row < 8 or 8 * two_to_the(@row - 8) <= @row + since_answer(@events, :untried)
  // No more events go untried after a burst, which ends at its last fatal one, than it had.
  claim since_try(@events) <= @row + since_answer(@events, :untried) - since_try(@events)

pub fn Backoff.new() -> Backoff { Backoff {} }

// Whether the next event goes untried.
pub fn Backoff.is_in_stretch(self) -> Bool {
  claim result == is_stretch_due(@events)

  @stretch_left > 0
}

pub fn Backoff.count_event(edit self, outcome: Outcome) {
  proved require outcome is :no_process or (outcome is :untried) == @is_in_stretch()
  claim @events == old @events + [outcome]

  @events = proof_only(@events + [outcome])
  match outcome {
    :answered => {
      @row = 0
      @next_stretch = first_stretch
    }
    :fatal => {
      @row += 1
      if @row >= fatal_row {
        @stretch_left = @next_stretch
        @next_stretch *= 2
      }
    }
    :untried => @stretch_left -= 1
    :no_process | :repeat => {}
  }
}
