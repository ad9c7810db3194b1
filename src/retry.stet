// Decides when a decoder that was given up on gets another chance.
import ./decoder { max_failed_starts }
import ./records { Source }

// On a live trace, the cause may have passed by then.
const retry_after = 1m

pub type Retry {
  given_up: MonotonicTime,
  is_live: Bool,
  delay: Duration = retry_after,
  put_off_by: List<Source> = [],  // One for each failed start. It's only kept on a live trace.
}

pub fn Retry.new(given_up: MonotonicTime, is_live: Bool) -> Retry { Retry { given_up, is_live } }

pub fn Retry.is_due(self, now: MonotonicTime) -> Bool { now - @given_up >= @delay }

// Leaves out the time that the run waited on another source's failed start. If that counted, slow
// failures would bring each other's next tries, and the run would do little else.
pub fn Retry.put_off(edit self, other: Source, began: MonotonicTime, ended: MonotonicTime) {
  // A live trace could give a definition that can't be replayed over and over, forever. So there,
  // only one round of each source's failed starts is left out.
  if @is_live {
    if @put_off_by.count(source => source == other) == max_failed_starts { return }
    @put_off_by.push(other)
  }

  @delay += ended - max(began, @given_up)
}
