// Decides when a decoder that was given up on gets another chance. That's after a minute, leaving
// out the time that the run has spent waiting on other sources' failed starts. If that counted,
// slow failures would bring each other's next tries, and the run would do little else.
import ./decoder { max_failed_starts }
import ./records { Source }

// On a live trace, the cause may have passed by then.
const retry_after = 1m

pub type Retries {
  is_live: Bool,
  standings: List<Standing>,  // One for each source, in their order.
}

type Standing =
  | in_service
  | awaited(since: MonotonicTime)  // The run has had to stop and wait for its current process.
  | given_up(Retry)

pub fn Retries.new(is_live: Bool) -> Retries {
  Retries { is_live, standings: Source.all.map(_ => Standing.in_service) }
}

pub fn Retries.process_started(edit self, source: Source) { @standings[Int(source)] = :in_service }

pub fn Retries.process_awaited(edit self, source: Source, now: MonotonicTime) {
  edit standing = @standings[Int(source)]
  if standing is :in_service { standing = :awaited(now) }
}

// A start that failed while the run was going on with other work puts nothing off.
pub fn Retries.start_failed(edit self, source: Source, now: MonotonicTime) {
  :awaited(since) = @standings[Int(source)] else return
  for edit other in @standings {
    if edit other is :given_up(retry) { retry.put_off(source, since, now) }
  }
}

pub fn Retries.give_up(edit self, source: Source, now: MonotonicTime) {
  @standings[Int(source)] = :given_up(Retry.new(now, @is_live))
}

pub fn Retries.is_due(self, source: Source, now: MonotonicTime) -> Bool {
  @standings[Int(source)] is :given_up(retry) and retry.is_due(now)
}

// One decoder's next try.
type Retry {
  given_up: MonotonicTime,
  is_live: Bool,
  delay: Duration = retry_after,
  put_off_by: List<Source> = [],  // One for each failed start. It's only kept on a live trace.
}

fn Retry.new(given_up: MonotonicTime, is_live: Bool) -> Retry { Retry { given_up, is_live } }

fn Retry.is_due(self, now: MonotonicTime) -> Bool { now - @given_up >= @delay }

fn Retry.put_off(edit self, other: Source, began: MonotonicTime, ended: MonotonicTime) {
  // A live trace could give a definition that can't be replayed over and over, forever. So there,
  // only one round of each source's failed starts is left out.
  if @is_live {
    if @put_off_by.count(source => source == other) == max_failed_starts { return }
    @put_off_by.push(other)
  }

  @delay += ended - max(began, @given_up)
}
