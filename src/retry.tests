fn Retry.expect_due_after(self, delay: Duration) {
  expect not @is_due(@given_up + delay - 1ms) and @is_due(@given_up + delay)
}

test "a wait only puts a try off by its part after the decoder was given up on" {
  start = Clock.monotonic()
  var retry = Retry.new(start + 7s, is_live: each(false, true))
  retry.expect_due_after(60s)
  retry.put_off(:radio, start, start + 10s)
  retry.expect_due_after(63s)
}

test "every failed start puts a try off in a file, but only three of each source on a live trace" {
  is_live = each(false, true)
  var now = Clock.monotonic(), retry = Retry.new(now, is_live)
  for source in [Source.radio, :control] {
    for _ in 0..50 {
      retry.put_off(source, now, now + 10s)
      now += 10s
    }
  }

  retry.expect_due_after(if is_live { 120s } else { 1060s })
}

test "a failed start only puts a try off from when the run first waited for that process" {
  start = Clock.monotonic()
  var retries = Retries.new(is_live: each(false, true))
  retries.give_up(:radio, start)

  retries.process_started(:control)
  retries.process_awaited(:control, start + 4s)
  retries.process_awaited(:control, start + 7s)
  retries.start_failed(:control, start + 10s)

  // The run never waits for this one.
  retries.process_started(:control)
  retries.start_failed(:control, start + 20s)
  expect not retries.is_due(:radio, start + 66s - 1ms) and retries.is_due(:radio, start + 66s)
}
