fn Retry.expect_due_after(self, delay: Duration) {
  expect not @is_due(@given_up + delay - 1ms) and @is_due(@given_up + delay)
}

test "a wait only puts a try off by its part after the decoder was given up on" {
  start = Clock.monotonic()
  var retry = Retry.new(start + 7s, is_live: each(false, true))
  retry.expect_due_after(60s)
  retry.put_off(:radio, start, start + 10s)
  retry.expect_due_after(63s)
}

test "every failed start puts a try off in a file, but only three of each source on a live trace" {
  is_live = each(false, true)
  var now = Clock.monotonic(), retry = Retry.new(now, is_live)
  for source in [Source.radio, :control] {
    for _ in 0..50 {
      retry.put_off(source, now, now + 10s)
      now += 10s
    }
  }

  retry.expect_due_after(if is_live { 120s } else { 1060s })
}
