expect Sources.read("control,radio,control") == Sources { listed: [:control, :radio] }

test "an unknown or empty source name is refused" {
  names = each("", ",", "radio,", ",radio", "radio,,control", "Radio", "radio, control", "modem")
  expect Sources.read(names) is none
}

expect Time.read("0")?.micros == 0
expect Time.read("4.5")?.micros == 4_500_000
expect Time.read("5.000032")?.micros == 5_000_032
expect Time.read("0".repeat(30) + "7")?.micros == 7_000_000
expect Time.read("18446744073709.551615")?.micros == u64.max_value()

test "a malformed time is refused" {
  text =
    each("", ".", ".5", "5.", "1.0000000", "1.2.3", "-1", "+1", "1.+2", "1e3", " 1", "1s", "1.é")
  expect Time.read(text) is none
}

test "a time that's too large for a record is refused" {
  expect Time.read(each("18446744073709.551616", "18446744073710", "99999999999999999999")) is none
}

test "a time can be copied from any line" (micros: u64) {
  expect Time.read(entries.in_seconds(micros))?.micros == micros
}

test "damage is left out just if both of its sides are early, or both are late" {
  before = each<u64>(3, 4, 6, 7)
  after = each<u64?>(3, 4, 6, 7, none)
  skip = Skip { offset: 0, size: 1, damage: :no_sync, micros_before: before, micros_after: after }
  is_left_out = (before, after) is (3, some(3)) | (7, some(7)) | (7, none)
  expect Selection { from: 4, to: 6 }.should_print(:skipped(skip)) != is_left_out
}
