expect Sources.read("control,radio,control") == Sources { listed: [:control, :radio] }

test "an unknown or empty source name is refused" {
  names = each("", ",", "radio,", ",radio", "radio,,control", "Radio", "radio, control", "modem")
  expect Sources.read(names) is none
}

expect Time.read("0")?.micros == 0
expect Time.read("4.5")?.micros == 4_500_000
expect Time.read("5.000032")?.micros == 5_000_032
expect Time.read("0".repeat(30) + "7")?.micros == 7_000_000
expect Time.read("18446744073709.551615")?.micros == u64.max_value()

test "a malformed time is refused" {
  text =
    each("", ".", ".5", "5.", "1.0000000", "1.2.3", "-1", "+1", "1.+2", "1e3", " 1", "1s", "1.é")
  expect Time.read(text) is none
}

test "a time that's too large for a record is refused" {
  expect Time.read(each("18446744073709.551616", "18446744073710", "99999999999999999999")) is none
}

test "a time can be copied from any line" (micros: u64) {
  expect Time.read(entries.in_seconds(micros))?.micros == micros
}
