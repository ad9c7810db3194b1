expect Sources.read("control,radio,control") == Sources { listed: [:control, :radio] }

test "an unknown or empty source name is refused" {
  names = each("", ",", "radio,", ",radio", "radio,,control", "Radio", "radio, control", "modem")
  expect Sources.read(names) is none
}
