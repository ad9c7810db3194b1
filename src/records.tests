import codec
import ./samples { encode }

const example = Record {
  offset: 0,
  source: :scheduler,
  kind: :event,
  id: 7,
  micros: 1_000_250,
  payload: ['h', 'i'],
}

test "a record that another program wrote is read" {
  bytes =
    codec.from_hex("b57c0201070002003a430f000000000002fb83a46869ac2a93d8") else panic("it's hex")
  expect parse(bytes, 0) == :intact(example)
}

test "a record reads back, whatever follows it" (record: Record, after: List<u8>) {
  expect parse(encode(record) + after, record.offset) == :intact(record)
}

test "the smallest and the largest payloads read back" {
  record = Record { ..example, payload: List.filled(each(0, 65_535), u8(0xB5)) }
  expect parse(encode(record), 0) == :intact(record)
}

test "the first part of a record is incomplete, and not damaged" {
  bytes = encode(example)
  expect parse(bytes[..each(0..26)], 0) == :incomplete
}

test "any flipped bit is noticed" {
  var bytes = encode(example)
  at = each(0..26)
  bytes[at] ^= u8(1) << each(0..8)
  damage: Damage = if at < 2 { :no_sync } else if at < 20 { :bad_header } else { :bad_payload }
  expect parse(bytes, 0) == :damaged(damage)
}

test "an unknown source or kind is refused, even with a good checksum" {
  var header = copy encode(example)[..16]
  header[each(2, 3)] = each(u8(0), u8(4))
  header.put_le32(crc.crc32(0, header))
  expect parse(header, 0) == :damaged(:unknown_type)
}
