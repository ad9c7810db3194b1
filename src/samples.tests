// Writes records for the other tests, from the layout in README.md.
import crc
import ./records { Kind, Record, Source }

pub fn record(source: Source, kind: Kind, id: u16, payload: [u8] = [], offset: Size = 0) -> Record {
  Record { offset, source, kind, id, micros: 0, payload }
}

pub fn encode(record: Record) -> List<u8> {
  var bytes: List<u8> = [0xB5, 0x7C, u8(Int(record.source) + 1), u8(Int(record.kind) + 1)]
  bytes.put_le16(record.id)
  bytes.put_le16(u16(record.payload.size))
  bytes.put_le64(record.micros)
  bytes.put_le32(crc.crc32(0, bytes))
  bytes.extend(record.payload)
  bytes.put_le32(crc.crc32(0, record.payload))
  bytes
}

// The bytes of a record.
pub fn written(
  source: Source,
  kind: Kind,
  id: u16,
  payload: Str = "",
  seconds: u64 = 0,
) -> List<u8> {
  encode(Record { ..record(source, kind, id, payload), micros: seconds * 1_000_000 })
}
