// The trace's binary format. README.md has a record's layout.
import crc

// The part of the base station that wrote a record.
pub type Source = radio | scheduler | control

// A `define` gives its id a meaning within its source, until the next `define` or `undefine` of
// that id. An `event` names the definition that describes it.
pub type Kind = event | define | undefine

pub data Record {
  offset: Size,  // Where it starts in the trace, which also identifies it.
  source: Source,
  kind: Kind,
  id: u16,
  micros: u64,
  payload: List<u8>,
}

// Why no record starts at some byte.
pub table Damage | message: Str {
  no_sync        | "no record starts here"
  bad_header     | "bad header checksum"
  unknown_type   | "unknown source or kind"
  bad_payload    | "bad payload checksum"
  cut_short      | "the record runs past the end of the trace"
}

// `incomplete` means that it takes more bytes to tell.
pub type Parsed = intact(Record) | damaged(Damage) | incomplete

pub const sync: [u8; 2] = [0xB5, 0x7C]
pub const header_size = 20  // This includes its checksum.
pub const checksum_size = 4

pub fn Record.size(self) -> Int { header_size + @payload.size + checksum_size }

table source_of(code: u8) -> Source? {
  1    => :radio
  2    => :scheduler
  3    => :control
  else => none
}

table kind_of(code: u8) -> Kind? {
  1    => :event
  2    => :define
  3    => :undefine
  else => none
}

// Whether the last four bytes are the checksum of the others.
fn has_valid_checksum(bytes: [u8]) -> Bool {
  require bytes.size >= checksum_size

  checked = bytes.size - checksum_size
  bytes.le32(checked) == crc.crc32(0, bytes[..checked])
}

// What README.md's layout asks of a record.
pub spec fn starts_with_record(bytes: [u8]) -> Bool {
  size_field = bytes.le16(6) else return false
  size = Int(size_field)
  bytes.size >= 24 + size
    and bytes[0] == 0xB5
    and bytes[1] == 0x7C
    and 1 <= bytes[2] <= 3
    and 1 <= bytes[3] <= 3
    and bytes.le32(16) == crc.crc32(0, bytes[..16])
    and bytes.le32(20 + size) == crc.crc32(0, bytes[20..20 + size])
}

// The bytes start with this very record, field by field. The codes are spelled out again here, so
// that a slip in the tables above shows.
pub spec fn is_written_at(record: Record, bytes: [u8]) -> Bool {
  source_code = match record.source {
    :radio => 1
    :scheduler => 2
    :control => 3
  }

  kind_code = match record.kind {
    :event => 1
    :define => 2
    :undefine => 3
  }

  starts_with_record(bytes)
    and bytes[2] == source_code
    and bytes[3] == kind_code
    and bytes.le16(4) == record.id
    and bytes.le16(6) is some(size)
    and bytes.le64(8) == record.micros
    and record.payload == bytes[20..20 + Int(size)]
    and record.size() == 24 + Int(size)
}

// Reads the record at the start of `bytes`, which are at `offset` in the trace.
pub fn parse(bytes: [u8], offset: Size) -> Parsed {
  // Every intact record is accepted, and nothing else is.
  claim (result is :intact(_)) == starts_with_record(bytes)
  claim (result is :damaged(_)) == is_beyond_repair(bytes)
  claim if result is :intact(record) { record.offset == offset and is_written_at(record, bytes) }

  if not bytes.starts_with(sync.first_items(bytes.size)) { return :damaged(:no_sync) }
  if bytes.size < header_size { return :incomplete }

  // The header has a checksum of its own, so that a damaged size never holds up a live trace.
  if not has_valid_checksum(bytes[..header_size]) { return :damaged(:bad_header) }
  source = source_of(bytes[2]) else return :damaged(:unknown_type)
  kind = kind_of(bytes[3]) else return :damaged(:unknown_type)
  (some(id), some(payload_size), some(micros)) = (
    bytes.le16(4),
    bytes.le16(6),
    bytes.le64(8),
  ) else {
    panic("the header is whole")
  }

  payload_end = header_size + Int(payload_size)
  body = bytes.slice(header_size, payload_end + checksum_size) else return :incomplete
  if not has_valid_checksum(body) { return :damaged(:bad_payload) }
  :intact(Record { offset, source, kind, id, micros, payload: bytes[header_size..payload_end] })
}

// Whatever follows these bytes, no record starts with them.
pub spec fn is_beyond_repair(bytes: [u8]) -> Bool {
  if bytes.size > 0 and bytes[0] != 0xB5 { return true }
  if bytes.size > 1 and bytes[1] != 0x7C { return true }
  size = bytes.le16(6) else return false
  if bytes.size < 20 { return false }
  not (1 <= bytes[2] <= 3 and 1 <= bytes[3] <= 3)
    or bytes.le32(16) != crc.crc32(0, bytes[..16])
    or (bytes.size >= 24 + Int(size) and not starts_with_record(bytes))
}
