// The lines that a decoder reads and writes. README.md describes them for decoders' authors.
import codec
import ./records { Record }

// A round trip at the start finds a wrong command, or one that doesn't flush its output, before
// any record is blamed for it.
pub const greeting = "hello\n"
pub fn is_ready(line: [u8]) -> Bool { line == "ready".bytes }

// The longest line that a decoder may write, which is 16 bytes for each of the largest payload's.
pub const max_line_bytes = 1 << 20

// OFFSET KIND ID PAYLOAD, as README.md gives it.
pub spec fn request_line(record: Record) -> [u8] {
  kind: Str = match record.kind {
    :event => "event"
    :define => "define"
    :undefine => "undefine"
  }

  payload = if record.payload.size == 0 { "-".bytes } else { codec.hex_of(record.payload).bytes }
  signed_decimal(record.offset)
    + [' ']
    + kind.bytes
    + [' ']
    + signed_decimal(record.id)
    + [' ']
    + payload
    + ['\n']
}

pub fn request(record: Record) -> Text {
  claim result.bytes == request_line(record)

  payload = if record.payload.is_empty() { "-" } else { codec.hex(record.payload) }
  "{record.offset} {record.kind.name} {record.id} {payload}\n"
}

pub type Answer = ok(Text) | error(Text)

// The TEXT of a line that's OFFSET STATUS TEXT, with this record's offset and this status.
pub spec fn text_in(line: [u8], record: Record, status: [u8]) -> [u8]? {
  space = try line.find(' ')
  rest = line[space + 1..]
  if parsed_int(line[..space]) != record.offset { return none }
  if rest == status { return [] }
  if rest.starts_with(status + [' ']) { rest[status.size + 1..] } else { none }
}

// Returns none unless the line answers this very record. An answer repeats the record's offset, so
// that one line too many or too few can't shift text onto other records.
pub fn parse_answer(line: [u8], record: Record) -> Answer? {
  claim match result {
    some(:ok(text)) => text_in(line, record, "ok") is some(raw) and text == raw.utf8_lossy()
    some(:error(text)) => text_in(line, record, "error") is some(raw) and text == raw.utf8_lossy()
    none => text_in(line, record, "ok") is none and text_in(line, record, "error") is none
  }

  (tag, rest) = line.cut(' ')
  if tag.to_int() != record.offset { return none }
  (status, text) = (try rest).cut(' ')
  if status == "ok".bytes { return :ok((text else []).utf8_lossy()) }
  if status == "error".bytes { return :error((text else []).utf8_lossy()) }
  none
}
