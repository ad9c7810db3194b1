// The lines that a decoder reads and writes. README.md describes them for decoders' authors.
import codec
import ./records { Record }

// A round trip at the start finds a wrong command, or one that doesn't flush its output, before
// any record is blamed for it.
pub const greeting = "hello\n"
pub fn is_ready(line: [u8]) -> Bool { line == "ready".bytes }

// The longest line that a decoder may write, which is 16 bytes for each of the largest payload's.
pub const max_line_bytes = 1 << 20

pub fn request(record: Record) -> Text {
  payload = if record.payload.is_empty() { "-" } else { codec.hex(record.payload) }
  "{record.offset} {record.kind.name} {record.id} {payload}\n"
}

pub type Answer = ok(Text) | error(Text)

// Returns none unless the line answers this very record. An answer repeats the record's offset, so
// that one line too many or too few can't shift text onto other records.
pub fn parse_answer(line: [u8], record: Record) -> Answer? {
  (tag, rest) = line.cut(' ')
  if tag.to_int() != record.offset { return none }
  (status, text) = (try rest).cut(' ')
  if status == "ok".bytes { return :ok((text else []).utf8_lossy()) }
  if status == "error".bytes { return :error((text else []).utf8_lossy()) }
  none
}
