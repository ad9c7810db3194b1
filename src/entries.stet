// The lines of the readable trace.
import printf
import ./records { Record, Source }
import ./scanner { Piece, Skip }

pub type Entry =
  | decoded(Record, text: Text)
  | failed(Record, reason: Text)
  | unwanted(Record)  // The options keep it from its decoder, and it has no line.
  | skipped(Skip)

// The part of the trace that this entry is for.
pub spec fn Entry.piece(self) -> Piece {
  match self {
    :decoded(record, _) | :failed(record, _) | :unwanted(record) => :record(record)
    :skipped(skip) => :skipped(skip)
  }
}

pub fn Entry.offset(self) -> Size {
  match self {
    :decoded(record, _) | :failed(record, _) | :unwanted(record) => record.offset
    :skipped(skip) => skip.offset
  }
}

pub fn Entry.size(self) -> Int {
  match self {
    :decoded(record, _) | :failed(record, _) | :unwanted(record) => record.size()
    :skipped(skip) => skip.size
  }
}

// How many bytes of text this has for a record of this source.
pub fn Entry.text_size(self, source: Source) -> Size {
  match self {
    :decoded(record, text) | :failed(record, text) if record.source == source => text.size
    else => 0
  }
}

pub fn Entry.is_marker(self) -> Bool { self is :failed(_, _) | :skipped(_) }

pub fn Entry.line(self) -> Text {
  details = match self {
    :decoded(record, text) => "{heading(record)} {printable(text)}"
    :failed(record, reason) => "{heading(record)} FAILED: {printable(reason)}"
    :unwanted(_) => return ""
    :skipped(skip) => "SKIPPED {skip.size.with_noun("byte", "bytes")}: {skip.damage.message}"
  }

  format_line(@is_marker(), @offset(), @size(), details)
}

// Only a marker's line starts with "!", so a decoder's text can't pass for one.
pub fn format_line(is_marker: Bool, offset: Size, size: Int, details: Str) -> Text {
  flag = if is_marker { "!" } else { " " }
  range = "{offset}+{size}".pad_end(15)
  "{flag} {range} {details.trim_end()}\n"
}

fn heading(record: Record) -> Text {
  seconds = in_seconds(record.micros)
  subject = "{record.kind.name} {record.id}"
  "{seconds.pad_start(12)} {record.source.name.pad_end(9)} {subject.pad_end(10)}"
}

pub fn in_seconds(micros: u64) -> Text {
  "{micros / 1_000_000}.{Int(micros % 1_000_000).zero_pad(6)}"
}

// Decoders pass on text from the trace, which mustn't break the line or control a terminal.
fn printable(text: Str) -> Text { printf.replace_control_chars(text.replace("\t", " ")) }
