// Cuts a trace into records and skipped ranges, as its bytes arrive.
import ./records { Damage, Parsed, Record, is_beyond_repair, is_written_at, starts_with_record }

// A payload of this size, with its checksum, can't be told from a header.
const header_like_size = records.header_size - records.checksum_size

// A run of bytes at none of which a record starts, unless it's one that has lost a payload of 16
// bytes and only passes its checksums by taking the next header for it. `damage` is what was wrong
// at the first byte.
pub data Skip {
  offset: Size,
  size: Size,
  damage: Damage,
  micros_before: u64 = 0,     // The time of the record before it, or 0 at the trace's start.
  micros_after: u64? = none,  // The time of the record after it, or none at the trace's end.
}

pub type Piece = record(Record) | skipped(Skip)

pub fn Piece.offset(self) -> Size {
  match self {
    :record(record) => record.offset
    :skipped(skip) => skip.offset
  }
}

pub fn Piece.size(self) -> Int {
  match self {
    :record(record) => record.size()
    :skipped(skip) => skip.size
  }
}

// Where the piece at this index has to start, which is where the one before it ends.
pub spec fn start_of(pieces: [Piece], index: Int) -> Int {
  if pieces.get(index - 1) is some(piece) { piece.offset() + piece.size() } else { 0 }
}

// The pieces cover the bytes before `end`, with no gap or overlap.
pub spec fn covers(pieces: [Piece], end: Int) -> Bool {
  end == start_of(pieces, pieces.size)
    and every at, piece in pieces { piece.offset() == start_of(pieces, at) and piece.size() > 0 }
}

// The time of the last record among these pieces, or 0 if there's none.
spec fn last_time(pieces: [Piece]) -> u64 {
  last = pieces.last() else return 0
  if last is :record(record) { record.micros } else { last_time(pieces[..pieces.size - 1]) }
}

// A piece is identified by where it starts.
pub proof fn only_piece_at(pieces: [Piece], end: Int, index: Int, piece: Piece) {
  require covers(pieces, end) and pieces.has(piece) and 0 <= index <= pieces.size
  claim (piece.offset() == start_of(pieces, index)) == (pieces.get(index) == piece)
  claim piece.offset() >= start_of(pieces, index) or pieces[..index].has(piece)
}

pub proof fn no_piece_repeats(pieces: [Piece], end: Int, piece: Piece) {
  require covers(pieces, end) and pieces.has(piece)
  claim pieces.count_of(piece) == 1
  claim every other in pieces { other == piece or other.offset() != piece.offset() }

  starts_rise(pieces, end)
}

proof fn starts_rise(pieces: [Piece], end: Int) {
  require covers(pieces, end)
  claim every later in 0..=pieces.size {
    every at in 0..later { start_of(pieces, at) < start_of(pieces, later) }
  }
}

pub type Scanner {
  pub readonly position: Size = 0,  // Where the next piece starts.
  pub readonly has_ended: Bool = false,
  buffer: List<u8> = [],
  buffer_offset: Size = 0,  // Where the buffer starts in the trace.
  cursor: Size = 0,  // The next offset at which to look for a record.
  damage: Damage? = none,  // Why the bytes from `position` up to `cursor` are being skipped.
  last_micros: u64 = 0,  // The time of the last record that was accepted.
  trace: ProofOnly<List<u8>> = proof_only([]),  // Every byte that has been added.
  pub readonly pieces: ProofOnly<List<Piece>> = proof_only([]),  // All that `next` has returned.
}
  claim covers(@pieces, @position)
  claim @last_micros == last_time(@pieces)
  claim every pub method except [next] { @pieces == old @pieces }
  claim @trace.size == @buffer_offset + @buffer.size and @buffer == @trace[@buffer_offset..]
  claim every at in @position..@cursor { at < @trace.size and can_skip(@trace[at..], @has_ended) }
  claim @buffer_offset <= @cursor <= @buffer_offset + @buffer.size
  claim if @damage is none { @position == @cursor } else { @position < @cursor }

// No record starts with these bytes, and none would if the rest of the trace had arrived.
spec fn is_ruled_out(bytes: [u8], has_ended: Bool) -> Bool {
  not starts_with_record(bytes) and (has_ended or is_beyond_repair(bytes))
}

// A header is 16 bytes and their checksum, and so is a payload of 16 bytes. So a record that has
// lost such a payload still passes its checksums, by taking the next record's header for it. That
// shows when an intact record starts at the payload, and none starts after it.
spec fn has_lost_payload(bytes: [u8], has_ended: Bool) -> Bool {
  bytes.size >= 40
    and bytes.le16(6) == 16
    and starts_with_record(bytes[20..])
    and is_ruled_out(bytes[40..], has_ended)
}

spec fn can_skip(bytes: [u8], has_ended: Bool) -> Bool {
  is_ruled_out(bytes, has_ended) or has_lost_payload(bytes, has_ended)
}

// A record starts with these bytes, and it's known not to have lost its payload in that way.
spec fn can_accept(bytes: [u8], has_ended: Bool) -> Bool {
  if not starts_with_record(bytes) { return false }
  bytes.le16(6) != 16 or is_ruled_out(bytes[20..], has_ended) or starts_with_record(bytes[40..])
}

pub fn Scanner.new() -> Scanner { Scanner {} }

// How many bytes have been added.
pub fn Scanner.received(self) -> Int { @buffer_offset + @buffer.size }

pub fn Scanner.add(edit self, bytes: [u8]) {
  require not @has_ended
  claim @trace == old @trace + bytes
  claim @received() == old @received() + bytes.size and @position == old @position

  @buffer.remove_range(0, @cursor - @buffer_offset)
  @buffer_offset = @cursor
  @buffer.extend(bytes)

  @trace = proof_only(@trace + bytes)
}

// Says that no more bytes will come.
pub fn Scanner.end(edit self) { @has_ended = true }

// Returns the next piece, or none if that takes more bytes or the trace is used up.
pub fn Scanner.next(edit self) -> Piece? {
  // Each piece starts where the one before it ended, and the last ends where the trace does.
  claim if result is some(piece) {
    piece.offset() == old @position
      and piece.size() > 0
      and @position == old @position + piece.size()
  } else {
    @position == old @position
  }

  claim @position <= @received() and @received() == old @received() and @trace == old @trace
  claim @has_ended == old @has_ended
  claim @pieces == if result is some(piece) { old @pieces + [piece] } else { old @pieces }
  claim if result is none and @has_ended { @position == @received() }

  // Only intact records are accepted, and only damage is skipped.
  claim if result is some(:record(record)) {
    is_written_at(record, @trace[record.offset..])
      and can_accept(@trace[record.offset..], @has_ended)
  }

  claim if result is some(:skipped(skip)) {
    every at in skip.offset..skip.offset + skip.size { can_skip(@trace[at..], @has_ended) }
  }

  // A skipped range runs up to the next record or the trace's end, so it's never split in two.
  claim if result is some(:skipped(_)) {
    can_accept(@trace[@position..], @has_ended) or (@has_ended and @position == @received())
  }

  // It has the times of the records on its two sides.
  claim if result is some(:skipped(skip)) {
    skip.micros_before == last_time(old @pieces)
      and skip.micros_after == @trace[@position..].le64(8)
  }

  // A record isn't held back once it has arrived, and the bytes before it are known to be damage.
  claim every start in old @position..@received() {
    if can_accept(@trace[start..], @has_ended)
        and every at in old @position..start { can_skip(@trace[at..], @has_ended) } {
      result is not none
    }
  }

  while @cursor < @received() {
    damage = match take examine(@buffer[@cursor - @buffer_offset..], @cursor, @has_ended) {
      :intact(record) => {
        // A skipped range comes out first, and the next call finds this record again.
        if @end_skip(record.micros) is some(skip) { return skip }
        @cursor += record.size()
        @position = @cursor
        @last_micros = record.micros
        @pieces = proof_only(@pieces + [Piece.record(record)])
        return :record(record)
      }
      :incomplete => return none
      :damaged(found) => found
    }

    // Even a good header's size isn't trusted here. If bytes were lost from its payload, the next
    // record starts sooner than it says.
    @damage = @damage else damage
    @cursor += 1
  }

  if @has_ended { @end_skip(none) } else { none }
}

fn Scanner.end_skip(edit self, micros_after: u64?) -> Piece? {
  damage = try @damage.take()
  size = @cursor - @position
  skip = Skip { offset: @position, size, damage, micros_before: @last_micros, micros_after }
  @position = @cursor
  @pieces = proof_only(@pieces + [Piece.skipped(skip)])
  :skipped(skip)
}

// Decides whether to accept a record at the start of `bytes`, which run to the last byte received.
fn examine(bytes: [u8], offset: Size, has_ended: Bool) -> Parsed {
  claim (result is :intact(_)) == can_accept(bytes, has_ended)
  claim (result is :damaged(_)) == can_skip(bytes, has_ended)
  claim if result is :intact(record) { record.offset == offset and is_written_at(record, bytes) }

  parsed = records.parse(bytes, offset)
  if parsed is :incomplete and has_ended { return :damaged(:cut_short) }
  if parsed is :intact(record) and record.payload.size == header_like_size {
    is_lost = is_payload_lost(bytes, has_ended) else return :incomplete
    if is_lost { return :damaged(:bad_payload) }
  }

  parsed
}

// `bytes` start with a record whose payload is like a header, so it's as long as two. Returns none
// if it takes more bytes to tell.
fn is_payload_lost(bytes: [u8], has_ended: Bool) -> Bool? {
  is_at_payload = is_record(bytes[records.header_size..], has_ended)
  if is_at_payload == false { return false }
  is_after = try is_record(bytes[2 * records.header_size..], has_ended)
  if is_after { false } else { is_at_payload }
}

// Returns none if it takes more bytes to tell.
fn is_record(bytes: [u8], has_ended: Bool) -> Bool? {
  match records.parse(bytes, 0) {
    :intact(_) => true
    :incomplete if not has_ended => none
    :incomplete | :damaged(_) => false
  }
}
