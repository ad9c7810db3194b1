// Cuts a trace into records and skipped ranges, as its bytes arrive.
import ./records { Damage, Record, starts_with_record }

// A run of bytes at none of which a record starts. `damage` is what was wrong at the first.
pub data Skip { offset: Size, size: Size, damage: Damage }

pub type Piece = record(Record) | skipped(Skip)

pub fn Piece.offset(self) -> Size {
  match self {
    :record(record) => record.offset
    :skipped(skip) => skip.offset
  }
}

pub fn Piece.size(self) -> Int {
  match self {
    :record(record) => record.size()
    :skipped(skip) => skip.size
  }
}

pub type Scanner {
  pub readonly position: Size = 0,  // Where the next piece starts.
  pub readonly has_ended: Bool = false,
  buffer: List<u8> = [],
  buffer_offset: Size = 0,  // Where the buffer starts in the trace.
  cursor: Size = 0,  // The next offset at which to look for a record.
  damage: Damage? = none,  // Why the bytes from `position` up to `cursor` are being skipped.
  trace: ProofOnly<List<u8>> = proof_only([]),  // Every byte that has been added.
}
  claim @trace.size == @buffer_offset + @buffer.size and @buffer == @trace[@buffer_offset..]
  claim every at in @position..@cursor { at < @trace.size and can_skip(@trace[at..], @has_ended) }
  claim @buffer_offset <= @cursor <= @buffer_offset + @buffer.size
  claim if @damage is none { @position == @cursor } else { @position < @cursor }

// No record starts with these bytes, and none would if the rest of the trace had arrived.
spec fn can_skip(bytes: [u8], has_ended: Bool) -> Bool {
  not starts_with_record(bytes) and (has_ended or records.is_beyond_repair(bytes))
}

pub fn Scanner.new() -> Scanner { Scanner {} }

// How many bytes have been added.
pub fn Scanner.received(self) -> Int { @buffer_offset + @buffer.size }

pub fn Scanner.add(edit self, bytes: [u8]) {
  require not @has_ended
  claim @trace == old @trace + bytes
  claim @received() == old @received() + bytes.size and @position == old @position

  @buffer.remove_range(0, @cursor - @buffer_offset)
  @buffer_offset = @cursor
  @buffer.extend(bytes)

  @trace = proof_only(@trace + bytes)
}

// Says that no more bytes will come.
pub fn Scanner.end(edit self) { @has_ended = true }

// Returns the next piece, or none if that takes more bytes or the trace is used up.
pub fn Scanner.next(edit self) -> Piece? {
  // Each piece starts where the one before it ended, and the last ends where the trace does.
  claim if result is some(piece) {
    piece.offset() == old @position
      and piece.size() > 0
      and @position == old @position + piece.size()
  } else {
    @position == old @position
  }

  claim @position <= @received() and @received() == old @received() and @trace == old @trace
  claim if result is none and @has_ended { @position == @received() }

  // Only intact records are accepted, and none starts inside a skipped range.
  claim if result is some(:record(record)) { starts_with_record(@trace[record.offset..]) }
  claim if result is some(:skipped(skip)) {
    every at in skip.offset..skip.offset + skip.size { not starts_with_record(@trace[at..]) }
  }

  while @cursor < @received() {
    damage = match take records.parse(@buffer[@cursor - @buffer_offset..], @cursor) {
      :intact(record) => {
        // A skipped range comes out first, and the next call finds this record again.
        if @end_skip() is some(skip) { return skip }
        @cursor += record.size()
        @position = @cursor
        return :record(record)
      }
      :incomplete if not @has_ended => return none
      :incomplete => Damage.cut_short
      :damaged(found) => found
    }

    // Even a good header's size isn't trusted here. If bytes were lost from its payload, the next
    // record starts sooner than it says.
    @damage = @damage else damage
    @cursor += 1
  }

  if @has_ended { @end_skip() } else { none }
}

fn Scanner.end_skip(edit self) -> Piece? {
  damage = try @damage.take()
  skip = Skip { offset: @position, size: @cursor - @position, damage }
  @position = @cursor
  :skipped(skip)
}
