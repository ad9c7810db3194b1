// Cuts a trace into records and skipped ranges, as its bytes arrive.
import ./records { Damage, Record }

// A run of bytes at none of which a record starts. `damage` is what was wrong at the first.
pub data Skip { offset: Size, size: Size, damage: Damage }

pub type Piece = record(Record) | skipped(Skip)

pub fn Piece.offset(self) -> Size {
  match self {
    :record(record) => record.offset
    :skipped(skip) => skip.offset
  }
}

pub fn Piece.size(self) -> Int {
  match self {
    :record(record) => record.size()
    :skipped(skip) => skip.size
  }
}

pub type Scanner {
  pub readonly position: Size = 0,  // Where the next piece starts.
  pub readonly has_ended: Bool = false,
  buffer: List<u8> = [],
  buffer_offset: Size = 0,  // Where the buffer starts in the trace.
  cursor: Size = 0,         // The next offset at which to look for a record.
  damage: Damage? = none,   // Why the bytes from `position` up to `cursor` are being skipped.
}
  claim @buffer_offset <= @cursor <= @buffer_offset + @buffer.size
  claim if @damage is none { @position == @cursor } else { @position < @cursor }

pub fn Scanner.new() -> Scanner { Scanner {} }

// How many bytes have been added.
pub fn Scanner.received(self) -> Int { @buffer_offset + @buffer.size }

pub fn Scanner.add(edit self, bytes: [u8]) {
  require not @has_ended
  claim @received() == old @received() + bytes.size and @position == old @position

  @buffer.remove_range(0, @cursor - @buffer_offset)
  @buffer_offset = @cursor
  @buffer.extend(bytes)
}

// Says that no more bytes will come.
pub fn Scanner.end(edit self) { @has_ended = true }

// Returns the next piece, or none if that takes more bytes or the trace is used up.
pub fn Scanner.next(edit self) -> Piece? {
  // Each piece starts where the one before it ended, and the last ends where the trace does.
  claim if result is some(piece) {
    piece.offset() == old @position
      and piece.size() > 0
      and @position == old @position + piece.size()
  } else {
    @position == old @position
  }

  claim @position <= @received() and @received() == old @received()
  claim if result is none and @has_ended { @position == @received() }

  while @cursor < @received() {
    damage = match take records.parse(@buffer[@cursor - @buffer_offset..], @cursor) {
      :intact(record) => {
        // A skipped range comes out first, and the next call finds this record again.
        if @end_skip() is some(skip) { return skip }
        @cursor += record.size()
        @position = @cursor
        return :record(record)
      }
      :incomplete if not @has_ended => return none
      :incomplete => Damage.cut_short
      :damaged(found) => found
    }

    // Even a good header's size isn't trusted here. If bytes were lost from its payload, the next
    // record starts sooner than it says.
    @damage = @damage else damage
    @cursor += 1
  }

  if @has_ended { @end_skip() } else { none }
}

fn Scanner.end_skip(edit self) -> Piece? {
  damage = try @damage.take()
  skip = Skip { offset: @position, size: @cursor - @position, damage }
  @position = @cursor
  :skipped(skip)
}
