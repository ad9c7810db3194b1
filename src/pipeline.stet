// The event loop. It reads the trace, feeds the decoders and writes entries, all as they're ready.
import io
import tasks
import ./entries { Entry }
import ./input { Input }
import ./listing { Listing, Tally }
import ./pool { Pool }
import ./records { Source }
import ./scanner { Piece, Scanner, no_piece_repeats, only_piece_at, start_of }
import ./selection { Selection, is_sent }
import ./weave { Weave }

// Reading pauses this far ahead of the output, so a slow decoder doesn't make the memory grow.
const read_ahead_bytes = 1 << 20

// A short record can have a long text, so each decoder also pauses once this much of its text is
// waiting for earlier entries.
const max_text_held = 8 << 20

type TextLimit = Size where it > 0

pub data Summary {
  has_markers: Bool,
  left_out: Tally,
  read_error: io.Error?,  // The bytes that came before it have all had their entries.
}

type Pipeline {
  pool: Pool,
  listing: Listing,
  scanner: Scanner = Scanner.new(),
  weave: Weave = Weave.new(),
  read_error: io.Error? = none,
}
  // Each piece that has been found is with a decoder or has reached the weave, exactly once, and
  // they have no others.
  claim every piece: Piece {
    @scanner.pieces.count_of(piece)
      == @pool.owed().count_of(piece) + pieces_of(@weave.added).count_of(piece)
  }
  // The entries that have been released are for the trace's first pieces, one each and in order.
  claim pieces_of(@weave.released).is_prefix_of(@scanner.pieces)
    and @weave.position == start_of(@scanner.pieces, @weave.released.size)
  claim @listing.added == @weave.released
  claim every method { @listing.selection == old @listing.selection }
  claim every method except [write_entries] { @weave.released == old @weave.released }
  claim every method except [write_entries] { @listing.lines == old @listing.lines }
  claim every method except [route, write_entries] { @weave.added == old @weave.added }

spec fn pieces_of(entries: [Entry]) -> [Piece] { entries.map(entry => entry.piece()) }

// Writes the chosen parts of the trace as text. It only fails if that can't be written.
pub fn run(
  take input: Input,
  take pool: Pool,
  take wanted: Selection,
  text_limit: TextLimit = max_text_held,
) -> Summary {
  proved require pool.owed().size == 0
  claim if succeeds { last Pipeline.is_finished returned true }
  claim never uses Stdout except [Pipeline.write_entries]

  var pipeline = Pipeline { pool, listing: Listing.new(wanted) }
  while not pipeline.is_finished() {
    pipeline.pool.send()
    pipeline.wait(edit input)
    pipeline.pool.receive()

    // A long stretch of damage is scanned with hardly a wait, and timeouts have to run meanwhile.
    began = Clock.monotonic()
    pipeline.route()
    pipeline.pool.count_silence_since(began)

    pipeline.write_entries() catch e {
      pipeline.pool.abandon()
      fail e
    }

    pipeline.pause_decoders_ahead(text_limit)
  }

  Pipeline { pool: idle_pool, listing: written, read_error, .. } = take pipeline
  idle_pool.finish()
  Summary { has_markers: written.has_markers, left_out: written.left_out, read_error }
}

fn Pipeline.is_finished(self) -> Bool {
  // A run doesn't end until every byte is in a piece, and every piece has had its entry.
  claim result
    == (@scanner.has_ended
      and @scanner.position == @scanner.received()
      and pieces_of(@weave.released) == @scanner.pieces)

  @scanner.has_ended and @weave.position == @scanner.received()
}

// Waits for a decoder, or for more of the trace if there's room for it.
fn Pipeline.wait(edit self, edit input: Input) {
  // The scanner gets just the bytes that were read, and is only told of an end that's real.
  claim Input.next.calls.size <= 1 and Scanner.add.calls.size <= 1
  claim before Scanner.add(_, bytes) { last Input.next returned some(chunk) and chunk == bytes }
  claim after Input.next(_) returned some(_) { Scanner.add called }
  claim before Scanner.end(_) {
    Input.next returned none or any Input.next(_) failed e { e.reason is not :canceled }
  }

  // A read that fails, as it does once the file has changed, is the last, and isn't forgotten.
  claim if any Input.next(_) failed e { e.reason is not :canceled } {
    @scanner.has_ended and @read_error is not none
  }

  claim if old @scanner.has_ended { Input.next never called and @read_error == old @read_error }

  if @scanner.has_ended or @scanner.position - @weave.position >= read_ahead_bytes {
    @pool.wait_for_record(@weave.position)
    return
  }

  chunk = tasks.cancel_when_with(
    edit @pool,
    () => input.next(),
    (edit pool) => pool.wait(),
  ) catch e {
    if e.reason is :canceled { return }  // A decoder was ready first.
    @read_error = e
    none
  }

  if chunk is some(bytes) { @scanner.add(bytes) } else { @scanner.end() }
}

fn Pipeline.route(edit self) {
  // A record goes to the pool before the next piece is found, unless it isn't wanted.
  claim before Pool.add(_, record) {
    last Scanner.next returned some(:record(found)) and found == record
  }

  // No event that isn't chosen reaches a decoder, and no listed source's definition misses it.
  claim before Pool.add(_, record) { is_sent(old @listing.selection, record) }
  claim before Weave.add(_, entry) {
    entry is :skipped(_)
      or (entry is :unwanted(record) and not is_sent(old @listing.selection, record))
  }

  while @scanner.next() is some(piece) {
    match take piece {
      :record(record) => if @listing.selection.should_try(record) {
        @pool.add(record)
      } else {
        proof weave_has_room(@scanner, @weave, :record(record))
        @weave.add(:unwanted(record))
      }
      :skipped(skip) => {
        proof weave_has_room(@scanner, @weave, :skipped(skip))
        @weave.add(:skipped(skip))
      }
    }
  }
}

fn Pipeline.write_entries(edit self) {
  claim any Pool.take_entries(_) returned taken { @weave.added == old @weave.added + taken }

  // It prints the listing's new lines, and nothing else.
  claim (old @weave.released).is_prefix_of(@weave.released)
  claim (old @listing.lines).is_prefix_of(@listing.lines)
  claim if succeeds {
    io.printed() == @listing.lines[old @listing.lines.size..].flat_map(line => line.text().bytes)
  }

  finished = @pool.take_entries()
  spec all = finished
  for at, entry in take finished {
    invariant @weave.added == old @weave.added + all[..at]
    invariant @weave.released == old @weave.released and @weave.position == old @weave.position

    prove all == all[..at] + [entry] + all[at + 1..]
    proof weave_has_room(@scanner, @weave, entry.piece())
    @weave.add(entry)
  }

  var text = ""
  while @weave.next() is some(entry) {
    invariant pieces_of(@weave.released).is_prefix_of(@scanner.pieces)
    invariant @weave.position == start_of(@scanner.pieces, @weave.released.size)
    invariant (old @weave.released).is_prefix_of(@weave.released)
    invariant @listing.added == @weave.released and @listing.selection == old @listing.selection
    invariant (old @listing.lines).is_prefix_of(@listing.lines)
    invariant text.bytes
      == @listing.lines[old @listing.lines.size..].flat_map(line => line.text().bytes)

    prove @weave.added.has(entry)
    prove pieces_of(@weave.added).count_of(entry.piece()) > 0
    proof only_piece_at(@scanner.pieces, @scanner.position, @weave.released.size - 1, entry.piece())
    text.add(@listing.add(entry))
  }

  if not text.is_empty() { @pool.pass_on_prints_during(() => io.write_stdout(text)) }
}

// The decoder that the output is waiting for is never paused, since its entries come in order, and
// so it has none waiting.
fn Pipeline.pause_decoders_ahead(edit self, text_limit: TextLimit) {
  for source in Source.all {
    @pool.set_paused(source, @weave.text_held(source) >= text_limit)
  }
}

// A piece that hasn't reached the weave yet is neither late nor in another's place.
proof fn weave_has_room(scanner: Scanner, weave: Weave, piece: Piece) {
  require pieces_of(weave.released).is_prefix_of(scanner.pieces)
  require weave.position == start_of(scanner.pieces, weave.released.size)
  require every other: Piece {
    pieces_of(weave.added).count_of(other) <= scanner.pieces.count_of(other)
  }

  require pieces_of(weave.added).count_of(piece) < scanner.pieces.count_of(piece)
  claim weave.has_room_at(piece.offset())

  no_piece_repeats(scanner.pieces, scanner.position, piece)
  only_piece_at(scanner.pieces, scanner.position, weave.released.size, piece)
  prove every entry in weave.released { weave.added.has(entry) }
  prove every entry in weave.added { pieces_of(weave.added).count_of(entry.piece()) > 0 }
}
