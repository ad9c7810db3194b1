// Reads the trace, and notices if its file changes meanwhile.
import io

// How many of the bytes before a chunk have to be as they were, for that chunk to be used.
const checked_bytes = 4096

pub type Input {
  reader: io.Reader,
  watch: Watch?,  // A pipe or a device has none, since it can't be read twice.
}

// A second view of the file that's being read.
type Watch {
  file: io.File,
  at_start: io.Stat,
  end: Size,  // The offset in the file of the next byte to be read.
  last_bytes: List<u8> = [],
  used: ProofOnly<List<u8>> = proof_only([]),
}
  claim @last_bytes == @used[max(@used.size - 4096, 0)..]

// Opens standard input if there's no path.
pub fn Input.open(path: Path?) -> Input {
  opened = if path is some(named) { io.open(named) } else { io.open_stdin() }
  file = take opened else {
    stdin = io.stdin()
    watch = watch_stdin() catch e { fail io.Error { ..e, path: stdin.name } }
    return Input { reader: stdin, watch }
  }

  reader = file.reader()
  if reader.size() is none { return Input { reader: file.into_reader(), watch: none } }
  Input { reader, watch: Watch.new(file, 0) }
}

// `io.open_stdin` takes a file for a stream if it's partly read already, or is open for writing.
fn watch_stdin() -> Watch? {
  if io.stat("/dev/stdin")?.kind is not some(:file) { return none }
  info = io.read_text("/proc/self/fdinfo/0")
  ["pos:", offset, ..] = info.words().list() else panic("Linux gives the offset first")
  Watch.new(io.open("/dev/stdin"), offset.to_int() else panic("an offset is a number"))
}

pub fn Input.is_live(self) -> Bool { @watch is none }

// Returns the next chunk, or none at the trace's end. It loses nothing if it's canceled.
pub fn Input.next(edit self) -> List<u8>? {
  // It passes on just what was read.
  claim io.Reader.next.calls.size == 1
  claim if succeeds { last io.Reader.next returned chunk and chunk == result }

  // A file's bytes are only used if they pass the check. That comes after the read, or a change
  // between the two would be missed.
  claim (@watch is none) == (old @watch is none)
  claim if succeeds and result is some(bytes) and @watch is not none {
    any Watch.accept(_, checked) returned true { checked == bytes }
  }

  claim before Watch.accept(_, _) { io.Reader.next returned some(_) }
  claim if Watch.accept returned false { fails io.Error { reason: :changed, .. } }

  chunk = @reader.next() catch e {
    if e.reason is :busy and @was_cut_short() { fail @changed() }
    fail e
  }

  if chunk is none and @was_cut_short() { fail @changed() }
  if chunk is some(bytes) and edit @watch is some(watch) {
    if not watch.accept(bytes) { fail @changed() }
  }

  chunk
}

// Whether a change explains why no more can be read. The file may have grown again since it was
// cut, and one in /sys ends early with no change.
fn Input.was_cut_short(self) -> Bool {
  @watch is some(watch) and watch.end < watch.at_start.size and watch.file.stat() != watch.at_start
}

fn Input.changed(self) -> io.Error { io.Error { path: @reader.name, reason: :changed } }

fn Watch.new(take file: io.File, start: Size) -> Watch {
  at_start = file.stat()
  Watch { file, at_start, end: start }
}

// Returns whether these bytes, which have just been read, may be used.
fn Watch.accept(edit self, bytes: [u8]) -> Bool {
  spec before = (old @used)[max(old @used.size - 4096, 0)..]
  claim if succeeds {
    any io.File.read_exact(_, at, size) returned found {
      at + size == old @end and size == before.size and result == (found == before)
    }
  }

  claim if succeeds and result { @used == old @used + bytes and @end == old @end + bytes.size }

  // This read doesn't wait, so no cancel can come between it and the chunk's.
  if @file.read_exact(@end - @last_bytes.size, @last_bytes.size) != @last_bytes { return false }
  @last_bytes = concat([@last_bytes, bytes.last_items(checked_bytes)]).last_items(checked_bytes)
  @end += bytes.size
  @used = proof_only(@used + bytes)
  true
}
