// Passes on what the decoders print on standard error. Each prints into a pipe of its own, since
// that's the only way to know when a slow reader is holding it up.
import exec
import io
import net
import tasks
import unix
import ./records { Source }

// What a pipe holds. Reading all of it at once never cuts a short print in two.
const pipe_bytes = 64 << 10

// A decoder is held once this much of its prints is waiting, until all of that has been written.
// It then runs on, untimed, until its pipe is full too. This is several pipefuls, so that most of
// the time that it runs still counts.
const max_unsent_bytes = 4 * pipe_bytes

type Pipe { end: net.Conn? = none, unsent_bytes: Size = 0, is_held: Bool = false }
type Chunk { source: Source, bytes: List<u8> }

pub type Prints {
  pipes: List<Pipe>,  // One for each source, in their order.
  unsent: Deque<Chunk> = Deque(),
  stderr: net.ConnId?,   // If it can't be opened like this, writing to it blocks.
  is_with_output: Bool,  // Standard error leads where the output does, as after 2>&1.
  buffer: List<u8> = [],
}

pub fn Prints.new() -> Prints {
  Prints {
    pipes: Source.all.map(_ => Pipe {}),
    stderr: if Exec.standard_stream(:error) is :ok(stream) { stream } else { none },
    // A wrong guess only lets a print land in the middle of a line of the output.
    is_with_output: io.is_same_file("/dev/stdout", "/dev/stderr") catch _ { false },
  }
}

// Returns the standard error for this source's next process.
pub fn Prints.open(edit self, source: Source) -> net.Conn {
  match Exec.pipe() {
    :ok(read_end, write_end) => {
      @pipes[Int(source)].end = read_end
      write_end
    }
    :failed(cause) => fail cause
  }
}

// Waits until all that this source's process printed has been written, now that it has ended.
pub fn Prints.close(edit self, source: Source) {
  @flush()
  while @read_from(source) { @flush() }
  @pipes[Int(source)].end = none
}

// Whether this source's decoder may be waiting for the reader of standard error.
pub fn Prints.is_held(self, source: Source) -> Bool { @pipes[Int(source)].is_held }

// Waits until `read` or `write` has something to do.
pub fn Prints.wait(self) {
  to_read = @pipes.filter_map(pipe => if pipe.is_held { none } else { pipe.end?.id() })
  var to_write = List<net.ConnId>()
  if not @unsent.is_empty() and @stderr is some(stream) { to_write.push(stream) }
  _ = Net.wait_for_any(to_read, to_write)
}

// Takes what has been printed by each decoder that isn't held.
pub fn Prints.read(edit self) {
  for source in Source.all {
    if not @is_held(source) { @read_from(source) }
  }
}

// Returns whether there was anything to read.
fn Prints.read_from(edit self, source: Source) -> ignorable Bool {
  edit pipe = @pipes[Int(source)]
  end = pipe.end else return false
  @buffer.clear()
  @buffer.reserve(pipe_bytes)
  if Net.read_some(end, edit @buffer, pipe_bytes) is :closed | :broken { pipe.end = none }
  if @buffer.is_empty() { return false }
  @unsent.push_back(Chunk { source, bytes: @buffer })
  pipe.unsent_bytes += @buffer.size
  if pipe.unsent_bytes >= max_unsent_bytes { pipe.is_held = true }
  true
}

// Writes as much as standard error has room for.
pub fn Prints.write(edit self) {
  while not @unsent.is_empty() {
    edit chunk = @unsent[0]
    sent = write_some(@stderr, chunk.bytes)
    if sent == 0 { return }
    edit pipe = @pipes[Int(chunk.source)]
    pipe.unsent_bytes -= sent
    if pipe.unsent_bytes == 0 { pipe.is_held = false }
    chunk.bytes.remove_range(0, sent)
    if chunk.bytes.is_empty() { _ = @unsent.pop_front() }
  }
}

// Bytes that can never be written count as sent, since there's nowhere left to report them.
fn write_some(stderr: net.ConnId?, bytes: [u8]) -> Int {
  stream = stderr else {
    _ = Stderr.write(bytes)
    return bytes.size
  }

  if Net.write_some(stream, bytes) is :sent(count) { count } else { bytes.size }
}

fn Prints.flush(edit self) {
  @write()
  while not @unsent.is_empty() and @stderr is some(stream) {
    _ = Net.wait_for_any([], [stream])
    @write()
  }
}

// Runs `write_output`, which takes as long as its reader likes. Prints go on meanwhile, unless they
// would land in the middle of its lines. Then those that have been made so far go first.
pub fn Prints.pass_on_during<E>(edit self, write_output: fn() fails E) {
  if @is_with_output {
    for source in Source.all { @read_from(source) }
    @flush()
    write_output()
  } else {
    @write()
    tasks.cancel_when_with(edit self, () => write_output(), (edit prints) => prints.pass_on())
  }
}

// This goes on until it's canceled.
fn Prints.pass_on(edit self) {
  while tasks.yield_now() {
    @wait()
    @read()
    @write()
  }
}
