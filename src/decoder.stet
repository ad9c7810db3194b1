// Decides what one source's decoder is sent, and what its answers and its failures mean. This
// module has no process of its own: the caller starts one, and reports what it does.
import ./backlog { Backlog }
import ./blame { Blame }
import ./entries { Entry }
import ./protocol
import ./records { Record }

// How many processes in a row may fail before they get as far as a new record.
const max_failed_starts = 3

// How far records are sent ahead of their answers. That's enough of the shortest requests to refill
// the pipe while the decoder works on a pipeful. After a failure, they may all have to go alone.
const max_records_ahead = 8192

type Phase =
  | stopped
  | starting   // The process hasn't answered the greeting yet.
  | restoring  // It's being told the definitions in `replay`.
  | decoding
  | given_up(Obstacle)

// Why no process can be brought into service. If it's a definition, that may change later.
data Obstacle { reason: Text, definition_id: u16? }

// The process wrote a line that isn't the answer that was due.
pub data StrayLine {}

pub type Decoder {
  backlog: Backlog = Backlog.new(),
  blame: Blame = Blame.new(),
  phase: Phase = :stopped,
  replay: Deque<Record> = Deque(),  // The replayed definitions that haven't been answered yet.
  just_replayed: Record? = none,    // The one answered last, if nothing has been sent since.
  unanswered: Size = 0,             // How many of this phase's requests have been sent.
  failed_starts: Size = 0,
  finished: List<Entry> = [],
}
  claim match @phase {
    :stopped | :given_up(_) => @unanswered == 0
    :starting => @unanswered <= 1
    :restoring => @unanswered <= @replay.size
    :decoding => @unanswered <= 1 or not @blame.is_first_suspect()
  }

pub fn Decoder.new() -> Decoder { Decoder {} }

pub fn Decoder.add(edit self, take record: Record) {
  @backlog.add(record)
  @refuse_while_given_up()
}

// Returns the entries that have been finished since the last call.
pub fn Decoder.take_entries(edit self) -> List<Entry> { replace(edit @finished, []) }

pub fn Decoder.needs_process(self) -> Bool {
  @phase is :stopped and not @backlog.waiting.is_empty()
}

pub fn Decoder.owes_answer(self) -> Bool { @unanswered > 0 }

pub fn Decoder.has_given_up(self) -> Bool { @phase is :given_up(_) }

// Lets the next record start a process again.
pub fn Decoder.try_again(edit self) {
  require @has_given_up()

  @phase = :stopped
}

pub fn Decoder.process_started(edit self) {
  require @needs_process()

  @phase = :starting
}

// Returns the lines to send now. Requests run ahead of their answers, but never into the next
// phase.
pub fn Decoder.take_requests(edit self) -> Text {
  var lines = ""
  due = @requests_due()
  for at in @unanswered..due {
    match @phase {
      :stopped | :given_up(_) => panic("nothing is due without a process")
      :starting => lines.add(protocol.greeting)
      :restoring => lines.add(protocol.request(@replay[at]))
      :decoding => lines.add(protocol.request(@backlog.waiting[at]))
    }
  }

  @unanswered = due
  @just_replayed = none
  lines
}

fn Decoder.requests_due(self) -> Size {
  match @phase {
    :stopped | :given_up(_) => 0
    :starting => 1
    // After a failed start, each definition goes alone, so that the right one is blamed.
    :restoring => if @failed_starts > 0 { 1 } else { @replay.size }
    :decoding if @blame.is_first_suspect() => 1
    :decoding => min(@backlog.waiting.size, max_records_ahead)
  }
}

// Handles a line of the process's output. After a failure, the process has to be stopped.
pub fn Decoder.receive(edit self, line: [u8]) {
  if not @owes_answer() {
    // A definition that draws a line after its answer would do so at every restart. So its replay
    // has failed, and the request that hasn't been sent yet isn't to blame.
    if @just_replayed.take() is some(definition) {
      @replay.push_front(definition)
      @phase = :restoring
    }

    fail StrayLine {}
  }

  match @phase {
    :stopped | :given_up(_) => panic("nothing is owed without a process")
    :starting => {
      if not protocol.is_ready(line) { fail StrayLine {} }
      @replay = Deque.of(@backlog.definitions_to_replay())
      @phase = :restoring
    }
    :restoring => {
      // The definition has had its entry already, so this answer's text isn't needed.
      if protocol.parse_answer(line, @replay[0]) is none { fail StrayLine {} }
      @just_replayed = @replay.pop_front()
    }
    :decoding => {
      answer = protocol.parse_answer(line, @backlog.waiting[0]) else fail StrayLine {}
      record = @settle()
      @finished.push(match take answer {
        :ok(text) => :decoded(record, text)
        :error(reason) => :failed(record, reason)
      })
    }
  }

  @unanswered -= 1
  if @phase is :restoring and @replay.is_empty() { @phase = :decoding }
}

// Handles the end of the process, once all of its lines have been received. `fault` completes a
// sentence that starts with "the decoder".
pub fn Decoder.process_failed(edit self, fault: Str) {
  unanswered = replace(edit @unanswered, 0)
  match replace(edit @phase, :stopped) {
    :stopped | :given_up(_) => panic("only a process can fail")
    :starting => {
      reason = "the decoder couldn't be started: it {fault}"
      @count_failed_start(Obstacle { reason, definition_id: none })
    }
    :restoring => {
      id = @replay[0].id
      reason = "the decoder couldn't be restored: given definition {id}, it {fault}"
      @count_failed_start(Obstacle { reason, definition_id: id })
    }
    :decoding => {
      @failed_starts = 0
      if not @backlog.waiting.is_empty() { @blame_first_record(fault, unanswered) }
    }
  }
}

fn Decoder.count_failed_start(edit self, take obstacle: Obstacle) {
  proved require @phase is :stopped

  @failed_starts += 1
  if @failed_starts < max_failed_starts { return }
  @failed_starts = 0
  @phase = :given_up(obstacle)
  @refuse_while_given_up()
}

// Marks the waiting records as failed, since decoding them with some definitions missing could give
// text that looks right and isn't. Their own definitions still take effect, for a later process.
fn Decoder.refuse_while_given_up(edit self) {
  while not @backlog.waiting.is_empty() {
    :given_up(obstacle) = copy @phase else return
    record = @settle()
    if record.kind is not :event and obstacle.definition_id == record.id { @phase = :stopped }
    @finished.push(:failed(record, obstacle.reason))
  }
}

fn Decoder.blame_first_record(edit self, fault: Str, unanswered: Size) {
  proved require @phase is :stopped and (unanswered <= 1 or not @blame.is_first_suspect())

  if not @blame.count_death(unanswered) { return }
  record = @backlog.settle(was_fatal: true)
  consequence = if record.kind is :define { ", so this id is now undefined" } else { "" }
  @finished.push(:failed(record, "the decoder {fault}{consequence}"))
}

fn Decoder.settle(edit self) -> Record {
  @blame.clear_first()
  @backlog.settle(was_fatal: false)
}
