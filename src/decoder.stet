// Decides what one source's decoder is sent, and what its answers and its failures mean. This
// module has no process of its own: the caller starts one, and reports what it does.
import ./backlog { Backlog, Settled, is_replay }
import ./blame { Blame, Death, History, strikes }
import ./entries { Entry }
import ./protocol { request_line, text_in }
import ./records { Record }
import ./scanner { Piece }

// How many processes in a row may fail before they get as far as a new record.
const max_failed_starts = 3

// How far records are sent ahead of their answers. That's enough of the shortest requests to refill
// the pipe while the decoder works on a pipeful. After a failure, they may all have to go alone.
const max_records_ahead = 8192

const untried_reason = "not tried, since the decoder keeps failing"

type Phase =
  | stopped
  | starting   // The process hasn't answered the greeting yet.
  | restoring  // It's being told the definitions in `replay`.
  | decoding
  | rejected  // It wrote a line while it owed none, and is being stopped.
  | given_up(Obstacle)

// The kinds of request, in the order that a process gets them.
type Request = greeting | replayed(definition_id: u16) | record

// Why no process can be brought into service. If it's a definition, that may change later.
data Obstacle { reason: Text, definition_id: u16? }

// The process wrote a line that isn't the answer that was due.
pub data StrayLine {}

// What has passed between a Decoder and its latest process, after the greeting.
spec data Session {
  before: List<Settled>,  // The records that had their outcome before the process was started.
  replay: List<Record>,
  sent: List<Record>,
  answered: Int,  // How many of those sent it has answered.
}

pub type Decoder {
  backlog: Backlog,
  blame: Blame = Blame.new(),
  phase: Phase = :stopped,
  replay: Deque<Record> = Deque(),     // The replayed definitions that haven't been answered yet.
  last_answered: Request = :greeting,  // It's also the greeting until that has been answered.
  // How many of this phase's requests have been sent, counting any repeats that were passed over.
  unanswered: Size = 0,
  failed_starts: Size = 0,
  pub readonly finished: List<Entry> = [],
  session: ProofOnly<Session> =
    proof_only(Session { before: [], replay: [], sent: [], answered: 0 }),
}
  // A process is sent the definitions that were in force where it resumed, and then the records
  // from there on, with none repeated and only the untried events left out. It gets no record until
  // it has answered them all.
  claim if @phase is :restoring | :decoding {
    is_replay(@session.replay, @session.before)
      and @session.sent.is_prefix_of(
        @session.replay
          + @backlog.tried_since(@session.before.size)
          + @backlog.waiting.items().map(each => each.record)
      )
      and (@session.sent.size <= @session.replay.size or @session.answered >= @session.replay.size)
  }
  // The real fields agree with the session.
  claim match @phase {
    :stopped | :given_up(_) => @unanswered == 0
    :rejected => @unanswered == 0 and @session.answered == @session.sent.size
    :starting => @unanswered <= 1
      and not @backlog.waiting.is_empty()
      and @session == Session { before: @backlog.history, replay: [], sent: [], answered: 0 }
    :restoring => @unanswered <= @replay.size
      and (@unanswered <= 1 or @failed_starts == 0)
      and not @backlog.waiting.is_empty()
      and @session.before == @backlog.history
      and 0 <= @session.answered < @session.replay.size
      and @replay.items() == @session.replay[@session.answered..]
      and @unanswered == @session.sent.size - @session.answered
    :decoding => @unanswered <= min(@backlog.waiting.size, max_records_ahead)
      and (@unanswered <= 1 or not @blame.is_first_suspect())
      and (every at in 0..@unanswered { not @backlog.is_event_in_stretch(at) })
      and @session.before.size <= @backlog.history.size
      and @session.answered
        == @session.replay.size + @backlog.tried_since(@session.before.size).size
      and @unanswered == @session.sent.size - @session.answered
  }
  // `last_answered` agrees with it too.
  claim if @has_process() {
    match @last_answered {
      :greeting => @session.answered == 0
      :replayed(id) => @session.answered <= @session.replay.size
        and @session.sent.get(@session.answered - 1) is some(definition)
        and definition.id == id
      :record => @session.replay.size < @session.answered <= @session.sent.size
    }
  }
  // The records that were settled as fatal are just those that Blame found, from real deaths.
  claim @blame.history.settled == @backlog.history.size and @blame.suspects <= @backlog.waiting.size
  claim every at, settled in @backlog.history {
    (settled.outcome is :fatal) == @blame.history.fatal.has(at)
  }
  claim every pub method except [process_failed] {
    @blame.history.deaths == old @blame.history.deaths and @failed_starts == old @failed_starts
  }
  claim @failed_starts < 3
  // Only an answer or a death makes an entry, apart from `add` once deaths have led to giving up or
  // to a stretch.
  claim every pub method except [process_failed] { old @has_given_up() or not @has_given_up() }
  claim every pub method except [add, take_entries, receive, process_failed] {
    @finished == old @finished
  }
  // A row of fatal events is only broken by an answer.
  claim every method except [receive] { @backlog.answered() == (old @backlog).answered() }
  // No record is left waiting for a process that won't be started.
  claim @backlog.waiting.is_empty() or @phase is not :given_up(_)
  // Nor is an event that won't be tried, and no process is started or kept waiting for one.
  claim @phase is :stopped or not @backlog.is_event_in_stretch(0)
  claim every pub method {
    old @backlog.is_event_in_stretch(0) or not @backlog.is_event_in_stretch(0)
  }
  // Only starting a process, sending and receiving change the session.
  claim every method except [process_started, take_requests, receive] { @session == old @session }
  // Each record gets exactly one entry, in order. Whatever a process does, none is lost or made up.
  claim every method except [add, take_entries] { @owed() == (old self).owed() }

// The records that have been added, and whose entries haven't been taken yet.
pub spec fn Decoder.owed(self) -> [Piece] { owed(@finished, @backlog) }

spec fn owed(finished: [Entry], backlog: Backlog) -> [Piece] {
  finished.map(entry => entry.piece())
    + backlog.waiting.items().map(each => Piece.record(each.record))
}

// Any entries that were finished since `earlier` are markers, and the others are as they were.
spec fn Decoder.only_marked_since(self, earlier: Decoder) -> Bool {
  earlier.finished.is_prefix_of(@finished)
    and every at in earlier.finished.size..@finished.size { @finished[at] is :failed(_, _) }
}

// Since `earlier`, `count` records have had their entries, and then only the events of a stretch.
spec fn Decoder.finished_just(self, count: Int, earlier: Decoder) -> Bool {
  first = earlier.backlog.history.size
  settled = @backlog.history.size - first
  earlier.finished.is_prefix_of(@finished)
    and 0 <= count <= settled
    and @finished.size == earlier.finished.size + settled
    and every at in count..settled {
      @backlog.history[first + at].outcome is :untried
        and @finished[earlier.finished.size + at] is :failed(_, reason)
        and reason == untried_reason
    }
}

pub fn Decoder.new(no_repeats: Bool = false) -> Decoder {
  claim result.owed().size == 0

  Decoder { backlog: Backlog.new(finds_repeats: no_repeats) }
}

pub fn Decoder.add(edit self, take record: Record) {
  claim @owed() == (old self).owed() + [Piece.record(old record)]
  claim if old @has_given_up() { @only_marked_since(old self) } else { @finished_just(0, old self) }

  @backlog.add(record)
  if copy @phase is :given_up(obstacle) {
    @phase = :stopped
    @give_up(obstacle)
  }

  skip_records(edit @backlog, edit @blame, edit @finished)
}

// Returns the entries that have been finished since the last call.
pub fn Decoder.take_entries(edit self) -> List<Entry> {
  claim result == old @finished and @finished.is_empty()
  claim result.map(entry => entry.piece()) + @owed() == (old self).owed()

  replace(edit @finished, [])
}

pub fn Decoder.needs_process(self) -> Bool {
  @phase is :stopped and not @backlog.waiting.is_empty() and not @backlog.can_skip_first()
}

pub fn Decoder.has_process(self) -> Bool { @phase is not :stopped | :given_up(_) }

pub fn Decoder.owes_answer(self) -> Bool { @unanswered > 0 }

pub fn Decoder.has_given_up(self) -> Bool { @phase is :given_up(_) }

// Lets the next record start a process again.
pub fn Decoder.try_again(edit self) {
  require @has_given_up()

  @phase = :stopped
}

pub fn Decoder.process_started(edit self) {
  require @needs_process()
  claim @phase is :starting and not @owes_answer()

  @phase = :starting
  @last_answered = :greeting
  @session = proof_only(Session { before: @backlog.history, replay: [], sent: [], answered: 0 })
}

// Returns the lines to send now. Requests run ahead of their answers, but never into the next
// phase.
pub fn Decoder.take_requests(edit self) -> Text {
  claim never panics

  // The session is a true account of what's sent.
  claim @session == Session { ..old @session, sent: @session.sent }
  claim (old @session).sent.is_prefix_of(@session.sent)
  claim if @phase is :starting and not old @owes_answer() {
    result == "hello\n"
  } else {
    result.bytes == @session.sent[old @session.sent.size..].flat_map(record => request_line(record))
  }

  // A working process is never left idle while a record waits.
  claim if @phase is :starting | :restoring | :decoding {
    @owes_answer() or @backlog.waiting.is_empty()
  }

  var lines = ""
  due = @requests_due()
  spec queue = if @phase is :restoring {
    @replay.items()
  } else {
    @backlog.waiting.items().map(each => each.record)
  }

  for at in @unanswered..due {
    invariant if @phase is :starting {
      lines == if at == @unanswered { "" } else { "hello\n" }
    } else {
      lines.bytes == queue[@unanswered..at].flat_map(record => request_line(record))
    }

    match @phase {
      :stopped | :rejected | :given_up(_) => panic("nothing is due without a working process")
      :starting => lines.add(protocol.greeting)
      :restoring => lines.add(protocol.request(@replay[at]))
      :decoding if @backlog.is_repeat(at) => {}
      :decoding => lines.add(protocol.request(@backlog.waiting[at].record))
    }
  }

  spec batch = if @phase is :restoring | :decoding { queue[@unanswered..due] } else { [] }
  @session = proof_only(Session { ..@session, sent: @session.sent + batch })
  @unanswered = due
  lines
}

fn Decoder.requests_due(self) -> Size {
  claim result >= @unanswered

  match @phase {
    :stopped | :rejected | :given_up(_) => 0
    :starting => 1
    // After a failed start, each definition goes alone, so that the right one is blamed.
    :restoring => if @failed_starts > 0 { 1 } else { @replay.size }
    :decoding if @blame.is_first_suspect() => 1
    // Within a stretch, only the definitions before its next event are sent.
    :decoding => {
      most = min(@backlog.waiting.size, max_records_ahead)
      var due = @unanswered
      while due < most and not @backlog.is_event_in_stretch(due) { due += 1 }
      due
    }
  }
}

spec fn answers(line: [u8], record: Record) -> Bool {
  text_in(line, record, "ok") is not none or text_in(line, record, "error") is not none
}

// The line answers this entry's record, and the entry says what the line does.
spec fn is_entry_for(entry: Entry, line: [u8]) -> Bool {
  match entry {
    :decoded(record, text) => text_in(line, record, "ok") is some(raw) and text == raw.utf8_lossy()
    :failed(record, text) =>
      text_in(line, record, "error") is some(raw) and text == raw.utf8_lossy()
    :unwanted(_) | :skipped(_) => false
  }
}

// Handles a line of the process's output. After a failure, the process has to be stopped.
pub fn Decoder.receive(edit self, line: [u8]) {
  require @has_process()
  claim never panics

  // Answers are matched to requests in order, and the one that's due is never refused.
  claim @session.sent == old @session.sent and @session.before == old @session.before
  claim if old @phase is :restoring | :decoding {
    @session.answered == old @session.answered + Int(succeeds)
      and succeeds == (@session.sent.get(old @session.answered) is some(due) and answers(line, due))
  }

  claim if old @phase is :starting { succeeds == (old @owes_answer() and line == "ready".bytes) }

  // A process that writes out of turn is sent nothing more, so no later request gets the blame.
  claim if not old @owes_answer() { fails and @requests_due() == 0 }

  // A line only makes an entry for the record that it answers, and the entry has that line's text.
  claim if succeeds and old @phase is :decoding {
    @finished_just(1, old self)
      and @backlog.history[old @backlog.history.size].outcome is :answered
      and @finished[old @finished.size].piece() == :record(@session.sent[old @session.answered])
      and is_entry_for(@finished[old @finished.size], line)
  } else {
    @finished == old @finished
  }

  if not @owes_answer() {
    @phase = :rejected
    fail StrayLine {}
  }

  match @phase {
    :stopped | :rejected | :given_up(_) => panic("nothing is owed without a working process")
    :starting => {
      if not protocol.is_ready(line) { fail StrayLine {} }
      @replay = Deque.of(@backlog.definitions_to_replay())
      @phase = :restoring
      @session = proof_only(Session { ..@session, replay: @replay.items() })
    }
    :restoring => {
      // The definition has had its entry already, so this answer's text isn't needed.
      if protocol.parse_answer(line, @replay[0]) is none { fail StrayLine {} }
      @last_answered = :replayed(@replay[0].id)
      _ = @replay.pop_front()
    }
    :decoding => {
      answer = protocol.parse_answer(line, @backlog.waiting[0].record) else fail StrayLine {}
      @last_answered = :record
      @blame.clear_first()
      record = @backlog.settle(:answered)
      @finished.push(match take answer {
        :ok(text) => :decoded(record, text)
        :error(reason) => :failed(record, reason)
      })
    }
  }

  spec answered = @session.answered + Int(old @phase is not :starting)
  @session = proof_only(Session { ..@session, answered })
  @unanswered -= 1
  if @phase is :restoring and @replay.is_empty() { @phase = :decoding }
  skipped = skip_records(edit @backlog, edit @blame, edit @finished)

  // Some of those may have been too far back to be passed over yet.
  @unanswered -= min(skipped, @unanswered)
}

// Handles the end of the process, once all of its lines have been received. `fault` completes a
// sentence that starts with "the decoder".
pub fn Decoder.process_failed(edit self, fault: Str) {
  require @has_process()
  claim never panics
  claim @only_marked_since(old self)
  claim @phase is :stopped | :given_up(_)

  // Only what a process was sent can be blamed for its death.
  claim @blame.history.deaths == old @blame.history.deaths
    or @session.sent.size > max(@session.answered, @session.replay.size)

  claim if @phase is :given_up(obstacle) and obstacle.definition_id is some(id) {
    any definition in @session.sent { definition.id == id }
  }

  // A death counts against the record whose answer was due next, which is marked at its second.
  spec had_started = old @session.sent.size > old @session.replay.size
  spec is_charged = had_started and old @owes_answer()
  spec first = old @backlog.history.size
  spec death = Death { first, end: first + old @unanswered }
  claim @blame.history.deaths == old @blame.history.deaths + if is_charged { [death] } else { [] }
  claim if had_started {
    @finished_just(Int(strikes(@blame.history.deaths, first) == 2), old self)
      and @phase is :stopped
      and @failed_starts == 0
  }

  // A process that was sent no record is a failed start. Only the third in a row costs records.
  claim if not had_started {
    if old @failed_starts < 2 {
      @failed_starts == old @failed_starts + 1 and @finished == old @finished and @phase is :stopped
    } else {
      @failed_starts == 0 and (@has_given_up() or @finished.size > old @finished.size)
    }
  }

  request = @current_request()
  unanswered = replace(edit @unanswered, 0)
  @phase = :stopped
  match request {
    :greeting => {
      reason = "the decoder couldn't be started: it {fault}"
      @count_failed_start(Obstacle { reason, definition_id: none })
    }
    :replayed(id) => {
      reason = "the decoder couldn't be restored: given definition {id}, it {fault}"
      @count_failed_start(Obstacle { reason, definition_id: id })
    }
    :record => {
      @failed_starts = 0
      if unanswered > 0 { @blame_first_record(fault, unanswered) }
    }
  }

  skip_records(edit @backlog, edit @blame, edit @finished)
}

// The request whose answer is due next, or the last one if the process has answered them all. A
// greeting or a definition that causes trouble after its answer would do so at every restart.
fn Decoder.current_request(self) -> Request {
  match @phase {
    :restoring if @owes_answer() => :replayed(@replay[0].id)
    :decoding if @owes_answer() => :record
    else => @last_answered
  }
}

fn Decoder.count_failed_start(edit self, take obstacle: Obstacle) {
  proved require @phase is :stopped
  claim @only_marked_since(old self) and @blame.history.deaths == old @blame.history.deaths
  claim @phase is :stopped or @phase == :given_up(old obstacle)
  claim if old @failed_starts < 2 {
    identical(self, Decoder { ..old self, failed_starts: old @failed_starts + 1 })
  } else {
    @failed_starts == 0 and (@has_given_up() or @finished.size > old @finished.size)
  }

  @failed_starts += 1
  if @failed_starts < max_failed_starts { return }
  @failed_starts = 0
  @give_up(obstacle)
}

// Marks the waiting records as failed, since decoding them with some definitions missing could give
// text that looks right and isn't. Their own definitions still take effect, for a later process. It
// stops early if one of them removes the obstacle.
fn Decoder.give_up(edit self, take obstacle: Obstacle) {
  proved require @phase is :stopped
  claim @only_marked_since(old self)

  while not @backlog.waiting.is_empty() {
    invariant @owed() == (old self).owed() and @only_marked_since(old self)
    invariant @backlog.answered() == (old @backlog).answered()

    @blame.clear_first()
    if @backlog.is_repeat(0) {
      @finished.push(:unwanted(@backlog.settle(:repeat)))
      continue
    }

    record = @backlog.settle(:no_process)
    removes_obstacle = record.kind is not :event and obstacle.definition_id == record.id
    @finished.push(:failed(record, obstacle.reason))
    if removes_obstacle { return }
  }

  @phase = :given_up(obstacle)
}

// Settles the first waiting records for as long as they're repeats or events in a stretch, and
// returns how many. Any other definition among them has to have its outcome before those behind it,
// since it may end in three failed starts.
fn skip_records(
  edit backlog: Backlog,
  edit blame: Blame,
  edit finished: List<Entry>,
) -> ignorable Size {
  proved require blame.history.settled == backlog.history.size
  proved require blame.suspects <= backlog.waiting.size
  spec first = old backlog.history.size
  spec records = (old backlog).waiting.items().map(each => each.record)
  claim never panics
  claim not backlog.is_event_in_stretch(0)
  claim if not old backlog.is_event_in_stretch(0) {
    identical(backlog, old backlog) and finished == old finished
  }

  claim owed(finished, backlog) == owed(old finished, old backlog)
  claim backlog.only_untried_since(old backlog)
  claim finished == old finished + records[..backlog.history.size - first].map(untried_entry)
  claim blame.history == History { ..old blame.history, settled: backlog.history.size }
  claim blame.suspects <= min(old blame.suspects, backlog.waiting.size)

  var count = 0
  while backlog.can_skip_first() {
    invariant if not old backlog.is_event_in_stretch(0) {
      identical(backlog, old backlog) and finished == old finished
    }

    invariant owed(finished, backlog) == owed(old finished, old backlog)
    invariant backlog.only_untried_since(old backlog)
    invariant finished == old finished + records[..backlog.history.size - first].map(untried_entry)
    invariant blame.history == History { ..old blame.history, settled: backlog.history.size }
    invariant blame.suspects <= min(old blame.suspects, backlog.waiting.size)

    blame.clear_first()
    if backlog.is_repeat(0) {
      finished.push(:unwanted(backlog.settle(:repeat)))
    } else {
      finished.push(untried_entry(backlog.settle(:untried)))
    }

    count += 1
  }

  count
}

fn untried_entry(take record: Record) -> Entry { :failed(record, untried_reason) }

fn Decoder.blame_first_record(edit self, fault: Str, unanswered: Size) {
  proved require @phase is :stopped and (unanswered <= 1 or not @blame.is_first_suspect())
  proved require 1 <= unanswered <= @backlog.waiting.size and not @backlog.is_event_in_stretch(0)

  if not @blame.count_death(unanswered) { return }
  record = @backlog.settle(:fatal)
  consequence = if record.kind is :define { ", so this id is now undefined" } else { "" }
  @finished.push(:failed(record, "the decoder {fault}{consequence}"))
}
