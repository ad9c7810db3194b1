// Decides what one source's decoder is sent, and what its answers and its failures mean. This
// module has no process of its own: the caller starts one, and reports what it does.
import ./backlog { Backlog, Settled, Waiting, is_replay, to_try }
import ./blame { Blame, Death, History, strikes }
import ./entries { Entry }
import ./outcome { Outcome }
import ./protocol { request_line, text_in }
import ./records { Record }
import ./scanner { Piece }

// How many processes in a row may fail before they get as far as a new record.
pub const max_failed_starts = 3

// How far records are sent ahead of their answers. That's enough of the shortest requests to refill
// the pipe while the decoder works on a pipeful. After a failure, they may all have to go alone.
const max_records_ahead = 8192

const untried_reason = "not tried, since the decoder keeps failing"

type Phase =
  | stopped
  | starting   // The process hasn't answered the greeting yet.
  | restoring  // It's being told the definitions in `replay`.
  | decoding
  | rejected  // It wrote a line while it owed none, and is being stopped.
  | given_up(Obstacle)

// The kinds of request, in the order that a process gets them.
type Request = greeting | replayed(definition_id: u16) | record

// Why no process can be brought into service. If it's a definition, that may change later.
data Obstacle { reason: Text, definition_id: u16? }

// Whether this record replaces, withdraws or repeats that definition, which brings the next try.
fn Obstacle.is_lifted_by(self, record: Record) -> Bool {
  record.kind is not :event and @definition_id == record.id
}

// The process wrote a line that isn't the answer that was due.
pub data StrayLine {}

// What has passed between a Decoder and its latest process, after the greeting.
spec data Session {
  before: List<Settled>,  // The records that had their outcome before the process was started.
  replay: List<Record>,
  sent: List<Record>,
  answered: Int,  // How many of those sent it has answered.
}

pub type Decoder {
  backlog: Backlog,
  blame: Blame = Blame.new(),
  phase: Phase = :stopped,
  replay: Deque<Record> = Deque(),     // The replayed definitions that haven't been answered yet.
  last_answered: Request = :greeting,  // It's also the greeting until that has been answered.
  // How many of this phase's requests have been sent, counting any repeats that were passed over.
  unanswered: Size = 0,
  failed_starts: Size = 0,
  pub readonly finished: List<Entry> = [],
  session: ProofOnly<Session> =
    proof_only(Session { before: [], replay: [], sent: [], answered: 0 }),
}
  // A process is sent the definitions that were in force where it resumed, and then the records
  // from there on, once each, with only untried events and repeats left out. It gets no record
  // until it has answered them all.
  claim if @phase is :restoring | :decoding {
    is_replay(@session.replay, @session.before)
      and @session.sent.is_prefix_of(
        @session.replay
          + @backlog.tried_since(@session.before.size)
          + to_try(@backlog.waiting.items())
      )
      and (@session.sent.size <= @session.replay.size or @session.answered >= @session.replay.size)
  }
  // The real fields agree with the session.
  claim match @phase {
    :stopped | :given_up(_) => @unanswered == 0
    :rejected => @unanswered == 0 and @session.answered == @session.sent.size
    :starting => @unanswered <= 1
      and not @backlog.waiting.is_empty()
      and @session == Session { before: @backlog.history, replay: [], sent: [], answered: 0 }
    :restoring => @unanswered <= @replay.size
      and (@unanswered <= 1 or @failed_starts == 0)
      and not @backlog.waiting.is_empty()
      and @session.before == @backlog.history
      and 0 <= @session.answered < @session.replay.size
      and @replay.items() == @session.replay[@session.answered..]
      and @unanswered == @session.sent.size - @session.answered
    :decoding => @unanswered <= min(@backlog.waiting.size, max_records_ahead)
      and (@unanswered <= 1 or not @blame.is_first_suspect())
      and (every at in 0..@unanswered { not @backlog.is_event_in_stretch(at) })
      and @session.before.size <= @backlog.history.size
      and @session.answered
        == @session.replay.size + @backlog.tried_since(@session.before.size).size
      and to_try(@backlog.waiting.items()[..@unanswered]).size
        == @session.sent.size - @session.answered
  }
  // `last_answered` agrees with it too.
  claim if @has_process() {
    match @last_answered {
      :greeting => @session.answered == 0
      :replayed(id) => @session.answered <= @session.replay.size
        and @session.sent.get(@session.answered - 1) is some(definition)
        and definition.id == id
      :record => @session.replay.size < @session.answered <= @session.sent.size
    }
  }
  // The records that were settled as fatal are just those that Blame found, from real deaths.
  claim @blame.history.settled == @backlog.history.size and @blame.suspects <= @backlog.waiting.size
  claim every at, settled in @backlog.history {
    (settled.outcome is :fatal) == @blame.history.fatal.has(at)
  }
  claim every pub method except [process_failed] {
    @blame.history.deaths == old @blame.history.deaths and @failed_starts == old @failed_starts
  }
  claim @failed_starts < 3
  // Only an answer or a death makes an entry, apart from `add` once deaths have led to giving up or
  // to a stretch, or for a repeat.
  claim every pub method except [process_failed] { old @has_given_up() or not @has_given_up() }
  claim every pub method except [add, take_entries, receive, process_failed] {
    @finished == old @finished
  }
  // A row of fatal events is only broken by an answer.
  claim every method except [receive, receive_decoded] {
    @backlog.answered() == (old @backlog).answered()
  }
  // No record is left waiting for a process that won't be started.
  claim @backlog.waiting.is_empty() or @phase is not :given_up(_)
  // Nor is a repeat or an untried event, and no process is started or kept waiting for one.
  claim @phase is :stopped or not @backlog.can_bypass_first()
  claim every pub method {
    old @backlog.can_bypass_first() or not @backlog.can_bypass_first()
  }
  // A record's entry has no line just if it was left out as a repeat.
  claim @finished.size <= @backlog.history.size and every at, entry in @finished {
    matches_outcome(entry, @backlog.history[@backlog.history.size - @finished.size + at])
  }
  claim every method { @backlog.no_repeats == old @backlog.no_repeats }
  // Only starting a process, sending and receiving change the session.
  claim every method except [
    process_started,
    take_requests,
    receive,
    receive_ready,
    receive_replayed,
    receive_decoded,
  ] { @session == old @session }
  // Each record gets exactly one entry, in order. Whatever a process does, none is lost or made up.
  claim every method except [add, take_entries] { @owed() == (old self).owed() }

// The records that have been added, and whose entries haven't been taken yet.
pub spec fn Decoder.owed(self) -> [Piece] { owed(@finished, @backlog) }

spec fn owed(finished: [Entry], backlog: Backlog) -> [Piece] {
  finished.map(entry => entry.piece()) + backlog.pieces()
}

// The entry is for this record, and has no line just if that was a repeat.
spec fn matches_outcome(entry: Entry, settled: Settled) -> Bool {
  entry.piece() == :record(settled.record)
    and (entry is :unwanted(_)) == (settled.outcome is :repeat)
}

// Any entries that were finished since `earlier` are markers or repeats, and the others are as they
// were.
spec fn Decoder.only_marked_since(self, earlier: Decoder) -> Bool {
  earlier.finished.is_prefix_of(@finished) and every at in earlier.finished.size..@finished.size {
    @finished[at] is :failed(_, _) | :unwanted(_)
  }
}

// Since `earlier`, `count` records have had their entries, and then only repeats and the events of
// a stretch.
spec fn Decoder.finished_just(self, count: Int, earlier: Decoder) -> Bool {
  first = earlier.backlog.history.size
  settled = @backlog.history.size - first
  earlier.finished.is_prefix_of(@finished)
    and 0 <= count <= settled
    and @finished.size == earlier.finished.size + settled
    and every at in count..settled {
      match @backlog.history[first + at].outcome {
        :untried =>
          @finished[earlier.finished.size + at] is :failed(_, reason) and reason == untried_reason
        :repeat => @finished[earlier.finished.size + at] is :unwanted(_)
        else => false
      }
    }
}

pub fn Decoder.new(no_repeats: Bool = false) -> Decoder {
  claim result.owed().size == 0 and result.backlog.no_repeats == no_repeats

  Decoder { backlog: Backlog.new(no_repeats) }
}

pub fn Decoder.add(edit self, take record: Record) {
  claim @owed() == (old self).owed() + [Piece.record(old record)]
  claim if old @has_given_up() { @only_marked_since(old self) } else { @finished_just(0, old self) }

  // Just the definition that couldn't be replayed brings the next try, even as a repeat.
  claim if old @phase is :given_up(obstacle) {
    @has_given_up() == (old record.kind is :event or obstacle.definition_id != old record.id)
  }

  brings_try = @phase is :given_up(obstacle) and obstacle.is_lifted_by(record)
  @backlog.add(record)
  if @phase is :given_up(obstacle) {
    @finished.push(settle_unsent(edit @backlog, edit @blame, :no_process, obstacle.reason))
  }

  if brings_try { @phase = :stopped }
  bypass_records(edit @backlog, edit @blame, edit @finished)
}

// Returns the entries that have been finished since the last call.
pub fn Decoder.take_entries(edit self) -> List<Entry> {
  claim result == old @finished and @finished.is_empty()
  claim result.map(entry => entry.piece()) + @owed() == (old self).owed()

  replace(edit @finished, [])
}

pub fn Decoder.needs_process(self) -> Bool {
  @phase is :stopped and not @backlog.waiting.is_empty() and not @backlog.can_bypass_first()
}

pub fn Decoder.has_process(self) -> Bool { @phase is not :stopped | :given_up(_) }

pub fn Decoder.owes_answer(self) -> Bool { @unanswered > 0 }

pub fn Decoder.has_given_up(self) -> Bool { @phase is :given_up(_) }

// Whether the process would be a failed start if it ended now.
pub fn Decoder.is_starting(self) -> Bool {
  require @has_process()
  claim result == (@session.sent.size <= @session.replay.size)

  @current_request() is not :record
}

// The offset of the first record that has no entry yet.
pub fn Decoder.next_offset(self) -> Size? { @backlog.waiting.first()?.record.offset }

// Lets the next record start a process again.
pub fn Decoder.try_again(edit self) {
  require @has_given_up()

  @phase = :stopped
}

pub fn Decoder.process_started(edit self) {
  require @needs_process()
  claim @phase is :starting and not @owes_answer()

  @phase = :starting
  @last_answered = :greeting
  @session = proof_only(Session { before: @backlog.history, replay: [], sent: [], answered: 0 })
}

// Returns the lines to send now. Requests run ahead of their answers, but never into the next
// phase.
pub fn Decoder.take_requests(edit self) -> Text {
  claim never panics

  // The session is a true account of what's sent.
  claim @session == Session { ..old @session, sent: @session.sent }
  claim (old @session).sent.is_prefix_of(@session.sent)
  claim if @phase is :starting and not old @owes_answer() {
    result == "hello\n"
  } else {
    result.bytes == @session.sent[old @session.sent.size..].flat_map(record => request_line(record))
  }

  // A working process is never left idle while a record waits.
  claim if @phase is :starting | :restoring | :decoding {
    @owes_answer() or @backlog.waiting.is_empty()
  }

  var lines = ""
  due = @requests_due()
  for at in @unanswered..due {
    invariant if @phase is :starting {
      lines == if at == @unanswered { "" } else { "hello\n" }
    } else {
      lines.bytes == @next_requests(at).flat_map(record => request_line(record))
    }

    match @phase {
      :stopped | :rejected | :given_up(_) => panic("nothing is due without a working process")
      :starting => lines.add(protocol.greeting)
      :restoring => lines.add(protocol.request(@replay[at]))
      :decoding if @backlog.is_repeat(at) => {}
      :decoding => lines.add(protocol.request(@backlog.waiting[at].record))
    }
  }

  spec batch = @next_requests(due)
  @session = proof_only(Session { ..@session, sent: @session.sent + batch })
  @unanswered = due
  lines
}

// The records that are still to be sent, from among this phase's first `end`.
spec fn Decoder.next_requests(self, end: Int) -> [Record] {
  match @phase {
    :restoring if @unanswered <= end <= @replay.size => @replay.items()[@unanswered..end]
    :decoding if @unanswered <= end <= @backlog.waiting.size =>
      to_try(@backlog.waiting.items()[@unanswered..end])
    else => []
  }
}

fn Decoder.requests_due(self) -> Size {
  claim result >= @unanswered

  match @phase {
    :stopped | :rejected | :given_up(_) => 0
    :starting => 1
    // After a failed start, each definition goes alone, so that the right one is blamed.
    :restoring => if @failed_starts > 0 { 1 } else { @replay.size }
    :decoding if @blame.is_first_suspect() => 1
    // Within a stretch, only the definitions before its next event are sent.
    :decoding => {
      most = min(@backlog.waiting.size, max_records_ahead)
      var due = @unanswered
      while due < most and not @backlog.is_event_in_stretch(due) { due += 1 }
      due
    }
  }
}

spec fn answers(line: [u8], record: Record) -> Bool {
  text_in(line, record, "ok") is not none or text_in(line, record, "error") is not none
}

// The line answers this entry's record, and the entry says what the line does.
spec fn has_text_from(entry: Entry, line: [u8]) -> Bool {
  match entry {
    :decoded(record, text) => text_in(line, record, "ok") is some(raw) and text == raw.utf8_lossy()
    :failed(record, text) =>
      text_in(line, record, "error") is some(raw) and text == raw.utf8_lossy()
    :unwanted(_) | :skipped(_) => false
  }
}

// Handles a line of the process's output. After a failure, the process has to be stopped.
pub fn Decoder.receive(edit self, line: [u8]) {
  require @has_process()
  claim never panics

  // Answers are matched to requests in order, and the one that's due is never refused.
  claim @session.sent == old @session.sent and @session.before == old @session.before
  claim if old @phase is :restoring | :decoding {
    @session.answered == old @session.answered + Int(succeeds)
      and succeeds == (@session.sent.get(old @session.answered) is some(due) and answers(line, due))
  }

  claim if old @phase is :starting { succeeds == (old @owes_answer() and line == "ready".bytes) }

  // A process that writes out of turn is sent nothing more, so no later request gets the blame.
  claim if not old @owes_answer() { fails and @requests_due() == 0 }

  // A line only makes an entry for the record that it answers, and the entry has that line's text.
  claim if succeeds and old @phase is :decoding {
    @finished_just(1, old self)
      and @backlog.history[old @backlog.history.size].outcome is :answered
      and @finished[old @finished.size].piece() == :record(@session.sent[old @session.answered])
      and has_text_from(@finished[old @finished.size], line)
  } else {
    @finished == old @finished
  }

  if not @owes_answer() {
    @phase = :rejected
    fail StrayLine {}
  }

  match @phase {
    :stopped | :rejected | :given_up(_) => panic("nothing is owed without a working process")
    :starting => @receive_ready(line)
    :restoring => @receive_replayed(line)
    :decoding => @receive_decoded(line)
  }
}

fn Decoder.receive_ready(edit self, line: [u8]) {
  proved require @phase is :starting and @owes_answer()

  if not protocol.is_ready(line) { fail StrayLine {} }
  @unanswered -= 1
  @replay = Deque.of(@backlog.definitions_to_replay())
  @phase = if @replay.is_empty() { :decoding } else { :restoring }
  @session = proof_only(Session { ..@session, replay: @replay.items() })
}

// The definition has had its entry already, so this answer's text isn't needed.
fn Decoder.receive_replayed(edit self, line: [u8]) {
  proved require @phase is :restoring and @owes_answer()

  if protocol.parse_answer(line, @replay[0]) is none { fail StrayLine {} }
  @unanswered -= 1
  @last_answered = :replayed(@replay[0].id)
  _ = @replay.pop_front()
  if @replay.is_empty() { @phase = :decoding }
  @session = proof_only(Session { ..@session, answered: @session.answered + 1 })
}

fn Decoder.receive_decoded(edit self, line: [u8]) {
  proved require @phase is :decoding and @owes_answer()

  proof first_waiting_is_due(self)

  answer = protocol.parse_answer(line, @backlog.waiting[0].record) else fail StrayLine {}
  @unanswered -= 1
  @last_answered = :record
  @blame.clear_first()
  record = @backlog.settle(:answered)
  @finished.push(match take answer {
    :ok(text) => :decoded(record, text)
    :error(reason) => :failed(record, reason)
  })

  @session = proof_only(Session { ..@session, answered: @session.answered + 1 })
  spec rest = @backlog
  bypassed = bypass_records(edit @backlog, edit @blame, edit @finished)
  proof bypassing_keeps_sent(rest, @backlog, @unanswered, bypassed)

  // Some of those may have been too far back to be passed over yet.
  @unanswered -= min(bypassed, @unanswered)
}

// Handles the end of the process, once all of its lines have been received. `fault` completes a
// sentence that starts with "the decoder".
pub fn Decoder.process_failed(edit self, fault: Str) {
  require @has_process()
  claim never panics
  claim @only_marked_since(old self)
  claim @phase is :stopped | :given_up(_)

  // Only what a process was sent can be blamed for its death.
  claim @blame.history.deaths == old @blame.history.deaths
    or @session.sent.size > max(@session.answered, @session.replay.size)

  claim if @phase is :given_up(obstacle) and obstacle.definition_id is some(id) {
    any definition in @session.sent { definition.id == id }
  }

  // A death counts against the record whose answer was due next, which is marked at its second.
  spec had_started = old @session.sent.size > old @session.replay.size
  spec is_charged = had_started and old @owes_answer()
  spec first = old @backlog.history.size
  spec death = Death { first, end: first + old @unanswered }
  claim @blame.history.deaths == old @blame.history.deaths + if is_charged { [death] } else { [] }
  claim if had_started {
    @finished_just(Int(strikes(@blame.history.deaths, first) == 2), old self)
      and @phase is :stopped
      and @failed_starts == 0
  }

  // A process that was sent no record is a failed start. Only the third in a row costs records.
  claim if not had_started {
    if old @failed_starts < 2 {
      @failed_starts == old @failed_starts + 1 and @finished == old @finished and @phase is :stopped
    } else {
      @failed_starts == 0 and (@has_given_up() or @finished.size > old @finished.size)
    }
  }

  request = @current_request()
  unanswered = replace(edit @unanswered, 0)
  @phase = :stopped
  match request {
    :greeting => {
      reason = "the decoder couldn't be started: it {fault}"
      @count_failed_start(Obstacle { reason, definition_id: none })
    }
    :replayed(id) => {
      reason = "the decoder couldn't be restored: given definition {id}, it {fault}"
      @count_failed_start(Obstacle { reason, definition_id: id })
    }
    :record => {
      @failed_starts = 0
      if unanswered > 0 { @blame_first_record(fault, unanswered) }
    }
  }

  bypass_records(edit @backlog, edit @blame, edit @finished)
}

// The request whose answer is due next, or the last one if the process has answered them all. A
// greeting or a definition that causes trouble after its answer would do so at every restart.
fn Decoder.current_request(self) -> Request {
  match @phase {
    :restoring if @owes_answer() => :replayed(@replay[0].id)
    :decoding if @owes_answer() => :record
    else => @last_answered
  }
}

fn Decoder.count_failed_start(edit self, take obstacle: Obstacle) {
  proved require @phase is :stopped
  claim @only_marked_since(old self) and @blame.history.deaths == old @blame.history.deaths
  claim @phase is :stopped or @phase == :given_up(old obstacle)
  claim if old @failed_starts < 2 {
    identical(self, Decoder { ..old self, failed_starts: old @failed_starts + 1 })
  } else {
    @failed_starts == 0 and (@has_given_up() or @finished.size > old @finished.size)
  }

  @failed_starts += 1
  if @failed_starts < max_failed_starts { return }
  @failed_starts = 0
  @give_up(obstacle)
}

// Marks the waiting records as failed, since decoding them with some definitions missing could give
// text that looks right and isn't. Their own definitions still take effect, for a later process. It
// stops early if one of them lifts the obstacle.
fn Decoder.give_up(edit self, take obstacle: Obstacle) {
  proved require @phase is :stopped
  claim @only_marked_since(old self)

  while not @backlog.waiting.is_empty() {
    invariant @owed() == (old self).owed() and @only_marked_since(old self)
    invariant @backlog.answered() == (old @backlog).answered()

    brings_try = obstacle.is_lifted_by(@backlog.waiting[0].record)
    @finished.push(settle_unsent(edit @backlog, edit @blame, :no_process, obstacle.reason))
    if brings_try { return }
  }

  @phase = :given_up(obstacle)
}

// Settles the first waiting record without sending it, and returns its entry. A repeat is left out,
// and any other record is marked, with this outcome and reason.
fn settle_unsent(edit backlog: Backlog, edit blame: Blame, outcome: Outcome, reason: Str) -> Entry {
  proved require outcome is :no_process or (outcome is :untried and backlog.can_bypass_first())

  blame.clear_first()
  if backlog.is_repeat(0) { return :unwanted(backlog.settle(:repeat)) }
  :failed(backlog.settle(outcome), reason)
}

// Settles the first waiting records for as long as they're repeats or events in a stretch, and
// returns how many. Any other definition among them has to have its outcome before those behind it,
// since it may end in three failed starts.
fn bypass_records(
  edit backlog: Backlog,
  edit blame: Blame,
  edit finished: List<Entry>,
) -> ignorable Size {
  proved require blame.history.settled == backlog.history.size
  proved require blame.suspects <= backlog.waiting.size
  spec first = old backlog.history.size
  spec records = (old backlog).waiting.items()
  claim never panics
  claim not backlog.can_bypass_first()
  claim if not old backlog.can_bypass_first() {
    identical(backlog, old backlog) and finished == old finished
  }

  claim owed(finished, backlog) == owed(old finished, old backlog)
  claim backlog.only_bypassed_since(old backlog)
  claim result == backlog.history.size - first
  claim every at in 0..result {
    records[at].is_repeat or (old backlog).is_event_in_stretch(at)
  }

  claim every at in 0..backlog.waiting.size {
    not backlog.is_event_in_stretch(at) or (old backlog).is_event_in_stretch(result + at)
  }

  claim finished == old finished + records[..result].map(bypassed_entry)
  claim blame.history == History { ..old blame.history, settled: backlog.history.size }
  claim blame.suspects <= min(old blame.suspects, backlog.waiting.size)

  var count = 0
  while backlog.can_bypass_first() {
    invariant if not old backlog.can_bypass_first() {
      identical(backlog, old backlog) and finished == old finished
    }

    invariant owed(finished, backlog) == owed(old finished, old backlog)
    invariant backlog.only_bypassed_since(old backlog)
    invariant count == backlog.history.size - first
    invariant every at in 0..count {
      records[at].is_repeat or (old backlog).is_event_in_stretch(at)
    }

    invariant finished == old finished + records[..count].map(bypassed_entry)
    invariant blame.history == History { ..old blame.history, settled: backlog.history.size }
    invariant blame.suspects <= min(old blame.suspects, backlog.waiting.size)

    finished.push(settle_unsent(edit backlog, edit blame, :untried, untried_reason))
    count += 1
  }

  count
}

proof fn split_to_try(waiting: [Waiting], at: Int) {
  require 0 <= at <= waiting.size
  claim to_try(waiting) == to_try(waiting[..at]) + to_try(waiting[at..])
}

// The first waiting record is the one whose answer is due, and those sent after it come next.
proof fn first_waiting_is_due(decoder: Decoder) {
  require decoder.phase is :decoding and decoder.owes_answer()

  spec session = decoder.session
  spec waiting = decoder.backlog.waiting.items()
  claim session.sent.get(session.answered) == waiting[0].record
  claim session.sent
    == session.replay
      + decoder.backlog.tried_since(session.before.size)
      + [waiting[0].record]
      + to_try(waiting[1..][..decoder.unanswered - 1])

  split_to_try(waiting, 1)
}

// The requests that are still unanswered stay first in line, if only repeats are bypassed among
// them.
proof fn bypassing_keeps_sent(before: Backlog, after: Backlog, sent: Int, count: Int) {
  spec waiting = before.waiting.items()

  require 0 <= sent <= waiting.size and 0 <= count <= waiting.size
  require after.waiting.items() == waiting[count..]
  require every at in 0..min(sent, count) { waiting[at].is_repeat }

  claim to_try(after.waiting.items()[..max(sent - count, 0)]) == to_try(waiting[..sent])
  claim to_try(waiting[..sent]).is_prefix_of(to_try(after.waiting.items()))
}

spec fn bypassed_entry(each: Waiting) -> Entry {
  if each.is_repeat { :unwanted(each.record) } else { :failed(each.record, untried_reason) }
}

fn Decoder.blame_first_record(edit self, fault: Str, unanswered: Size) {
  proved require @phase is :stopped and (unanswered <= 1 or not @blame.is_first_suspect())
  proved require 1 <= unanswered <= @backlog.waiting.size and not @backlog.can_bypass_first()
  spec first = old @backlog.history.size
  spec death = Death { first, end: first + unanswered }
  claim @blame.history.deaths == old @blame.history.deaths + [death]

  if not @blame.count_death(unanswered) { return }
  record = @backlog.settle(:fatal)
  consequence = if record.kind is :define { ", so this id is now undefined" } else { "" }
  @finished.push(:failed(record, "the decoder {fault}{consequence}"))
}
