// Runs the decoders' processes, and carries lines between each process and its Decoder.
import children { Children }
import exec
import streams { LineReader }
import system
import tasks
import ./decoder { Decoder }
import ./entries { Entry }
import ./prints { Prints }
import ./protocol
import ./records { Record, Source }
import ./retry { Retries }
import ./scanner { Piece }

// The operator's shell command for each source. One whose records are never added needs none.
pub data Commands { radio: Text?, scheduler: Text?, control: Text? }

pub fn Commands.of(self, source: Source) -> Str? {
  match source {
    :radio => @radio
    :scheduler => @scheduler
    :control => @control
  }
}

type Process {
  lines: LineReader = LineReader.new_fail_fast(protocol.max_line_bytes),
  // What it has done wrong, as that will be reported. Nothing that it writes after the first fault
  // is believed.
  faults: List<Text> = [],
  is_killed: Bool = false,
  // How long it has had for the answer that it owes. Time spent on this program's own output
  // doesn't count, because while that's blocked, as under a pager, no decoder can go on. Nor does
  // time while its lane is paused, or its prints are held.
  silence: Duration = 0s,
}

type Lane { decoder: Decoder, process: Process? = none, is_paused: Bool = false }

pub type Pool {
  commands: Commands,
  timeout: Duration,
  lanes: List<Lane>,  // One for each source, in their order.
  children: Children<Source>,
  prints: Prints,
  retries: Retries,
  is_finishing: Bool = false,  // The processes' input has been closed, so each owes an exit.
}
  claim @lanes.size == 3
  // A decoder only ever has records from its own source.
  claim every source: Source {
    every piece in @owed_by(source) { piece is :record(record) and record.source == source }
  }
  // Whatever the processes do, no record is lost, repeated or moved.
  claim every method except [add, take_entries, lane] {
    every source: Source { @owed_by(source) == (old self).owed_by(source) }
  }

// The records that this source's decoder has been given, and whose entries haven't been taken yet.
pub spec fn Pool.owed_by(self, source: Source) -> [Piece] {
  if @lanes.get(Int(source)) is some(lane) { lane.decoder.owed() } else { [] }
}

pub spec fn Pool.owed(self) -> [Piece] {
  @owed_by(:radio) + @owed_by(:scheduler) + @owed_by(:control)
}

pub fn Pool.new(
  take commands: Commands,
  timeout: Duration,
  is_live: Bool,
  no_repeats: Bool = false,
) -> Pool {
  claim result.owed().size == 0

  // The caller bounds what's queued for the decoders, by how far ahead of them it reads.
  Pool {
    commands,
    timeout,
    lanes: Source.all.map(_ => Lane { decoder: Decoder.new(no_repeats) }),
    children: Children<Source>.new(system.no_limit),
    prints: Prints.new(),
    retries: Retries.new(is_live),
  }
}

fn Pool.lane(self, source: Source) -> edit Lane { @lanes[Int(source)] }

pub fn Pool.add(edit self, take record: Record) {
  spec added = old record
  claim every source: Source {
    @owed_by(source)
      == (old self).owed_by(source)
        + if source == added.source { [Piece.record(added)] } else { [] }
  }

  edit lane = @lane(record.source)
  if lane.decoder.has_given_up() and @retries.is_due(record.source, Clock.monotonic()) {
    lane.decoder.try_again()
  }

  lane.decoder.add(record)
}

// Returns the entries that have been finished since the last call.
pub fn Pool.take_entries(edit self) -> List<Entry> {
  claim result == (old @lanes).flat_map(lane => lane.decoder.finished)
  claim every piece: Piece {
    result.map(entry => entry.piece()).count_of(piece) + @owed().count_of(piece)
      == (old self).owed().count_of(piece)
  }

  var finished = List<Entry>()
  for edit lane in @lanes { finished.append(lane.decoder.take_entries()) }
  finished
}

// A paused decoder isn't started, sent anything, read from or timed out. If it exits, what's left
// in its pipe is still read.
pub fn Pool.set_paused(edit self, source: Source, is_paused: Bool) {
  if replace(edit @lane(source).is_paused, is_paused) != is_paused {
    @children.pause(source, :output, is_paused)
  }
}

// Starts the processes that are needed, and queues their requests for `wait` to write.
pub fn Pool.send(edit self) {
  for source in Source.all {
    edit lane = @lane(source)
    if lane.is_paused { continue }
    if lane.decoder.needs_process() {
      command = @commands.of(source) else panic("a source with records has a command")
      started = start(command, source, edit @prints)
      if not @children.add(source, started) { panic("its last process ended") }
      lane.process = Process {}
      lane.decoder.process_started()
      @retries.process_started(source)
    }

    requests = lane.decoder.take_requests()

    // A process that has closed its input is dealt with like any other that doesn't answer.
    if not requests.is_empty() and @children.send(source, requests) is :full {
      panic("the queue has no limit")
    }
  }
}

fn start(command: Str, source: Source, edit prints: Prints) -> exec.StartResult {
  stderr = prints.open(source) catch cause { return :failed(cause) }

  // In a tree, whatever the shell starts ends with it, even if this program is killed.
  options = exec.Start { input: :pipe, output: :pipe, error: :conn(stderr.id()), group: :tree(0s) }
  exec.start(exec.any_program("/bin/sh", ["-c", command]), options)
}

// Waits until some process has written, printed, ended or run out of time, or standard error has
// room again. It loses nothing if it's canceled.
pub fn Pool.wait(edit self) {
  @prints.write()
  longest_silence = Source.all.filter_map(source => @silence(source)).max()
  time_left = if longest_silence is some(silence) { max(@timeout - silence, 0s) } else { forever }
  began = Clock.monotonic()
  tasks.limit_waits(
    time_left,
    () => tasks.cancel_when(() => @children.wait(), () => @prints.wait()),
  )
  @prints.read()
  @count_silence_since(began)
}

// Like `wait`, when the run can't go on until the record at this offset has its entry.
pub fn Pool.wait_for_record(edit self, offset: Size) {
  for source in Source.all {
    lane = @lane(source)
    if lane.decoder.next_offset() == offset and lane.process is not none {
      @retries.process_awaited(source, Clock.monotonic())
    }
  }

  @wait()
}

pub fn Pool.pass_on_prints_during<E>(edit self, write_output: fn() fails E) {
  @prints.pass_on_during(write_output)
}

// Counts this time against each process that owes an answer. `wait` has to come before the next
// `receive`, so that an answer that was written meanwhile isn't taken for a timeout.
pub fn Pool.count_silence_since(edit self, began: MonotonicTime) {
  elapsed = Clock.monotonic() - began
  for source in Source.all {
    if @silence(source) is not none and edit @lane(source).process is some(process) {
      process.silence += elapsed
    }
  }
}

// Returns none unless the process is being waited on for an answer, or to exit.
fn Pool.silence(self, source: Source) -> Duration? {
  lane = @lane(source)
  process = try lane.process
  if lane.is_paused or @prints.is_held(source) or process.is_killed { return none }
  if lane.decoder.owes_answer() or @is_finishing { process.silence } else { none }
}

// Handles what `wait` found.
pub fn Pool.receive(edit self) {
  while @children.next() is some(event) {
    match take event {
      :output(source, bytes) => @handle_output(source, bytes)
      :exited(source, result) => @handle_exit(source, result.status)
      :error(_, _) | :writable(_) => panic("Prints has the errors, and the queue is never full")
    }
  }

  @kill_the_overdue()
}

fn Pool.kill_the_overdue(edit self) {
  for source in Source.all {
    if @silence(source) is some(silence) and silence >= @timeout {
      fault = @overdue_fault()
      edit process = @lane(source).process else panic("only a running process is waited on")
      process.faults.push(fault)
      @kill(source)
    }
  }
}

fn Pool.overdue_fault(self) -> Text {
  if @is_finishing { "didn't exit when its input ended" } else { "gave no answer in {@timeout}" }
}

fn Pool.kill(edit self, source: Source) {
  edit process = @lane(source).process else panic("only a running process is killed")
  process.is_killed = true
  @children.stop(source)
}

fn Pool.handle_output(edit self, source: Source, take bytes: List<u8>) {
  shows_fault = @lane(source).receive(bytes)

  // Once its input is closed, a process's lines can spoil no text. So it's left to finish its work.
  if shows_fault and not @is_finishing { @kill(source) }
}

// Returns true if these bytes show the process's first fault. A last line with no newline is never
// used, since the process may have died partway through it.
fn Lane.receive(edit self, take bytes: List<u8>) -> Bool {
  claim @decoder.owed() == (old @decoder).owed()

  // A line that the decoder refuses is always a fault, and nothing after a fault is believed.
  claim result or Decoder.receive never failed
  claim @has_fault() == (result or (old self).has_fault())
  claim before Decoder.receive(_, _) { Decoder.receive never failed }
  claim if (old self).has_fault() { Decoder.receive never called }

  if @has_fault() { return false }
  edit process = @process else panic("only a running process writes")
  loop {
    has_line = process.lines.next_from_buffer(edit bytes, false) catch _ {
      process.faults.push("wrote a line of more than {protocol.max_line_bytes} bytes")
      return true
    }

    if not has_line { return false }
    process.silence = 0s
    @decoder.receive(process.lines.line()) catch _ {
      line = process.lines.line().first_items(60).utf8_lossy()
      process.faults.push("wrote an unexpected line, \"{line}\"")
      return true
    }
  }
}

fn Lane.has_fault(self) -> Bool { @process is some(process) and not process.faults.is_empty() }

fn Pool.handle_exit(edit self, source: Source, status: exec.ExitStatus) {
  edit lane = @lane(source)
  var process = lane.process.take() else panic("only a running process exits")
  if lane.decoder.is_starting() { @retries.start_failed(source, Clock.monotonic()) }

  // A process that was killed already has the fault that it was killed for.
  is_clean_exit = @is_finishing and status is :exited(0)
  if not process.is_killed and not is_clean_exit { process.faults.push(describe(status)) }
  @prints.close(source)
  for fault in process.faults { report(source, fault) }
  if @is_finishing { return }

  lane.decoder.process_failed(process.faults[0])
  if lane.decoder.has_given_up() { @retries.give_up(source, Clock.monotonic()) }
}

// Closes the processes' input once every record has its entry, and gives them time to exit.
pub fn Pool.finish(take self) {
  @is_finishing = true
  for source in Source.all { @children.close(source) }
  while not @children.is_empty() {
    @wait()
    @receive()
  }
}

// Kills the processes when the run can't go on, and passes on what they had printed.
pub fn Pool.abandon(edit self) {
  @children.stop_all()
  for source in Source.all { @prints.close(source) }
}

fn report(source: Source, fault: Str) {
  Log.line("traceweave: the {source.name} decoder {system.unquoted_line(fault)}")
}

fn describe(status: exec.ExitStatus) -> Text {
  match status {
    :exited(code) => "exited with code {code}"
    :killed(signal) => "was killed by signal {signal}"
    :not_runnable => "needs /bin/sh, which can't be run"
    :failed(cause) => "got no process: {cause}"
    :needs_terminal => "tried to use the terminal"
    :timed_out | :canceled | :too_large => "was stopped"
  }
}
