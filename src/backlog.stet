// One source's records that are waiting to be decoded, and the definitions that they rely on.
import ./backoff { Backoff, Outcome, is_stretch_due }
import ./records { Record }

// A repeat is a `define` with the payload that will be in force when its turn comes. That's only
// certain once it's the first one waiting, since the `define` that it repeats may yet be fatal.
pub data Waiting { record: Record, is_repeat: Bool }

// A record that has left the backlog.
pub data Settled { record: Record, outcome: Outcome }

// The definition of `id` that's in force after `history`.
spec fn in_force(history: [Settled], id: u16) -> Record? {
  last = history.last() else return none
  if last.record.id != id or last.record.kind is :event or last.outcome is :repeat {
    return in_force(history[..history.size - 1], id)
  }

  if last.record.kind is :define and last.outcome is not :fatal { last.record } else { none }
}

// Whether this is what a new decoder has to be told after `history`.
pub spec fn is_replay(replay: [Record], history: [Settled]) -> Bool {
  // Nothing stale, withdrawn or still to come is replayed, and nothing in force is left out.
  (every definition in replay { in_force(history, definition.id) == definition })
    and (every id: u16 {
      if in_force(history, id) is some(definition) { replay.has(definition) }
    })
    // They're in the trace's order, and none is there twice.
    and every later in 0..replay.size {
      every at in 0..later {
        replay[at].offset <= replay[later].offset and replay[at].id != replay[later].id
      }
    }
}

spec fn event_outcomes(history: [Settled]) -> [Outcome] {
  history.filter(settled => settled.record.kind is :event).map(settled => settled.outcome)
}

// The trace is read well ahead of its decoders. So a definition takes effect here when it's settled
// and not when it's read, and `definitions` and `backoff` are always as they were just before the
// first waiting record.
pub type Backlog {
  pub readonly finds_repeats: Bool,
  pub readonly waiting: Deque<Waiting> = Deque(),
  definitions: Map<u16, Record> = Map(),
  // What will be in force after the waiting records, if none is fatal. It's only kept to find
  // repeats.
  last_payloads: Map<u16, List<u8>> = Map(),
  backoff: Backoff = Backoff.new(),
  added: Size = 0,  // No stretch is longer than this, so doubling one can't overflow.
  pub readonly history: ProofOnly<List<Settled>> = proof_only([]),
}
  claim every id: u16 { @definitions.get(id) == in_force(@history, id) }
  claim every id, definition in @definitions { definition.id == id }
  claim @added == @history.size + @waiting.size and @backoff.events == event_outcomes(@history)
  // Failed starts aside, just the events in a stretch go untried, and never any other record.
  claim every at, settled in @history {
    settled.outcome is :no_process
      or (settled.outcome is :untried)
        == (settled.record.kind is :event and is_stretch_due(event_outcomes(@history[..at])))
  }

// The records that have been settled, apart from the first `count` and the untried events.
pub spec fn Backlog.tried_since(self, count: Int) -> [Record] {
  if not (0 <= count <= @history.size) { return [] }
  @history[count..].filter(settled => settled.outcome is not :untried).map(each => each.record)
}

pub spec fn Backlog.answered(self) -> Int { @history.count(each => each.outcome is :answered) }

// All that has changed since `earlier` is that some of the first waiting records went untried.
pub spec fn Backlog.only_untried_since(self, earlier: Backlog) -> Bool {
  count = @history.size - earlier.history.size
  records = earlier.waiting.items()
  0 <= count <= records.size
    and @waiting.items() == records[count..]
    and @history
      == earlier.history
        + records[..count].map(each => Settled { record: each.record, outcome: :untried })
    and @answered() == earlier.answered()
    and every from in 0..=earlier.history.size { @tried_since(from) == earlier.tried_since(from) }
}

pub fn Backlog.new(finds_repeats: Bool = false) -> Backlog { Backlog { finds_repeats } }

pub fn Backlog.add(edit self, take record: Record) {
  claim @history == old @history
  claim @waiting.size == old @waiting.size + 1 and @waiting.last()?.record == old record
  claim every at in 0..old @waiting.size { @waiting[at] == (old @waiting)[at] }

  var is_repeat = false
  if @finds_repeats {
    match record.kind {
      :event => {}
      :define if @last_payloads.get(record.id) == record.payload => is_repeat = true
      :define => @last_payloads[record.id] = record.payload
      :undefine => { @last_payloads.swap_remove(record.id) }
    }
  }

  @waiting.push_back(Waiting { record, is_repeat })
  @added += 1
}

pub fn Backlog.is_repeat(self, at: Size) -> Bool {
  @waiting.get(at) is some(each) and each.is_repeat
}

// Whether this waiting record is an event, with a stretch under way.
pub fn Backlog.is_event_in_stretch(self, at: Size) -> Bool {
  @backoff.is_in_stretch() and @waiting.get(at) is some(each) and each.record.kind is :event
}

// Whether the first waiting record can have its outcome without being sent.
pub fn Backlog.can_skip_first(self) -> Bool { @is_repeat(0) or @is_event_in_stretch(0) }

// Removes and returns the first waiting record, now that its outcome is known.
pub fn Backlog.settle(edit self, outcome: Outcome) -> Record {
  proved require outcome is :no_process or (outcome is :untried) == @is_event_in_stretch(0)
  claim result == (old @waiting)[0].record and @waiting.size == old @waiting.size - 1
  claim every at in 0..@waiting.size { @waiting[at] == (old @waiting)[at + 1] }
  claim @history == old @history + [Settled { record: result, outcome }]
  claim every count in 0..=old @history.size {
    @tried_since(count)
      == (old self).tried_since(count) + if outcome is :untried { [] } else { [result] }
  }

  Waiting { record, .. } = @waiting.pop_front() else panic("a record is waiting")
  match record.kind {
    :event => @backoff.count_event(outcome)
    :define if outcome is :repeat => {}
    :define if outcome is not :fatal => @definitions[record.id] = record
    :define | :undefine => { @definitions.swap_remove(record.id) }
  }

  if record.kind is :define and outcome is :fatal { @try_next_definition(record.id) }
  @history = proof_only(@history + [Settled { record, outcome }])
  record
}

// A fatal definition isn't in force, so it can't stand for the next one, waiting or still to come.
fn Backlog.try_next_definition(edit self, id: u16) {
  for at in 0..@waiting.size {
    edit next = @waiting[at]
    if next.record.id == id and next.record.kind is not :event {
      next.is_repeat = false
      return
    }
  }

  @last_payloads.swap_remove(id)
}

// What a new decoder has to be told before the first waiting record, in the trace's order.
pub fn Backlog.definitions_to_replay(self) -> List<Record> {
  claim is_replay(result, @history)

  @definitions.values().sorted_by(definition => definition.offset)
}
