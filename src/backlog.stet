// One source's records that are waiting to be decoded, and the definitions that they rely on.
import ./backoff { Backoff, is_stretch_due }
import ./outcome { Outcome }
import ./records { Record }
import ./scanner { Piece }

// A repeat is a `define` with the payload that will be in force when its turn comes. That's only
// certain once it's the first one waiting, since the `define` that it repeats may yet be fatal.
pub data Waiting { record: Record, is_repeat: Bool }

// A record that has left the backlog.
pub data Settled { record: Record, outcome: Outcome }

// The definition of `id` that's in force after `history`.
spec fn in_force(history: [Settled], id: u16) -> Record? {
  last = history.last() else return none
  if last.record.id != id or last.record.kind is :event or last.outcome is :repeat {
    return in_force(history[..history.size - 1], id)
  }

  if last.record.kind is :define and last.outcome is not :fatal { last.record } else { none }
}

// The payload that `id` would have after `history` if no repeat had been left out.
spec fn payload_after(history: [Settled], id: u16) -> List<u8>? {
  last = history.last() else return none
  if not changes(last.record, id) { return payload_after(history[..history.size - 1], id) }
  if last.record.kind is :define and last.outcome is not :fatal {
    last.record.payload
  } else {
    none
  }
}

// The payload that it will have after the first `count` waiting records too, if none is fatal.
spec fn payload_ahead(history: [Settled], waiting: [Waiting], count: Int, id: u16) -> List<u8>? {
  last = waiting.get(count - 1) else return payload_after(history, id)
  if not changes(last.record, id) { return payload_ahead(history, waiting, count - 1, id) }
  if last.record.kind is :define { last.record.payload } else { none }
}

spec fn changes(record: Record, id: u16) -> Bool { record.id == id and record.kind is not :event }

// The payload of the last `define` of `id`, whatever became of it.
spec fn last_defined(history: [Settled], id: u16) -> List<u8>? {
  claim payload_after(history, id) is none or payload_after(history, id) == result

  last = history.last() else return none
  if last.record.id == id and last.record.kind is :define { return last.record.payload }
  last_defined(history[..history.size - 1], id)
}

spec fn repeats(record: Record, payload: List<u8>?) -> Bool {
  record.kind is :define and payload == record.payload
}

// Whether this is what a new decoder has to be told after `history`.
pub spec fn is_replay(replay: [Record], history: [Settled]) -> Bool {
  // Nothing stale, withdrawn or still to come is replayed, and nothing in force is left out.
  (every definition in replay { in_force(history, definition.id) == definition })
    and (every id: u16 {
      if in_force(history, id) is some(definition) { replay.has(definition) }
    })
    // They're in the trace's order, and none is there twice.
    and every later in 0..replay.size {
      every at in 0..later {
        replay[at].offset <= replay[later].offset and replay[at].id != replay[later].id
      }
    }
}

spec fn event_outcomes(history: [Settled]) -> [Outcome] {
  history.filter(settled => settled.record.kind is :event).map(settled => settled.outcome)
}

// The trace is read well ahead of its decoders. So a definition takes effect here when it's settled
// and not when it's read, and `definitions` and `backoff` are always as they were just before the
// first waiting record.
pub type Backlog {
  pub readonly no_repeats: Bool,
  pub readonly waiting: Deque<Waiting> = Deque(),
  definitions: Map<u16, Record> = Map(),
  // What will be in force after the waiting records, if none is fatal. It's only kept to find
  // repeats.
  last_payloads: Map<u16, List<u8>> = Map(),
  backoff: Backoff = Backoff.new(),
  added: Size = 0,  // No stretch is longer than this, so doubling one can't overflow.
  pub readonly history: ProofOnly<List<Settled>> = proof_only([]),
}
  claim every id: u16 { @definitions.get(id) == in_force(@history, id) }
  claim every id, definition in @definitions { definition.id == id }
  claim @added == @history.size + @waiting.size and @backoff.events == event_outcomes(@history)
  // Just the repeats are left out, and only if that was asked for.
  claim every at, settled in @history {
    (settled.outcome is :repeat)
      == (@no_repeats and repeats(settled.record, payload_after(@history[..at], settled.record.id)))
  }
  claim every at, each in @waiting.items() {
    each.is_repeat
      == (@no_repeats
        and repeats(each.record, payload_ahead(@history, @waiting.items(), at, each.record.id)))
  }
  claim every id: u16 {
    @last_payloads.get(id)
      == if @no_repeats {
        payload_ahead(@history, @waiting.items(), @waiting.size, id)
      } else {
        none
      }
  }
  // Leaving them out never changes what an id means, or hides a `define` that differs from the
  // last.
  claim every id: u16 {
    in_force(@history, id)?.payload == payload_after(@history, id)
  }
  claim every at, settled in @history {
    settled.outcome is not :repeat
      or last_defined(@history[..at], settled.record.id) == settled.record.payload
  }
  // Failed starts aside, just the events in a stretch go untried, and never any other record.
  claim every at, settled in @history {
    settled.outcome is :no_process
      or (settled.outcome is :untried)
        == (settled.record.kind is :event and is_stretch_due(event_outcomes(@history[..at])))
  }

// The records that have been settled, apart from the first `count`, untried events and repeats.
pub spec fn Backlog.tried_since(self, count: Int) -> [Record] {
  if not (0 <= count <= @history.size) { return [] }
  @history[count..]
    .filter(settled => settled.outcome is not :untried | :repeat)
    .map(each => each.record)
}

pub spec fn Backlog.pieces(self) -> [Piece] {
  @waiting.items().map(each => Piece.record(each.record))
}

// These records, without the repeats.
pub spec fn to_try(waiting: [Waiting]) -> [Record] {
  waiting.filter(each => not each.is_repeat).map(each => each.record)
}

spec fn bypassed(each: Waiting) -> Settled {
  Settled { record: each.record, outcome: if each.is_repeat { :repeat } else { :untried } }
}

pub spec fn Backlog.answered(self) -> Int { @history.count(each => each.outcome is :answered) }

// All that has changed since `earlier` is that some of the first waiting records bypassed the
// decoder.
pub spec fn Backlog.only_bypassed_since(self, earlier: Backlog) -> Bool {
  count = @history.size - earlier.history.size
  records = earlier.waiting.items()
  0 <= count <= records.size
    and @waiting.items() == records[count..]
    and @history == earlier.history + records[..count].map(bypassed)
    and @no_repeats == earlier.no_repeats
    and (earlier.backoff.is_in_stretch() or not @backoff.is_in_stretch())
    and @answered() == earlier.answered()
    and every from in 0..=earlier.history.size { @tried_since(from) == earlier.tried_since(from) }
}

pub fn Backlog.new(no_repeats: Bool = false) -> Backlog { Backlog { no_repeats } }

pub fn Backlog.add(edit self, take record: Record) {
  claim @history == old @history
  claim @waiting.size == old @waiting.size + 1 and @waiting.last()?.record == old record
  claim every at in 0..old @waiting.size { @waiting[at] == (old @waiting)[at] }

  var is_repeat = false
  if @no_repeats {
    match record.kind {
      :event => {}
      :define if @last_payloads.get(record.id) == record.payload => is_repeat = true
      :define => @last_payloads[record.id] = record.payload
      :undefine => { @last_payloads.swap_remove(record.id) }
    }
  }

  proof adding_keeps(@history, @waiting.items(), Waiting { record, is_repeat })
  @waiting.push_back(Waiting { record, is_repeat })
  @added += 1
}

pub fn Backlog.is_repeat(self, at: Size) -> Bool {
  @waiting.get(at) is some(each) and each.is_repeat
}

// Whether this waiting record is an event, with a stretch under way.
pub fn Backlog.is_event_in_stretch(self, at: Size) -> Bool {
  @backoff.is_in_stretch() and @waiting.get(at) is some(each) and each.record.kind is :event
}

// A repeat or an event in a stretch bypasses the decoder: it has its outcome without being sent.
pub fn Backlog.can_bypass_first(self) -> Bool { @is_repeat(0) or @is_event_in_stretch(0) }

// Removes and returns the first waiting record, now that its outcome is known.
pub fn Backlog.settle(edit self, outcome: Outcome) -> Record {
  proved require outcome is :no_process or (outcome is :untried) == @is_event_in_stretch(0)
  proved require (outcome is :repeat) == @is_repeat(0)
  claim @no_repeats == old @no_repeats
  claim result == (old @waiting)[0].record and @waiting.size == old @waiting.size - 1
  claim every at in 0..@waiting.size { @waiting[at].record == (old @waiting)[at + 1].record }
  claim outcome is :fatal or @waiting.items() == (old @waiting).items()[1..]
  claim (old self).pieces() == [Piece.record(result)] + @pieces()
  claim outcome is :fatal or every at in 0..@waiting.size {
    not @is_event_in_stretch(at) or (old self).is_event_in_stretch(at + 1)
  }

  claim @history == old @history + [Settled { record: result, outcome }]
  claim every count in 0..=old @history.size {
    @tried_since(count)
      == (old self).tried_since(count) + if outcome is :untried | :repeat { [] } else { [result] }
  }

  Waiting { record, .. } = @waiting.pop_front() else panic("a record is waiting")
  match record.kind {
    :event => @backoff.count_event(outcome)
    :define if outcome is :repeat => {}
    :define if outcome is not :fatal => @definitions[record.id] = record
    :define | :undefine => { @definitions.swap_remove(record.id) }
  }

  if record.kind is :define and outcome is :fatal {
    try_next_definition(edit @waiting, edit @last_payloads, record.id)
  }

  prove every count in 0..=@waiting.size {
    every id: u16 {
      is_shifted(@history, (old @waiting).items(), outcome, @waiting.items(), count, id)
    }
  } by {
    settling_shifts(@history, (old @waiting).items(), outcome, @waiting.items(), count, id)
  }

  @history = proof_only(@history + [Settled { record, outcome }])
  record
}

// A fatal definition isn't in force, so it can't stand for the next one, waiting or still to come.
fn try_next_definition(
  edit waiting: Deque<Waiting>,
  edit last_payloads: Map<u16, List<u8>>,
  id: u16,
) {
  for at in 0..waiting.size {
    invariant identical(waiting, old waiting)
    invariant every before in 0..at { not changes(waiting[before].record, id) }

    edit next = waiting[at]
    if next.record.id == id and next.record.kind is not :event {
      next.is_repeat = false
      return
    }
  }

  last_payloads.swap_remove(id)
}

spec fn is_shifted(
  history: [Settled],
  waiting: [Waiting],
  outcome: Outcome,
  rest: [Waiting],
  count: Int,
  id: u16,
) -> Bool {
  first = waiting.first() else return true
  record = first.record
  is_lost = outcome is :fatal
    and record.kind is :define
    and record.id == id
    and every at, each in rest { at >= count or not changes(each.record, id) }
  payload_ahead(history + [Settled { record, outcome }], rest, count, id)
    == if is_lost { none } else { payload_ahead(history, waiting, count + 1, id) }
}

// Settling the first record changes no payload ahead, unless it's a fatal definition.
proof fn settling_shifts(
  history: [Settled],
  waiting: [Waiting],
  outcome: Outcome,
  rest: [Waiting],
  count: Int,
  id: u16,
) {
  require waiting.size == rest.size + 1 and 0 <= count <= rest.size
  require every at, each in rest { each.record == waiting[at + 1].record }
  claim is_shifted(history, waiting, outcome, rest, count, id)

  if count > 0 {
    settling_shifts(history, waiting, outcome, rest, count - 1, id)
  }
}

// Nor does adding one change those before it.
proof fn adding_keeps(history: [Settled], waiting: [Waiting], added: Waiting) {
  claim every count in 0..=waiting.size {
    every id: u16 {
      payload_ahead(history, waiting + [added], count, id)
        == payload_ahead(history, waiting, count, id)
    }
  }
}

// What a new decoder has to be told before the first waiting record, in the trace's order.
pub fn Backlog.definitions_to_replay(self) -> List<Record> {
  claim is_replay(result, @history)

  @definitions.values().sorted_by(definition => definition.offset)
}
