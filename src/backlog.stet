// One source's records that are waiting to be decoded, and the definitions that they rely on.
import ./records { Record }

// A record that has left the backlog. It `was_fatal` if it kept killing its decoder.
pub data Settled { record: Record, was_fatal: Bool }

// The definition of `id` that's in force after `history`.
spec fn in_force(history: [Settled], id: u16) -> Record? {
  last = history.last() else return none
  if last.record.id != id or last.record.kind is :event {
    return in_force(history[..history.size - 1], id)
  }

  if last.record.kind is :define and not last.was_fatal { last.record } else { none }
}

// Whether this is what a new decoder has to be told after `history`.
pub spec fn is_replay(replay: [Record], history: [Settled]) -> Bool {
  // Nothing stale, withdrawn or still to come is replayed, and nothing in force is left out.
  (every definition in replay { in_force(history, definition.id) == definition })
    and (every id: u16 {
      if in_force(history, id) is some(definition) { replay.has(definition) }
    })
    // They're in the trace's order, and none is there twice.
    and every later in 0..replay.size {
      every at in 0..later {
        replay[at].offset <= replay[later].offset and replay[at].id != replay[later].id
      }
    }
}

// The trace is read well ahead of its decoders. So a definition takes effect here when it's settled
// and not when it's read, and `definitions` is always as it was just before the first waiting
// record.
pub type Backlog {
  pub readonly waiting: Deque<Record> = Deque(),
  definitions: Map<u16, Record> = Map(),
  pub readonly history: ProofOnly<List<Settled>> = proof_only([]),
}
  claim every id: u16 { @definitions.get(id) == in_force(@history, id) }
  claim every id, definition in @definitions { definition.id == id }

// The records that have been added, apart from the first `count`.
pub spec fn Backlog.records_since(self, count: Int) -> [Record] {
  records = @history.map(settled => settled.record) + @waiting.items()
  if 0 <= count <= records.size { records[count..] } else { [] }
}

pub fn Backlog.new() -> Backlog { Backlog {} }

pub fn Backlog.add(edit self, take record: Record) {
  claim @history == old @history
  claim @waiting.size == old @waiting.size + 1 and @waiting.last() == old record
  claim every at in 0..old @waiting.size { @waiting[at] == (old @waiting)[at] }

  @waiting.push_back(record)
}

// Removes and returns the first waiting record, now that its outcome is known.
pub fn Backlog.settle(edit self, was_fatal: Bool) -> Record {
  claim result == (old @waiting)[0] and @waiting.size == old @waiting.size - 1
  claim every at in 0..@waiting.size { @waiting[at] == (old @waiting)[at + 1] }
  claim @history == old @history + [Settled { record: result, was_fatal }]

  record = @waiting.pop_front() else panic("a record is waiting")
  match record.kind {
    :event => {}
    :define if not was_fatal => @definitions[record.id] = record
    :define | :undefine => { @definitions.swap_remove(record.id) }
  }

  @history = proof_only(@history + [Settled { record, was_fatal }])
  record
}

// What a new decoder has to be told before the first waiting record, in the trace's order.
pub fn Backlog.definitions_to_replay(self) -> List<Record> {
  claim is_replay(result, @history)

  @definitions.values().sorted_by(definition => definition.offset)
}
