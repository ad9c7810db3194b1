// Puts entries back into the trace's order.
import ./entries { Entry }
import ./records { Source }

// Entries may be added in any order. Since they cover the trace without gaps, the one to write next
// is always the one that starts where the last one ended.
pub type Weave {
  pub readonly position: Size = 0,  // The bytes before this offset have had their entries.
  held: Map<Size, Entry> = Map(),
  text_sizes: [Size; 3] = [0; 3],  // Of the entries in `held`, for each source in their order.
  pub readonly added: ProofOnly<List<Entry>> = proof_only([]),
  pub readonly released: ProofOnly<List<Entry>> = proof_only([]),
}
  claim every offset, entry in @held { entry.offset() == offset }
  // Each entry that was added has been released or is still held, once, and no other is.
  claim every entry: Entry {
    @added.count_of(entry) == @released.count_of(entry) + Int(@held.get(entry.offset()) == entry)
  }
  claim every source: Source {
    @text_sizes[Int(source)] == @held.values().sum(entry => entry.text_size(source))
  }

pub spec fn Weave.has_room_at(self, offset: Size) -> Bool {
  offset >= @position and every entry in @added { entry.offset() != offset }
}

pub fn Weave.new() -> Weave { Weave {} }

// How many bytes of this source's text are waiting for an earlier entry.
pub fn Weave.text_held(self, source: Source) -> Size { @text_sizes[Int(source)] }

pub fn Weave.add(edit self, take entry: Entry) {
  require entry.offset() >= @position and not @held.has(entry.offset())
  proved require @has_room_at(entry.offset())
  claim @position == old @position and @held.get((old entry).offset()) == old entry
  claim every offset, other in old @held { @held.get(offset) == other }
  claim @added == old @added + [old entry] and @released == old @released

  @added = proof_only(@added + [entry])
  for source in Source.all { @text_sizes[Int(source)] += entry.text_size(source) }
  @held[entry.offset()] = entry
}

// Returns the next entry of the trace, or none if it hasn't been added yet.
pub fn Weave.next(edit self) -> Entry? {
  claim result == (old @held).get(old @position)

  // No entry is early or late, and no byte is passed over or reported twice.
  claim if result is some(entry) {
    entry.offset() == old @position and @position == old @position + entry.size()
  } else {
    @position == old @position
  }

  claim every offset, entry in old @held { offset == old @position or @held.get(offset) == entry }
  claim @added == old @added
  claim @released == if result is some(entry) { old @released + [entry] } else { old @released }

  entry = try @held.swap_remove(@position)
  @position += entry.size()
  for source in Source.all { @text_sizes[Int(source)] -= entry.text_size(source) }
  @released = proof_only(@released + [entry])
  entry
}
