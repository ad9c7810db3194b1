// Turns the trace's entries into the output, and counts those that are left out.
import ./entries { Entry }
import ./selection { Selection, is_left_out }

pub data Tally { records: Size = 0, skipped_ranges: Size = 0 }

pub fn Tally.text(self) -> Text {
  "{@records.with_noun("record")} and {@skipped_ranges.with_noun("skipped range")}"
}

fn Tally.count(edit self, entry: Entry) {
  if entry is :skipped(_) { @skipped_ranges += 1 } else { @records += 1 }
}

spec fn Tally.is_count_of(self, counted: [Entry]) -> Bool {
  @records == counted.count(entry => entry is not :skipped(_))
    and @skipped_ranges == counted.count(entry => entry is :skipped(_))
}

// The bytes that were left out between two lines, or before the first.
pub data Gap { offset: Size, size: Size = 0, tally: Tally = Tally {} }

fn Gap.line(self) -> Text {
  entries.format_line(true, @offset, @size, "LEFT OUT {@tally.text()}")
}

// A line of the output, for claims.
pub type Line = own(Entry) | left_out(Gap)

pub fn Line.text(self) -> Text {
  match self {
    :own(entry) => entry.line()
    :left_out(gap) => gap.line()
  }
}

spec fn Line.is_marker(self) -> Bool { self is not :own(:decoded(_, _)) }

// The entries that come after the last one with a line.
spec fn since_line(wanted: Selection, added: [Entry]) -> [Entry] {
  last = added.last() else return []
  if is_left_out(wanted, last) { since_line(wanted, added[..added.size - 1]) + [last] } else { [] }
}

spec fn has_damage_since_text(wanted: Selection, added: [Entry]) -> Bool {
  last = added.last() else return false
  if last is :decoded(_, _) and not is_left_out(wanted, last) { return false }
  last is :skipped(_) or has_damage_since_text(wanted, added[..added.size - 1])
}

pub type Listing {
  pub readonly selection: Selection,
  pub readonly left_out: Tally = Tally {},
  pub readonly has_markers: Bool = false,
  gap: Gap = Gap { offset: 0 },  // Since the last line.
  pub readonly added: ProofOnly<List<Entry>> = proof_only([]),
  pub readonly lines: ProofOnly<List<Line>> = proof_only([]),
}
  // Each entry has its own line, in order, or else is counted once as left out.
  claim @lines.filter(line => line is :own(_))
    == @added.filter(entry => not is_left_out(@selection, entry)).map(entry => Line.own(entry))
  claim @left_out.is_count_of(@added.filter(entry => is_left_out(@selection, entry)))
  claim @has_markers == any line in @lines { line.is_marker() }
  // The gap runs from the end of the last line, over all that has been left out since.
  claim @gap.offset
    == if @lines.last() is some(:own(entry)) { entry.offset() + entry.size() } else { 0 }
  claim @gap.size == since_line(@selection, @added).sum(entry => entry.size())
  claim @gap.tally.is_count_of(since_line(@selection, @added))
  // Damage has had a marker, or is about to.
  claim if has_damage_since_text(@selection, @added) {
    @gap.tally.skipped_ranges > 0 or (@lines.last() is some(line) and line.is_marker())
  }

pub fn Listing.new(take wanted: Selection) -> Listing { Listing { selection: wanted } }

// Takes the trace's next entry, and returns the text to print now.
pub fn Listing.add(edit self, entry: Entry) -> Text {
  claim @added == old @added + [entry] and @selection == old @selection
  claim result.bytes == @lines[old @lines.size..].flat_map(line => line.text().bytes)
  claim @lines
    == old @lines
      + if is_left_out(@selection, entry) {
        []
      } else if any each in since_line(@selection, old @added) { each is :skipped(_) } {
        [Line.left_out(old @gap), Line.own(entry)]
      } else {
        [Line.own(entry)]
      }

  // No text follows damage without a marker in between.
  claim if has_damage_since_text(@selection, old @added) and not is_left_out(@selection, entry) {
    @lines.get(@lines.size - 2) is some(line) and line.is_marker()
  }

  @added = proof_only(@added + [entry])
  if not @selection.should_print(entry) {
    @left_out.count(entry)
    @gap.tally.count(entry)
    @gap.size += entry.size()
    return ""
  }

  // Damage in the gap may have cost a definition that this line rests on.
  gap = replace(edit @gap, Gap { offset: entry.offset() + entry.size() })
  has_damage = gap.tally.skipped_ranges > 0
  if has_damage or entry.is_marker() { @has_markers = true }
  spec marker = if has_damage { [Line.left_out(gap)] } else { [] }
  @lines = proof_only(@lines + marker + [Line.own(entry)])
  if has_damage { gap.line() + entry.line() } else { entry.line() }
}
