// Turns the trace's entries into the output, and counts those that are left out.
import ./entries { Entry }
import ./selection { Selection }

pub data Tally { records: Size = 0, skipped_ranges: Size = 0 }

pub fn Tally.text(self) -> Text {
  "{@records.with_noun("record")} and {@skipped_ranges.with_noun("skipped range")}"
}

fn Tally.count(edit self, entry: Entry) {
  if entry is :skipped(_) { @skipped_ranges += 1 } else { @records += 1 }
}

// The bytes that were left out between two lines, or before the first.
data Gap { offset: Size, size: Size = 0, tally: Tally = Tally {} }

fn Gap.line(self) -> Text {
  entries.format_line(true, @offset, @size, "LEFT OUT {@tally.text()}")
}

pub type Listing {
  pub readonly selection: Selection,
  pub readonly left_out: Tally = Tally {},
  pub readonly has_markers: Bool = false,
  gap: Gap = Gap { offset: 0 },  // Since the last line.
}

pub fn Listing.new(take wanted: Selection) -> Listing { Listing { selection: wanted } }

// Takes the trace's next entry, and returns the text to print now.
pub fn Listing.add(edit self, entry: Entry) -> Text {
  if not @selection.should_print(entry) {
    @left_out.count(entry)
    @gap.tally.count(entry)
    @gap.size += entry.size()
    return ""
  }

  // Damage in the gap may have cost a definition that this line rests on.
  gap = replace(edit @gap, Gap { offset: entry.offset() + entry.size() })
  has_damage = gap.tally.skipped_ranges > 0
  if has_damage or entry.is_marker() { @has_markers = true }
  if has_damage { gap.line() + entry.line() } else { entry.line() }
}
