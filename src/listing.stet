// Turns the trace's entries into the output, and counts those that are left out.
import ./entries { Entry }
import ./selection { Selection }

pub data Tally { records: Size = 0, skipped_ranges: Size = 0 }

pub fn Tally.text(self) -> Text {
  "{@records.with_noun("record")} and {@skipped_ranges.with_noun("skipped range")}"
}

fn Tally.count(edit self, entry: Entry) {
  if entry is :skipped(_) { @skipped_ranges += 1 } else { @records += 1 }
}

pub type Listing {
  pub readonly selection: Selection,
  pub readonly left_out: Tally = Tally {},
  pub readonly has_markers: Bool = false,
}

pub fn Listing.new(take wanted: Selection) -> Listing { Listing { selection: wanted } }

// Takes the trace's next entry, and returns the text to print now.
pub fn Listing.add(edit self, entry: Entry) -> Text {
  if not @selection.should_print(entry) {
    @left_out.count(entry)
    return ""
  }

  if entry.is_marker() { @has_markers = true }
  entry.line()
}
