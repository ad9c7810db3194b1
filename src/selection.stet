// Decides which parts of the trace are sent to a decoder, and which get a line. Repeats depend on
// the definitions in force, so they're left out later, by each source's Decoder.
import ./entries { Entry }
import ./records { Record, Source }
import ./scanner { Skip }

// By default, everything is chosen. The window is in microseconds, and includes both ends.
pub data Selection { sources: Sources = Sources {}, from: u64 = 0, to: u64 = u64.max_value() }

// README.md's rules for what's sent and what's printed, spelled out apart from the code below.
pub spec fn is_sent(wanted: Selection, record: Record) -> Bool {
  wanted.sources.listed.has(record.source)
    and (record.kind is :define | :undefine or wanted.from <= record.micros <= wanted.to)
}

pub spec fn is_left_out(wanted: Selection, entry: Entry) -> Bool {
  match entry {
    :decoded(record, _) => not wanted.sources.listed.has(record.source)
      or record.micros < wanted.from
      or record.micros > wanted.to
    :failed(_, _) => false
    :unwanted(_) => true
    :skipped(skip) => match skip.micros_after {
      some(after) => (skip.micros_before < wanted.from and after < wanted.from)
        or (skip.micros_before > wanted.to and after > wanted.to)
      none => skip.micros_before > wanted.to
    }
  }
}

// With no options, every record is sent, and so nothing is left out.
claim every record: Record { is_sent(Selection {}, record) }

claim every entry: Entry {
  entry is :unwanted(_) or not is_left_out(Selection {}, entry)
}

fn Selection.is_chosen(self, record: Record) -> Bool {
  @sources.has(record.source) and @from <= record.micros <= @to
}

// Clocks restart, so even a definition that's later than the window may be needed inside it.
pub fn Selection.should_try(self, record: Record) -> Bool {
  claim result == is_sent(self, record)

  if record.kind is :event { @is_chosen(record) } else { @sources.has(record.source) }
}

pub fn Selection.should_print(self, entry: Entry) -> Bool {
  claim result != is_left_out(self, entry)

  match entry {
    :decoded(record, _) => @is_chosen(record)
    :failed(_, _) => true
    :unwanted(_) => false
    :skipped(skip) => not @is_outside_window(skip)
  }
}

fn Selection.is_outside_window(self, skip: Skip) -> Bool {
  after = skip.micros_after else return skip.micros_before > @to
  max(skip.micros_before, after) < @from or min(skip.micros_before, after) > @to
}

// It's written as names with commas between them.
pub data Sources { listed: List<Source> = Source.all }

pub fn Sources.has(self, source: Source) -> Bool { @listed.has(source) }

pub Sources is Shown {
  fn text(self) -> Text { @listed.map(source => source.name).join(",") }
}

pub Sources is FromText {
  misfit = "has to be one or more of radio, scheduler and control, with commas between them"

  fn read(text: Str) -> Sources? {
    var listed = List<Source>()
    for name in text.split(',') { listed.push_unique(try Source.from_name(name)) }
    Sources { listed }
  }
}

// One end of the window, which is written in seconds.
pub data Time { micros: u64 }

pub Time is Shown {
  fn text(self) -> Text { entries.in_seconds(@micros) }
}

pub Time is FromText {
  misfit = "has to be seconds with up to six decimals, from 0 to 18446744073709.551615"

  fn read(text: Str) -> Time? {
    (whole, after_point) = text.cut('.')
    decimals = after_point else "0"
    if whole.is_empty() or decimals.size is not 1..=6 { return none }
    Time { micros: try (whole + decimals.pad_end(6, '0')).to_u64() }
  }
}
