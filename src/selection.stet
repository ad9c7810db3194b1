// Decides which parts of the trace are sent to a decoder, and which get a line.
import ./entries { Entry }
import ./records { Record, Source }

// By default, everything is chosen.
pub data Selection { sources: Sources = Sources {} }

pub fn Selection.should_try(self, record: Record) -> Bool { @sources.has(record.source) }

pub fn Selection.should_print(self, entry: Entry) -> Bool { entry is not :unwanted(_) }

// It's written as names with commas between them.
pub data Sources { listed: List<Source> = Source.all }

pub fn Sources.has(self, source: Source) -> Bool { @listed.has(source) }

pub Sources is Shown {
  fn text(self) -> Text { @listed.map(source => source.name).join(",") }
}

pub Sources is FromText {
  misfit = "has to be one or more of radio, scheduler and control, with commas between them"

  fn read(text: Str) -> Sources? {
    var listed = List<Source>()
    for name in text.split(',') { listed.push_unique(try Source.from_name(name)) }
    Sources { listed }
  }
}
