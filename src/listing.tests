import ./records { Record }
import ./samples
import ./scanner { Skip }

fn define(offset: Size, micros: u64) -> Record {
  Record { ..samples.record(:radio, :define, 1, offset: offset), micros }
}

fn early_damage(offset: Size) -> Entry {
  :skipped(Skip { offset, size: 5, damage: :no_sync, micros_before: 0, micros_after: 0 })
}

test "one marker covers all that was left out since the last line, if that has damage" {
  var listing = Listing.new(Selection { from: 1 })
  first = Entry.decoded(define(24, 1), "a")
  expect listing.add(:decoded(define(0, 0), "")) == ""
  expect listing.add(first) == first.line() and not listing.has_markers

  second = Entry.decoded(define(101, 1), "b")
  expect listing.add(:unwanted(define(48, 0))) == ""
  expect listing.add(early_damage(72)) == ""
  expect listing.add(:decoded(define(77, 0), "")) == "" and not listing.has_markers
  expect listing.add(second)
    == "! 48+53           LEFT OUT 2 records and 1 skipped range\n" + second.line()
  expect listing.has_markers and listing.left_out == Tally { records: 3, skipped_ranges: 1 }

  third = Entry.decoded(define(125, 1), "c")
  expect listing.add(third) == third.line()
}

test "damage alone gets a marker before a failed definition's" {
  var listing = Listing.new(Selection { from: 1 })
  failed = Entry.failed(define(5, 0), "refused")
  expect listing.add(early_damage(0)) == ""
  expect listing.add(failed)
    == "! 0+5             LEFT OUT 0 records and 1 skipped range\n" + failed.line()
}
