import ./samples
import ./scanner { Skip }

fn skip(offset: Size, size: Size) -> Entry { :skipped(Skip { offset, size, damage: :no_sync }) }

test "a later entry waits for an earlier one" {
  var weave = Weave.new()
  weave.add(skip(5, 3))
  expect weave.next() is none
  weave.add(skip(0, 5))
  expect weave.next() == skip(0, 5)
  expect weave.next() == skip(5, 3)
  expect weave.next() is none
}

test "text counts against its own source for as long as it's held" {
  var weave = Weave.new()
  weave.add(:decoded(samples.record(:radio, :event, 1, offset: 5), "abc"))
  weave.add(:failed(samples.record(:radio, :event, 1, offset: 29), "no"))
  weave.add(:decoded(samples.record(:control, :event, 1, offset: 53), "d"))
  weave.add(skip(0, 5))
  expect Source.all.map(source => weave.text_held(source)) == [5, 0, 1]
  for _ in 0..2 { _ = weave.next() }
  expect Source.all.map(source => weave.text_held(source)) == [2, 0, 1]
}

test "entries come out in order, whatever order they're finished in" (jobs: List<(u8, u8)>) {
  var timed = List<(u8, Entry)>(), offset = 0
  for (finish_time, extra_size) in jobs {
    size = 1 + Int(extra_size)
    timed.push((finish_time, skip(offset, size)))
    offset += size
  }

  var weave = Weave.new(), written = List<Entry>()
  for (_, entry) in timed.sorted_by(job => job.0) {
    weave.add(entry)
    while weave.next() is some(next) { written.push(next) }
  }

  expect written == timed.map(job => job.1)
}
