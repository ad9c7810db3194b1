import ./samples { encode }

fn scan(trace: [u8], chunk_size: Int = 1 << 16) -> List<Piece> {
  var scanner = Scanner.new(), pieces = List<Piece>()
  for chunk in trace.chunks(chunk_size) {
    scanner.add(chunk)
    while scanner.next() is some(piece) { pieces.push(piece) }
  }

  scanner.end()
  while scanner.next() is some(piece) { pieces.push(piece) }
  pieces
}

fn outline(trace: [u8]) -> Text {
  scan(trace)
    .map(piece => match piece {
      :record(record) => "{record.offset}+{record.size()}"
      :skipped(skip) => "{skip.offset}+{skip.size} {skip.damage.name}"
    })
    .join(", ")
}

fn event(payload: [u8]) -> List<u8> { encode(samples.record(:radio, :event, 1, payload)) }

expect outline([]) == ""
expect outline("noise") == "0+5 no_sync"
expect outline([0xB5]) == "0+1 cut_short"
expect outline(concat([event("ab"), "noise", event("")])) == "0+26, 26+5 no_sync, 31+24"
expect outline(concat([event("ab"), event("ab")[..25]])) == "0+26, 26+25 cut_short"

test "a record that lost bytes doesn't take the next one with it" {
  expect outline(concat([event("abcdefgh")[..22], event("ab")])) == "0+22 bad_payload, 22+26"
  expect outline(concat([event(List.filled(99, u8(0)))[..22], event("ab")]))
    == "0+22 cut_short, 22+26"
}

test "a record inside an intact record's payload is only data" {
  expect outline(event(event("ab"))) == "0+50"
}

fn event_of_size(size: Size) -> List<u8> { event(List.filled(size, u8(0))) }

test "a record that lost its whole payload doesn't take the next header for it" {
  size = each(0..20)
  trace = concat([event_of_size(16)[..20], event_of_size(size), event("")])
  expect outline(trace) == "0+20 bad_payload, 20+{24 + size}, {44 + size}+24"
  expect outline(trace[..44 + size]) == "0+20 bad_payload, 20+{24 + size}"
  expect scan(trace, chunk_size: 1) == scan(trace)
}

test "a payload that really is a header is only data" {
  carrier = event(event_of_size(each(0, 16, 99))[..16])
  trace = carrier + event("ab")
  expect outline(carrier) == "0+40" and outline(trace) == "0+40, 40+26"
  expect outline(carrier + "noise".bytes) == "0+40, 40+5 no_sync"
  expect scan(trace, chunk_size: 1) == scan(trace)
}

test "a record comes out as soon as its last byte is in, even after a damaged size" {
  var damaged = event("ab"), scanner = Scanner.new()
  damaged[7] = 0xFF
  scanner.add(damaged + event("cd"))
  expect scanner.next()
    == :skipped(Skip { offset: 0, size: 26, damage: :bad_header, micros_after: 0 })
  expect scanner.next() is some(:record(_))
}

type Part =
  | whole(Record)
  | flipped(Record, at: u16, bit: Bit)
  | cut(Record, kept: u16)
  | noise(List<u8>)
  | stray_sync

type Bit = Int where 0 <= it < 8
type ChunkSize = Int where 1 <= it <= 100

fn Part.bytes(self) -> List<u8> {
  match self {
    :whole(record) => encode(record)
    :flipped(record, at, bit) => {
      var bytes = encode(record)
      bytes[Int(at) % record.size()] ^= u8(1) << bit
      bytes
    }
    :cut(record, kept) => encode(record)[..Int(kept) % record.size()]
    :noise(bytes) => bytes
    :stray_sync => [0xB5, 0x7C]
  }
}

test "the pieces cover the trace and hold each whole record, however it arrives" (
  parts: List<Part>,
  chunk_size: ChunkSize,
) {
  var trace = List<u8>(), written = List<Record>()
  for part in parts {
    // A record that lost only its end is whole again if what follows happens to have those bytes.
    if part is :whole(record) | :cut(record, _) {
      written.push(Record { ..record, offset: trace.size })
    }

    trace.append(part.bytes())
  }

  var expected = List<Record>(), covered = 0
  for record in written {
    if record.offset >= covered and trace[record.offset..].starts_with(encode(record)) {
      expected.push(record)
      covered = record.offset + record.size()
    }
  }

  pieces = scan(trace, chunk_size)
  expect pieces == scan(trace)
  expect pieces.sum(piece => piece.size()) == trace.size
  for at in 1..pieces.size {
    expect pieces[at].offset() == pieces[at - 1].offset() + pieces[at - 1].size()
    expect pieces[at] is :record(_) or pieces[at - 1] is :record(_)
  }

  found = pieces.filter_map(piece => if piece is :record(record) { some(record) } else { none })
  for record in found { expect trace[record.offset..].starts_with(encode(record)) }
  for record in expected { expect found.has(record) }
}

fn time_of(piece: Piece?) -> u64? {
  if piece is some(:record(record)) { record.micros } else { none }
}

test "a skipped range has the times of the records on its two sides" (
  parts: List<Part>,
  chunk_size: ChunkSize,
) {
  pieces = scan(parts.flat_map(part => part.bytes()), chunk_size)
  for at, piece in pieces {
    :skipped(skip) = piece else continue
    expect skip.micros_before == (time_of(pieces.get(at - 1)) else 0)
    expect skip.micros_after == time_of(pieces.get(at + 1))
  }
}
