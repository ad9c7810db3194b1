"""Writes a short, damaged trace to standard output."""
import struct
import sys
import zlib

SOURCES = {"radio": 1, "scheduler": 2, "control": 3}
KINDS = {"event": 1, "define": 2, "undefine": 3}


def record(source, kind, definition_id, payload=b"", micros=0):
    header = b"\xb5\x7c" + struct.pack(
        "<BBHHQ", SOURCES[source], KINDS[kind], definition_id, len(payload), micros
    )
    return b"".join(part + struct.pack("<I", zlib.crc32(part)) for part in (header, payload))


if __name__ == "__main__":
    sys.stdout.buffer.write(b"".join([
        record("radio", "define", 1, b"<Bb cell %d hears %d dBm", 100),
        record("scheduler", "define", 1, b"<HB phone %d gets %d blocks", 180),
        record("control", "define", 4, b"<H phone %d attached", 260),
        record("control", "event", 4, struct.pack("<H", 17), 1_000_020),
        record("radio", "event", 1, struct.pack("<Bb", 2, -71), 1_000_500),
        record("scheduler", "event", 1, struct.pack("<HB", 17, 6), 1_001_000)[:22],
        record("scheduler", "event", 1, struct.pack("<HB", 17, 12), 1_002_000),
        record("radio", "event", 1, b"", 1_002_500),
        record("radio", "event", 1, struct.pack("<Bb", 2, -74), 1_003_500),
        record("control", "event", 9, b"\x01", 1_004_000),
    ]))
