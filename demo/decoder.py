"""A sample decoder. A definition is a struct format and a sentence, such as "<Bb cell %d: %d dBm",
and an event holds the values for it."""
import os
import struct
import sys

definitions = {}


def decode(kind, definition_id, payload):
    if kind == "event":
        if definition_id not in definitions:
            raise ValueError("no such definition")
        if not payload:
            os._exit(70)  # A bug, on purpose, so that the demo has a restart in it.
        layout, sentence = definitions[definition_id]
        return sentence % struct.unpack(layout, payload)

    definitions.pop(definition_id, None)
    if kind == "undefine":
        return ""
    layout, sentence = payload.decode().replace("\n", " ").split(" ", 1)
    definitions[definition_id] = (layout, sentence)
    return sentence


sys.stdin.readline()
print("ready", flush=True)
for line in sys.stdin:
    offset, kind, definition_id, payload = line.split()
    try:
        answer = "ok " + decode(kind, definition_id, bytes.fromhex(payload.strip("-")))
    except (ValueError, TypeError, struct.error) as error:
        answer = f"error {error}"
    print(offset, answer, flush=True)
