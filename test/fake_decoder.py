"""A decoder for the scripts. It answers with the id's definition and that one's offset, as in
"power from 34". It reads just the first word of a payload, and some words make it misbehave."""
import argparse
import os
import sys
import time

parser = argparse.ArgumentParser()
parser.add_argument("--numbered", action="store_true", help="say how many requests it has had")
parser.add_argument("--prints", type=int, default=0, help="debug prints before each answer")
parser.add_argument("--failed-replays", type=int, default=0, help="how often `shaky` kills it")
options = parser.parse_args()


def count_try():
    """Returns how many times this has been called, by this process and by earlier ones."""
    with open("tries", "a") as file:
        file.write("x")
    return os.path.getsize("tries")


def misbehave(offset, word):
    # These kill it.
    if word == "die":
        os._exit(9)
    if word == "gasp":
        os.write(2, b"last words")
        os._exit(9)
    if word == "signal":
        os.kill(os.getpid(), 9)
    if word == "half":
        print(offset, "ok the first ha", end="", flush=True)
        os._exit(4)
    if word == "flaky" and count_try() <= 2:
        os._exit(9)
    if word == "shaky" and 1 < count_try() <= 1 + options.failed_replays:
        os._exit(7)

    # These get it killed.
    if word == "other":
        print("0 ok for another record", flush=True)
    if word == "long":
        print(offset, "ok", "x" * (1 << 20), flush=True)
    while word == "spin":
        os.write(2, b"debug: still working\n")
        time.sleep(0.01)

    # An event that says "out" should have been left out, so `check` looks for this file.
    if word == "out":
        open("spoiled", "w").close()

    # These change the trace's file.
    if word == "append":
        with open("trace.bin", "a") as file:
            file.write("more")
    if word == "rename":
        os.rename("trace.bin", "old.bin")
    if word == "delete":
        os.remove("old.bin")


known = {}
sys.stdin.readline()
print("ready", flush=True)
for number, line in enumerate(sys.stdin, 1):
    offset, kind, id, payload = line.split()
    word = bytes.fromhex(payload).decode().split(" ")[0]
    sys.stderr.write("debug: still working\n" * options.prints)
    misbehave(offset, word)
    if kind != "event":
        known[id] = f"{word} from {offset}" if kind == "define" else None
    text = f"{known.get(id)}, request {number}" if options.numbered else known.get(id)
    print(offset, "error refused" if word == "refuse" else f"ok {text}", flush=True)
