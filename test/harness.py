"""What the scripts share. Each starts in an empty folder, with the built program in $PROGRAM."""
import os
import shlex
import sys
from concurrent.futures import ThreadPoolExecutor

PROGRAM = os.environ["PROGRAM"]
HERE = os.path.dirname(os.path.abspath(__file__))

# The demo knows how to write a record.
sys.path.insert(0, os.path.join(HERE, "..", "demo"))
import make_trace
from make_trace import KINDS, SOURCES


def record(source, kind, definition_id, payload=b"", seconds=0):
    return make_trace.record(source, kind, definition_id, payload, round(seconds * 1_000_000))


def python(*arguments):
    """A shell line that runs Python. It starts quickly, and the environment can't unbuffer it."""
    return shlex.join([sys.executable, "-ES", *map(str, arguments)])


def together(function, cases):
    with ThreadPoolExecutor(len(cases)) as threads:
        return list(threads.map(function, cases))


def run_tests(names, side_by_side=False):
    """Runs each test_ function among a script's globals."""
    tests = [test for name, test in names.items() if name.startswith("test_")]
    if side_by_side:
        together(lambda test: test(), tests)
    else:
        for test in tests:
            test()
