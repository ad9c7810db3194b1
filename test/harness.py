"""What the scripts share. Each starts in an empty folder, with the built program in $PROGRAM."""
import os
import shlex
import subprocess
import sys
import tempfile
from concurrent.futures import ThreadPoolExecutor

PROGRAM = os.environ["PROGRAM"]
HERE = os.path.dirname(os.path.abspath(__file__))

# The demo knows how to write a record.
sys.path.insert(0, os.path.join(HERE, "..", "demo"))
import make_trace
from make_trace import KINDS, SOURCES

NOISE = b"?"  # A byte of damage.
DIED = "the radio decoder exited with code 9"


def record(source, kind, definition_id, payload=b"", seconds=0):
    return make_trace.record(source, kind, definition_id, payload, round(seconds * 1_000_000))


def python(*arguments):
    """A shell line that runs Python. It starts quickly, and the environment can't unbuffer it."""
    return shlex.join([sys.executable, "-ES", *map(str, arguments)])


def fake_decoder(options=""):
    return python(os.path.join(HERE, "fake_decoder.py"), *options.split())


def for_each_source(decoder):
    return dict.fromkeys(SOURCES, decoder)


def check(options, trace, output, left_out=None, reports=(), code=1,
          commands=for_each_source(fake_decoder())):
    """Runs the program on these records. Standard error has to have just the reports, and then the
    count of what was left out if one is given."""
    command = [PROGRAM, *options.split()]
    for source, decoder in commands.items():
        command += [f"--{source}", decoder]
    folder = tempfile.mkdtemp(dir=".")
    result = subprocess.run(command, input=b"".join(trace), capture_output=True, cwd=folder)
    assert result.stdout.decode() == output.lstrip("\n"), result.stdout.decode()
    errors = [*reports, f"left out {left_out}"] if left_out else reports
    assert result.stderr.decode() == "".join(f"traceweave: {each}\n" for each in errors), result
    assert result.returncode == code, result
    assert set(os.listdir(folder)) <= {"tries"}, os.listdir(folder)


def together(function, cases):
    with ThreadPoolExecutor(len(cases)) as threads:
        return list(threads.map(function, cases))


def run_tests(names, side_by_side=False):
    """Runs each test_ function among a script's globals."""
    tests = [test for name, test in names.items() if name.startswith("test_")]
    if side_by_side:
        together(lambda test: test(), tests)
    else:
        for test in tests:
            test()
