"""What the Python scripts share: the examples, and how to run and measure the built program."""
import json
import os
import resource
import subprocess
import sys
from dataclasses import dataclass
from datetime import date, timedelta
from pathlib import Path

EXAMPLES = Path(__file__).resolve().parent.parent / "examples"
TIMEOUT = 120


def example_bank():
    return json.loads((EXAMPLES / "bank.json").read_text())


def example_application():
    return json.loads((EXAMPLES / "application.json").read_text())


def day(days_from_now):
    """Counts from the example application's date."""
    return str(date(2027, 1, 9) + timedelta(days_from_now))


def command_for(bank, application, *options):
    """Writes the two files, and returns the command that assesses them."""
    Path("bank.json").write_text(json.dumps(bank))
    Path("application.json").write_text(json.dumps(application))
    return [os.environ["PROGRAM"], "bank.json", "application.json", *options]


def run(command, timeout=TIMEOUT):
    return subprocess.run(command, capture_output=True, text=True, timeout=timeout)


@dataclass
class Measured:
    returncode: int
    stdout: str
    stderr: str
    seconds: float  # of processor time, so that a busy machine doesn't matter
    gigabytes: float  # at the peak


def measure(command):
    """Runs a command, and says what that one run cost.

    A child's peak memory is counted from its parent's, and a script that has built a large bank is
    large itself. So a new, small process starts the command, by running this file.
    """
    done = run([sys.executable, __file__, *command], timeout=None)
    assert done.returncode == 0, done.stderr
    return Measured(**json.loads(done.stdout))


def measure_only_child(command):
    done = run(command)
    usage = resource.getrusage(resource.RUSAGE_CHILDREN)
    seconds, gigabytes = usage.ru_utime + usage.ru_stime, usage.ru_maxrss * 1024 / 10**9
    return Measured(done.returncode, done.stdout, done.stderr, seconds, gigabytes)


if __name__ == "__main__":
    print(json.dumps(vars(measure_only_child(sys.argv[1:]))))
