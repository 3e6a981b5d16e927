#!/usr/bin/env python3
"""Runs README.md's examples as they're shown there, and compares what they print."""
import os
import re
import shlex
from pathlib import Path
from textwrap import dedent

from harness import EXAMPLES, run

README = (EXAMPLES.parent / "README.md").read_text()


def check_commands():
    """Each command is followed by a paragraph, and then by how its report begins."""
    Path("examples").symlink_to(EXAMPLES)
    shown = re.findall(r"^    tmp/main (.*)\n\n(?:\S.*\n)+((?:\n|    .*\n)+)", README, re.MULTILINE)
    assert len(shown) == README.count("tmp/main") > 0
    for arguments, beginning in shown:
        printed = run([os.environ["PROGRAM"], *shlex.split(arguments)]).stdout
        assert printed.startswith(dedent(beginning).strip()), printed


def fenced(language):
    [block] = re.findall(rf"^```{language}\n(.*?)^```", README, re.MULTILINE | re.DOTALL)
    return block


def check_library():
    os.environ["LIBRARY"] = str(EXAMPLES.parent)
    done = run(["sh", "-ec", fenced("sh")])
    assert done.returncode == 0, done
    os.chdir("caller")
    Path("src/main.stet").write_text(fenced("stet"))
    done = run(["stet", "run", "src/main.stet"])
    assert (done.returncode, done.stdout) == (0, fenced("text")), done


check_commands()
check_library()
