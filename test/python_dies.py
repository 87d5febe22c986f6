#!/usr/bin/env python3
"""Kills the built program's Python before its checks are done, and expects no pages."""
import os
import signal
import subprocess
import sys
import time
from pathlib import Path

LESSON = """make --focus mixed --sheets 1 --questions 30000
    --skills add,subtract,multiply,divide,mixed,related,unrelated,borrow,carry,improper,simplify"""


def children(process):
    return [int(child) for path in Path(f"/proc/{process}/task").glob("*/children") for child in path.read_text().split()]


def cpu_seconds(process):
    fields = Path(f"/proc/{process}/stat").read_text().rpartition(")")[2].split()
    return (int(fields[11]) + int(fields[12])) / os.sysconf("SC_CLK_TCK")


def family(main):
    """Stet's runtime starts Python through a helper, and Python dies with that."""
    for helper in children(main):
        for python in children(helper):
            return {"main": main, "helper": helper, "python": python}


def check_death(victim, busy, options=""):
    """Kills one process once another is well into its work. CPU time shows that under any load."""
    with open("out", "w") as out:
        run = subprocess.Popen([os.environ["PROGRAM"], *f"{LESSON} {options}".split()], stdout=out, stderr=subprocess.PIPE)
    while not (processes := family(run.pid)) or cpu_seconds(processes[busy]) < 0.25:
        assert run.poll() is None, "it ended before Python could be killed"
        time.sleep(0.01)
    os.kill(processes[victim], signal.SIGKILL)

    told = run.communicate()[1].decode()
    assert (run.returncode, os.path.getsize("out")) == (3, 0), (victim, busy, run.returncode, told)
    assert told.splitlines()[-1].startswith("worksheets: nothing was printed, since Python's check failed"), told


if not Path("/proc/thread-self/children").exists():
    Path(os.environ["SKIP_FILE"]).write_text("it finds Python's process through Linux's /proc")
    sys.exit()

check_death("python", busy="python")
check_death("helper", busy="python")

# A wider search, so that Python is still waiting for its first question.
check_death("python", busy="main", options="--denominators 2-30")
