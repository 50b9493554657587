#!/usr/bin/env python3
"""Runs the built program, $PROGRAM, under strace, which can hang a call as a dead mount would.

The simulated disk doesn't show which thread makes each system call.
"""
import contextlib
import hashlib
import json
import os
import re
import shutil
import signal
import subprocess
import sys
import time
from pathlib import Path

program = os.environ["PROGRAM"]
top = Path.cwd().resolve()

# With -D, the process that's started is the watcher itself.
strace = ["strace", "-D", "-f", "-y", "-o", "trace"]
if not shutil.which("strace") or subprocess.run(strace + ["true"]).returncode != 0:
    Path(os.environ["SKIP_FILE"]).write_text("strace can't be used here")
    sys.exit(0)


def held(name):
    try:
        return Path(f"branches/{name}/current").read_text().strip()
    except FileNotFoundError:
        return ""


def wait_for(what, is_true):
    deadline = time.monotonic() + 20
    while not is_true():
        assert time.monotonic() < deadline, f"still not true: {what}"
        time.sleep(0.05)


def release(number, names):
    Path("office/prices.csv").write_text(f"aspirin,{number}\n")
    wait_for(f"{names} have {number}", lambda: all(held(n).startswith(f"{number}-") for n in names))


def roll_back(number):
    subprocess.run([program, "rollback", "office", str(number)], check=True)


@contextlib.contextmanager
def traced_watcher(folder, strace_options, options):
    for name in ["office", "branches/a/receipts", "branches/b/receipts"]:
        os.makedirs(top / folder / name)
    os.chdir(top / folder)
    plan = {"waves": [{"branches": ["a", "b"], "required": 1}]}
    Path("office/waves.json").write_text(json.dumps(plan))
    command = [program, "watch", "office", "branches", "--poll", "200ms", "--settle", "100ms"]
    with open("log", "w") as log:
        watcher = subprocess.Popen(strace + strace_options + command + options, stderr=log)
    try:
        yield watcher
    finally:
        # A thread that strace is holding up can't end until strace does.
        status = Path(f"/proc/{watcher.pid}/status").read_text()
        tracer = int(re.search(r"TracerPid:\s*(\d+)", status)[1])
        watcher.kill()
        if tracer != 0:
            with contextlib.suppress(ProcessLookupError):
                os.kill(tracer, signal.SIGKILL)
        watcher.wait()


# A mount that dies just as a file is renamed into place doesn't stop another branch's rollback.
hang = ["-P", f"{top}/rename/branches/a", "-e", "inject=/^rename:delay_enter=60s"]
with traced_watcher("rename", hang, ["--copy-timeout", "1s"]):
    release(1, ["b"])
    wait_for("a's rename has begun", lambda: "rename" in Path("trace").read_text())
    roll_back(1)
    wait_for("b has no list", lambda: held("b") == "")
    assert held("a") == "", "a's rename didn't hang"

# A newer list whose copy hangs doesn't keep a branch on one that's rolled back.
hang = ["-P", f"{top}/copy/branches/a/lists", "-e", "inject=/^rename:delay_enter=60s"]
with traced_watcher("copy", hang, ["--copy-timeout", "1s"]):
    # The first two lists are in a's folder already, so they need no copying.
    os.mkdir("branches/a/lists")
    for number in [1, 2]:
        prices = f"aspirin,{number}\n".encode()
        label = f"{number}-{hashlib.sha256(prices).hexdigest()[:16]}"
        Path(f"branches/a/lists/{label}.csv").write_bytes(prices)
        release(number, ["a", "b"])
        Path(f"branches/a/receipts/{label}.accepted").touch()
    release(3, ["b"])
    roll_back(2)
    wait_for("a is restored", lambda: held("a").startswith("1-"))
    wait_for("a is reported", lambda: "can't be updated" in Path("office/status.txt").read_text())

# Any call on a branch's folder can hang, so the thread that runs the rounds makes none. It only
# adds the watch, which is safe for these folders since they aren't mounts.
with traced_watcher("threads", [], []) as watcher:
    release(1, ["a", "b"])
    Path(f"branches/a/receipts/{held('a')}.accepted").touch()
    for number in [2, 3, 4]:
        release(number, ["a", "b"])
    Path(f"branches/a/receipts/{held('a')}.rejected").write_text("too dear")
    roll_back(4)
    wait_for("the rollback", lambda: held("a").startswith("1-") and held("b") == "")

calls = [line for line in Path("trace").open() if re.search(r"branches/(\./)?[ab]\b", line)]
assert any("rename" in line for line in calls), "the trace has no delivery"
blocking = [
    line for line in calls
    if line.split()[0] == str(watcher.pid) and not re.search(r'/receipts[">]', line)
]
assert not blocking, f"{len(blocking)} calls could stop the watcher, such as {blocking[-1]}"
