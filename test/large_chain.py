#!/usr/bin/env python3
"""Takes lists through a large chain with the built program, $PROGRAM, and rolls the last one back.
One more list then has trials and a deadline, which the last wave misses. The last good list is then
reissued past those two. Last, a list is rolled back while the next is blocked at most branches.

usage: large_chain.py [BRANCHES [LIST_BYTES [LISTS]]], in an empty folder
"""
import hashlib
import json
import os
import resource
import subprocess
import sys
import time
from pathlib import Path

given = [int(argument) for argument in sys.argv[1:]]
branch_count, list_bytes, list_count = given + [1000, 50_000, 2][len(given):]
program = os.environ["PROGRAM"]
names = [f"shop{index}" for index in range(branch_count)]
waves = [names[:5], names[5:50], names[50:]]


def held(name):
    pointer = Path(f"branches/{name}/current")
    return pointer.read_text().strip() if pointer.exists() else ""


def wait_for_version(branches, number):
    deadline = time.monotonic() + 300
    for name in branches:
        while not held(name).startswith(f"{number}-"):
            assert watcher.poll() is None, "the watcher ended"
            assert time.monotonic() < deadline, f"{name} never got version {number}"
            time.sleep(0.02)


def accept_everywhere(number, but=()):
    for whole_wave in waves:
        wave = [name for name in whole_wave if name not in but]
        wait_for_version(wave, number)
        for name in wave:
            Path(f"branches/{name}/receipts/{held(name)}.accepted").touch()


def prices(number):
    return (f"item,{number}\n" * list_bytes)[:list_bytes]


for name in names:
    os.makedirs(f"branches/{name}/receipts")
os.mkdir("office")
plan = {"waves": [{"branches": wave, "required": len(wave)} for wave in waves]}
Path("office/waves.json").write_text(json.dumps(plan))

# This is the usual limit on open files.
resource.setrlimit(resource.RLIMIT_NOFILE, (1024, 1024))
command = [program, "watch", "office", "branches", "--settle", "100ms"]
watcher = subprocess.Popen(command, stderr=open("log", "w"))
try:
    for number in range(1, list_count + 1):
        started = time.monotonic()
        Path("office/prices.csv").write_text(prices(number))
        accept_everywhere(number)
        print(f"list {number} took {time.monotonic() - started:.1f} s")

    started = time.monotonic()
    subprocess.run([program, "rollback", "office", str(list_count)], check=True)
    wait_for_version(names, list_count - 1)
    print(f"the rollback took {time.monotonic() - started:.1f} s")
    restored = prices(list_count - 1)
    for name in names:
        assert Path(f"branches/{name}/lists/{held(name)}.csv").read_text() == restored

    trial, deadline = 1, 5
    for wave in plan["waves"]:
        wave["trial_seconds"] = trial
    plan["waves"][-1]["answer_seconds"] = deadline
    Path("office/waves.json").write_text(json.dumps(plan))
    number = list_count + 1
    Path("office/prices.csv").write_text(prices(number))
    for wave, next_wave in zip(waves, waves[1:]):
        wait_for_version(wave, number)
        for name in wave:
            accepted = time.monotonic()
            Path(f"branches/{name}/receipts/{held(name)}.accepted").touch()
        wait_for_version(next_wave[:1], number)
        assert time.monotonic() - accepted >= trial, "a wave opened during its trial"
    due = time.monotonic() + deadline
    wait_for_version(names, list_count - 1)
    assert time.monotonic() - accepted >= trial + deadline, "a branch was silent too soon"
    print(f"silence was rolled back {time.monotonic() - due:.1f} s after the deadline")

    started = time.monotonic()
    for wave in plan["waves"]:
        wave["trial_seconds"] = 0
    del plan["waves"][-1]["answer_seconds"]
    Path("office/waves.json").write_text(json.dumps(plan))
    subprocess.run([program, "reissue", "office", str(list_count - 1)], check=True)
    accept_everywhere(number + 1)
    print(f"the reissue took {time.monotonic() - started:.1f} s")
    for name in names:
        assert Path(f"branches/{name}/lists/{held(name)}.csv").read_text() == restored

    # A list is rolled back while the next one is blocked at most of the last wave.
    bad, blocked = number + 2, waves[-1][:len(waves[-1]) * 3 // 4]
    Path("office/prices.csv").write_text(prices(bad))
    accept_everywhere(bad)
    checksum = hashlib.sha256(prices(bad + 1).encode()).hexdigest()[:16]
    blocks = [Path(f"branches/{name}/lists/{bad + 1}-{checksum}.csv") for name in blocked]
    for block in blocks:
        block.mkdir()
    started = time.monotonic()
    Path("office/prices.csv").write_text(prices(bad + 1))
    accept_everywhere(bad + 1, but=set(blocked))
    print(f"the list that was blocked took {time.monotonic() - started:.1f} s at the rest")

    started = time.monotonic()
    subprocess.run([program, "rollback", "office", str(bad)], check=True)
    wait_for_version(blocked, number + 1)
    print(f"the rollback at the blocked branches took {time.monotonic() - started:.1f} s")
    started = time.monotonic()
    for block in blocks:
        block.rmdir()
    wait_for_version(names, bad + 1)
    print(f"they caught up in {time.monotonic() - started:.1f} s")
finally:
    watcher.terminate()
    watcher.wait()
