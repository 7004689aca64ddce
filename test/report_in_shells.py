#!/usr/bin/env python3
# Runs checks in real shells, which write their results as README.md shows.
import itertools
import os
import pathlib
import re
import subprocess
import time

from harness import (
    APP_ALONE, READY, checks, config_of, down, probe, reply_after, responder, signal_with, wait_for,
)

FOLDER = "tmp/results"
README = (pathlib.Path(__file__).parent.parent / "README.md").read_text(encoding="utf-8")
RECIPE = re.search(r"^    results=.*?^    }$", README, re.MULTILINE | re.DOTALL)[0]


def command(name, check, shell="sh", before=""):
    """Returns a command that runs `check` once, and leaves what it prints as `name`'s result."""
    return [shell, "-c", f'{RECIPE}\n{before}\nreport {name} "$({check})"']


def report(name, result):
    subprocess.run(command(name, f"echo {result}"), check=True)


def stays_ready(address, run):
    while run.poll() is None:
        assert (reply := probe(address)) == READY, reply
        time.sleep(0.01)


def goes_down(address, reason):
    """Within a second the host is down, with one reason, which begins like this."""
    reply = reply_after(address, READY, seconds=1)
    assert len(reply.splitlines()) == 2 and reply.startswith(down(reason)[:-1]), reply


def back_to_back():
    report("app", "pass")
    with responder(FOLDER, config_of(checks(["app"], max_age="3s"))) as (_, address):
        for _ in range(8):
            stays_ready(address, subprocess.Popen(command("app", "sleep 1; echo pass")))
        failing = command("app", "sleep 1; echo fail")
        subprocess.run(failing)
        with subprocess.Popen(failing):
            goes_down(address, "failed")
            assert probe(address) == down("failed")


def added_in_mid_run_and_then_refused():
    report("app", "pass")
    report("db", "pass")
    with responder(FOLDER, APP_ALONE) as (server, address):
        wait_for(address, READY)
        with subprocess.Popen(command("db", "sleep 4; echo pass")) as run:
            signal_with(server, config_of(checks(["app", "db"]), hold="30s"))
            stays_ready(address, run)
        subprocess.run(command("app", "echo fail disk full", before="ulimit -f 0"))
        goes_down(address, "")


def only_a_run_that_passes_leaves_a_pass():
    """However a run or its write ends, the pass from before it doesn't hide that."""
    runs = [
        ("echo fail", ""),
        ("echo fail; exit 1", ""),
        ("true", ""),
        ("exit 1", ""),
        ("sh -c 'kill -KILL $$'", ""),
        ("echo fail", "ulimit -f 0"),  # The write is refused by a signal,
        ("echo fail", "ulimit -f 0; trap '' XFSZ"),  # or by an error, as on a full disk.
        ("echo pass", "ulimit -f 0"),
    ]
    shells = itertools.product(["sh", "bash"], ["set +eu", "set -eu"])
    with responder(FOLDER, APP_ALONE) as (_, address):
        for (shell, options), (check, limit) in itertools.product(shells, runs):
            report("app", "pass")
            wait_for(address, READY)
            with open("check.log", "w") as log:  # The shell's own complaints are refused too.
                subprocess.run(command("app", check, shell, f"{options}; {limit}"), stderr=log)
            goes_down(address, "")
    assert set(os.listdir(FOLDER)) <= {"app", "db"}


def runs_that_overlap():
    report("app", "pass")
    with responder(FOLDER, APP_ALONE) as (_, address):
        wait_for(address, READY)
        for _ in range(50):
            for run in [subprocess.Popen(command("app", "echo pass")) for _ in range(2)]:
                stays_ready(address, run)
                assert run.returncode == 0


if __name__ == "__main__":
    os.makedirs(FOLDER)
    back_to_back()
    added_in_mid_run_and_then_refused()
    only_a_run_that_passes_leaves_a_pass()
    runs_that_overlap()
