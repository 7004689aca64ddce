#!/usr/bin/env python3
# Tries real result files that are rewritten, misdated or replaced, or that aren't files at all.
import os
import time

from harness import (
    APP_ALONE, APP_AND_CACHE, READY, down, probe, probe_until, reply_after, responder, wait_for,
    write,
)


def real_files():
    with responder("results", APP_ALONE) as (_, address):
        wait_for(address, down("missing"))
        os.mkdir("results")
        write("results/app", "pass\n")
        wait_for(address, READY)

        # A check that rewrites its file in place never looks broken.
        end = time.monotonic() + 1.5
        while time.monotonic() < end:
            with open("results/app", "w") as file:
                assert probe(address) == READY
                file.write("pass\n")

        os.utime("results/app", (0, time.time() + 3600))
        wait_for(address, down("future"))
        os.utime("results/app", (0, time.time() - 7200))
        reply = reply_after(address, down("future"))
        assert reply.startswith(down("stale 72")[:-1]), reply

        # A pipe that nobody writes to doesn't hang it.
        os.mkfifo("results/pipe")
        os.rename("results/pipe", "results/app")
        wait_for(address, down("unreadable not_file"))

        # The whole folder can be replaced, as when the checks' service restarts.
        os.rename("results", "old")
        os.mkdir("results")
        write("results/app", "pass\n")
        wait_for(address, READY)


def odd_optional_files():
    """A crash or a hang would take the host out too, which no optional check may do."""
    os.mkdir("odd")
    write("odd/app", "pass\n")
    write("outside", "pass\n")

    def dated(seconds):
        write("odd/next", "pass\n")
        os.utime("odd/next", (0, seconds))

    cases = [
        (lambda: dated(2**62), "future"),
        (lambda: dated(-(2**62)), "stale "),
        (lambda: os.symlink("cache", "odd/next"), "unreadable invalid"),
        (lambda: os.symlink("../outside", "odd/next"), "unreadable denied"),
        (lambda: os.mkfifo("odd/next"), "unreadable not_file"),
        (lambda: write("odd/next", "fail a\u2028b\x85c\0d\nready"), "failed a b c d\n"),
    ]

    def reason_in(reply):
        status, reason = reply.splitlines(keepends=True)
        assert status == "degraded weight=70 omitted=0\n", status
        return reason

    with responder("odd", APP_AND_CACHE) as (_, address):
        for make, problem in cases:
            make()
            os.rename("odd/next", "odd/cache")
            due = f"optional cache {problem}"
            reply = probe_until(address, lambda reply: reason_in(reply).startswith(due))
            assert reason_in(reply).startswith(due), reply


if __name__ == "__main__":
    real_files()
    odd_optional_files()
