#!/usr/bin/env python3
# Tries the built program's waits for a file. These tests take little but time, so they can run
# beside run.py.
import ctypes
import os
import signal
import time

from harness import (
    APP_ALONE, READY, checks, config_of, leased, probe, reply_after, responder, signal_with,
    wait_for, write,
)


def pause_as_a_file_is_opened():
    in_open = 0x20
    os.mkdir("paused")
    write("paused/app", "pass\n")
    libc = ctypes.CDLL(None)
    with responder("paused", APP_ALONE) as (server, address):
        wait_for(address, READY)
        with open(libc.inotify_init(), "rb", buffering=0) as events:
            assert libc.inotify_add_watch(events.fileno(), b"paused/app", in_open) > 0
            events.read(4096)
            server.send_signal(signal.SIGSTOP)
        time.sleep(2.5)
        server.send_signal(signal.SIGCONT)
        for _ in range(10):
            assert probe(address) == READY
            time.sleep(0.05)
        assert server.log() == ["the host is ready"]


def reload_adds_a_file_while_every_reader_is_held():
    """The new file is read if a reader comes free, and isn't waited for long if none does."""
    hung = [f"r{number}" for number in range(150)]
    rule = f"all(app, any({', '.join(hung)}, db))"
    config = config_of(checks(["app"] + hung + ["db"]), rule=rule, hold="30s")
    os.mkdir("held")
    write("held/app", "pass\n")
    write("held/db", "pass\n")
    cases = [(3, "ready weight=100 omitted=150\n"), (10, "down weight=0 omitted=151\n")]
    for seconds, due in cases:
        with leased("held", hung) as held:
            with responder("held", APP_ALONE, max_descriptors=256) as (server, address):
                wait_for(address, READY)
                signal_with(server, config)
                reply_after(address, READY, seconds, size=0)
                if due.startswith("ready"):
                    held.close()
                    wait_for(address, due, size=0)
                assert probe(address, size=0) == due


if __name__ == "__main__":
    pause_as_a_file_is_opened()
    reload_adds_a_file_while_every_reader_is_held()
