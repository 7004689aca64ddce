#!/usr/bin/env python3
# Tries a real pause of the responder, in the middle of a read.
import ctypes
import os
import signal
import time

from harness import APP_ALONE, READY, probe, responder, wait_for, write


def pause_as_a_file_is_opened():
    in_open = 0x20
    os.mkdir("paused")
    write("paused/app", "pass\n")
    libc = ctypes.CDLL(None)
    with responder("paused", APP_ALONE) as (server, address):
        wait_for(address, READY)
        with open(libc.inotify_init(), "rb", buffering=0) as events:
            assert libc.inotify_add_watch(events.fileno(), b"paused/app", in_open) > 0
            events.read(4096)
            server.send_signal(signal.SIGSTOP)
        time.sleep(2.5)
        server.send_signal(signal.SIGCONT)
        for _ in range(10):
            assert probe(address) == READY
            time.sleep(0.05)
        assert server.log() == ["the host is ready"]


if __name__ == "__main__":
    pause_as_a_file_is_opened()
