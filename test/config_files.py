#!/usr/bin/env python3
# Tries reloads of a real config file that's swapped by a link, or that hangs.
import os
import signal
import subprocess
import time

from harness import APP_ALONE, APP_AND_CACHE, READY, leased, probe, responder, wait_for, write


def reloads_of_real_files():
    os.mkdir("reloaded")
    write("reloaded/app", "pass\n")
    with responder("reloaded", APP_ALONE) as (server, address):
        options = ["--check", "--config", "config.json", "--listen", f"127.0.0.1:{address[1]}"]
        assert subprocess.check_output([os.environ["PROGRAM"]] + options) == b"ok\n"

        # Some tools publish a config by swapping a link.
        os.mkdir("published")
        write("published/config.json", APP_AND_CACHE)
        os.symlink("published/config.json", "next.json")
        os.rename("next.json", "config.json")
        server.send_signal(signal.SIGHUP)
        degraded = "degraded weight=70 omitted=0\noptional cache missing\n"
        wait_for(address, degraded)

        # A config that hangs holds up neither a probe nor the next reload.
        with leased(".", ["config.json"]):
            server.send_signal(signal.SIGHUP)
            time.sleep(1)
            assert probe(address) == degraded
            write("next.json", APP_ALONE)
            os.rename("next.json", "config.json")
            server.send_signal(signal.SIGHUP)
            wait_for(address, READY)


if __name__ == "__main__":
    reloads_of_real_files()
