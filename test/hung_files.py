#!/usr/bin/env python3
# Tries real result files that hang, even more of them than there are readers.
import os

from harness import (
    APP_ALONE, APP_AND_CACHE, READY, checks, config_of, down, leased, probe, reply_after, responder,
    signal_with, wait_for, write,
)


def leased_optional_file():
    os.mkdir("leased")
    write("leased/app", "pass\n")
    with leased("leased", ["cache"]):
        with responder("leased", APP_AND_CACHE) as (_, address):
            reason = "optional cache unreadable busy\n"
            wait_for(address, f"degraded weight=70 omitted=0\n{reason}")
            write("leased/app", "fail\n")
            wait_for(address, down("failed") + reason)


def more_leased_files_than_descriptors():
    names = [f"o{number}" for number in range(300)]
    os.mkdir("crowded")
    write("crowded/app", "pass\n")
    config = config_of(checks(["app"]), checks(names, penalty=30))
    with leased("crowded", names):
        with responder("crowded", config, max_descriptors=256) as (_, address):
            degraded = "degraded weight=1 omitted=300\n"
            wait_for(address, degraded, size=0)
            write("crowded/app", "fail\n")
            wait_for(address, "down weight=0 omitted=300\ncritical app failed\n", size=50)
            write("crowded/app", "pass\n")
            wait_for(address, degraded, size=0)


def reload_adds_a_file_while_every_reader_is_held():
    """The new file is read if a reader comes free, and isn't waited for long if none does."""
    hung = [f"r{number}" for number in range(150)]
    rule = f"all(app, any({', '.join(hung)}, db))"
    config = config_of(checks(["app"] + hung + ["db"]), rule=rule, hold="30s")
    os.mkdir("held")
    write("held/app", "pass\n")
    write("held/db", "pass\n")
    cases = [(3, "ready weight=100 omitted=150\n"), (10, "down weight=0 omitted=151\n")]
    for seconds, due in cases:
        with leased("held", hung) as held:
            with responder("held", APP_ALONE, max_descriptors=256) as (server, address):
                wait_for(address, READY)
                signal_with(server, config)
                reply_after(address, READY, seconds, size=0)
                if due.startswith("ready"):
                    held.close()
                    wait_for(address, due, size=0)
                assert probe(address, size=0) == due


if __name__ == "__main__":
    leased_optional_file()
    more_leased_files_than_descriptors()
    reload_adds_a_file_while_every_reader_is_held()
