#!/usr/bin/env python3
# Tries 2,000 checks, the largest datagram and a flood. Each keeps a core busy, and some are timed,
# so they share one script and run in turn.
import multiprocessing
import os
import resource
import socket
import time

from harness import (
    APP_ALONE, APP_AND_CACHE, READY, checks, config_of, down, leased, probe, reply_after, responder,
    signal_with, wait_for, write,
)

LARGEST_DATAGRAM = 65507


def many_checks():
    names = [f"check{number:04}" for number in range(2000)]
    os.mkdir("many")
    for name in names:
        write(f"many/{name}", "fail " + "x" * 5000)
    reasons = [f"critical {name} failed {'x' * 200}\n" for name in names]
    with responder("many", config_of(checks(names))) as (_, address):
        for size in [100, 1200, LARGEST_DATAGRAM]:
            status, *shown = probe(address, size).splitlines(keepends=True)
            assert status == f"down weight=0 omitted={len(names) - len(shown)}\n"
            assert shown == reasons[: len(shown)]
            assert 0 <= size - len(status + "".join(shown)) < len(reasons[0])


def half_a_second_of_room_among_many_checks():
    names = [f"c{number}" for number in range(2000)]
    brief = names[99::100]
    os.mkdir("roomy")
    for name in sorted(names, key=lambda name: name in brief):
        write(f"roomy/{name}", "pass\n")
    required = []
    for name in names:
        required += checks([name], max_age="1.5s" if name in brief else "1h")
    with responder("roomy", config_of(required)) as (server, _):
        began = time.monotonic()
        for turn in range(430):
            write(f"roomy/{brief[turn % 20]}", "pass\n")
            time.sleep(max(0, began + (turn + 1) * 0.049 - time.monotonic()))
        assert server.log() == ["the host is ready"]


def many_graces():
    names = [f"check{number:04}" for number in range(2000)]
    os.mkdir("graced")
    for name in names:
        write(f"graced/{name}", "pass\n")
    with responder("graced", config_of(checks(names, grace="8s"))) as (_, address):
        wait_for(address, READY)
        began = time.monotonic()
        for name in names:
            write(f"graced/{name}", "fail\n")
        reasons = "".join(f"tolerated {name} failed\n" for name in names)
        wait_for(address, READY + reasons, size=LARGEST_DATAGRAM)
        wait_for(address, "down weight=0 omitted=2000\n", size=0)
        assert time.monotonic() - began >= 7.9


def reload_adds_many_checks():
    names = [f"check{number:04}" for number in range(2000)]
    os.mkdir("grown")
    for name in ["app"] + names:
        write(f"grown/{name}", "pass\n")
    with responder("grown", APP_AND_CACHE) as (server, address):
        wait_for(address, "degraded weight=70 omitted=0\noptional cache missing\n")

        # With this hold, a host that lost its place for a moment wouldn't be ready in time.
        signal_with(server, config_of(checks(names), rule=f"all({', '.join(names)})", hold="1h"))
        wait_for(address, READY)


def reload_adds_many_hung_files():
    hung = [f"r{number}" for number in range(2000)]
    names = hung + ["db"]
    os.mkdir("stuck")
    write("stuck/app", "pass\n")
    write("stuck/db", "pass\n")
    _, most = resource.getrlimit(resource.RLIMIT_NOFILE)
    resource.setrlimit(resource.RLIMIT_NOFILE, (most, most))
    with leased("stuck", hung):
        with responder("stuck", APP_ALONE) as (server, address):
            wait_for(address, READY)
            rule = f"all(app, any({', '.join(names)}))"
            signal_with(server, config_of(checks(["app"] + names), rule=rule, hold="30s"))
            reply = reply_after(address, READY, seconds=10, size=0)
            assert reply == "ready weight=100 omitted=2000\n", reply
            assert server.log() == ["the host is ready", "a reload was accepted"]


def flood(address):
    end = time.monotonic() + 30
    with socket.socket(socket.AF_INET, socket.SOCK_DGRAM) as client:
        while time.monotonic() < end:
            client.sendto(b"probe", address)
            client.sendto(b"junk", address)


def scans_and_stops_in_a_flood():
    os.mkdir("flooded")
    write("flooded/app", "pass\n")
    with responder("flooded", APP_ALONE) as (server, address):
        wait_for(address, READY)
        flooders = [multiprocessing.Process(target=flood, args=[address]) for _ in range(2)]
        try:
            for flooder in flooders:
                flooder.start()
            write("flooded/app", "fail\n")
            wait_for(address, down("failed"))
            server.terminate()
            assert server.wait(10) == 0
        finally:
            for flooder in flooders:
                flooder.kill()


if __name__ == "__main__":
    many_checks()
    half_a_second_of_room_among_many_checks()
    many_graces()
    reload_adds_many_checks()
    reload_adds_many_hung_files()
    scans_and_stops_in_a_flood()
