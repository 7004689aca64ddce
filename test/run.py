#!/usr/bin/env python3
# Tries the built program on real files, real sockets, the largest datagram and a flood.
import multiprocessing
import os
import resource
import signal
import socket
import subprocess
import time

from harness import (
    APP_ALONE, APP_AND_CACHE, READY, checks, config_of, down, leased, probe, probe_until,
    reply_after, responder, signal_with, wait_for, write,
)

LARGEST_DATAGRAM = 65507


def real_files():
    with responder("results", APP_ALONE) as (_, address):
        wait_for(address, down("missing"))
        os.mkdir("results")
        write("results/app", "pass\n")
        wait_for(address, READY)

        # A check that rewrites its file in place never looks broken.
        end = time.monotonic() + 1.5
        while time.monotonic() < end:
            with open("results/app", "w") as file:
                assert probe(address) == READY
                file.write("pass\n")

        os.utime("results/app", (0, time.time() + 3600))
        wait_for(address, down("future"))
        os.utime("results/app", (0, time.time() - 7200))
        reply = reply_after(address, down("future"))
        assert reply.startswith(down("stale 72")[:-1]), reply

        # A pipe that nobody writes to doesn't hang it.
        os.mkfifo("results/pipe")
        os.rename("results/pipe", "results/app")
        wait_for(address, down("unreadable not_file"))

        # The whole folder can be replaced, as when the checks' service restarts.
        os.rename("results", "old")
        os.mkdir("results")
        write("results/app", "pass\n")
        wait_for(address, READY)


def odd_optional_files():
    """A crash or a hang would take the host out too, which no optional check may do."""
    os.mkdir("odd")
    write("odd/app", "pass\n")
    write("outside", "pass\n")

    def dated(seconds):
        write("odd/next", "pass\n")
        os.utime("odd/next", (0, seconds))

    cases = [
        (lambda: dated(2**62), "future"),
        (lambda: dated(-(2**62)), "stale "),
        (lambda: os.symlink("cache", "odd/next"), "unreadable invalid"),
        (lambda: os.symlink("../outside", "odd/next"), "unreadable denied"),
        (lambda: os.mkfifo("odd/next"), "unreadable not_file"),
        (lambda: write("odd/next", "fail a\u2028b\x85c\0d\nready"), "failed a b c d\n"),
    ]

    def reason_in(reply):
        status, reason = reply.splitlines(keepends=True)
        assert status == "degraded weight=70 omitted=0\n", status
        return reason

    with responder("odd", APP_AND_CACHE) as (_, address):
        for make, problem in cases:
            make()
            os.rename("odd/next", "odd/cache")
            due = f"optional cache {problem}"
            reply = probe_until(address, lambda reply: reason_in(reply).startswith(due))
            assert reason_in(reply).startswith(due), reply


def leased_optional_file():
    os.mkdir("leased")
    write("leased/app", "pass\n")
    with leased("leased", ["cache"]):
        with responder("leased", APP_AND_CACHE) as (_, address):
            reason = "optional cache unreadable busy\n"
            wait_for(address, f"degraded weight=70 omitted=0\n{reason}")
            write("leased/app", "fail\n")
            wait_for(address, down("failed") + reason)


def more_leased_files_than_descriptors():
    names = [f"o{number}" for number in range(300)]
    os.mkdir("crowded")
    write("crowded/app", "pass\n")
    config = config_of(checks(["app"]), checks(names, penalty=30))
    with leased("crowded", names):
        with responder("crowded", config, max_descriptors=256) as (_, address):
            degraded = "degraded weight=1 omitted=300\n"
            wait_for(address, degraded, size=0)
            write("crowded/app", "fail\n")
            wait_for(address, "down weight=0 omitted=300\ncritical app failed\n", size=50)
            write("crowded/app", "pass\n")
            wait_for(address, degraded, size=0)


def many_checks():
    names = [f"check{number:04}" for number in range(2000)]
    os.mkdir("many")
    for name in names:
        write(f"many/{name}", "fail " + "x" * 5000)
    reasons = [f"critical {name} failed {'x' * 200}\n" for name in names]
    with responder("many", config_of(checks(names))) as (_, address):
        for size in [100, 1200, LARGEST_DATAGRAM]:
            status, *shown = probe(address, size).splitlines(keepends=True)
            assert status == f"down weight=0 omitted={len(names) - len(shown)}\n"
            assert shown == reasons[: len(shown)]
            assert 0 <= size - len(status + "".join(shown)) < len(reasons[0])


def half_a_second_of_room_among_many_checks():
    names = [f"c{number}" for number in range(2000)]
    brief = names[99::100]
    os.mkdir("roomy")
    for name in sorted(names, key=lambda name: name in brief):
        write(f"roomy/{name}", "pass\n")
    required = []
    for name in names:
        required += checks([name], max_age="1.5s" if name in brief else "1h")
    with responder("roomy", config_of(required)) as (server, _):
        began = time.monotonic()
        for turn in range(430):
            write(f"roomy/{brief[turn % 20]}", "pass\n")
            time.sleep(max(0, began + (turn + 1) * 0.049 - time.monotonic()))
        assert server.log() == ["the host is ready"]


def many_graces():
    names = [f"check{number:04}" for number in range(2000)]
    os.mkdir("graced")
    for name in names:
        write(f"graced/{name}", "pass\n")
    with responder("graced", config_of(checks(names, grace="8s"))) as (_, address):
        wait_for(address, READY)
        began = time.monotonic()
        for name in names:
            write(f"graced/{name}", "fail\n")
        reasons = "".join(f"tolerated {name} failed\n" for name in names)
        wait_for(address, READY + reasons, size=LARGEST_DATAGRAM)
        wait_for(address, "down weight=0 omitted=2000\n", size=0)
        assert time.monotonic() - began >= 7.9


def reloads_of_real_files():
    os.mkdir("reloaded")
    write("reloaded/app", "pass\n")
    with responder("reloaded", APP_ALONE) as (server, address):
        options = ["--check", "--config", "config.json", "--listen", f"127.0.0.1:{address[1]}"]
        assert subprocess.check_output([os.environ["PROGRAM"]] + options) == b"ok\n"

        # Some tools publish a config by swapping a link.
        os.mkdir("published")
        write("published/config.json", APP_AND_CACHE)
        os.symlink("published/config.json", "next.json")
        os.rename("next.json", "config.json")
        server.send_signal(signal.SIGHUP)
        degraded = "degraded weight=70 omitted=0\noptional cache missing\n"
        wait_for(address, degraded)

        # A config that hangs holds up neither a probe nor the next reload.
        with leased(".", ["config.json"]):
            server.send_signal(signal.SIGHUP)
            time.sleep(1)
            assert probe(address) == degraded
            write("next.json", APP_ALONE)
            os.rename("next.json", "config.json")
            server.send_signal(signal.SIGHUP)
            wait_for(address, READY)


def reload_adds_many_checks():
    names = [f"check{number:04}" for number in range(2000)]
    os.mkdir("grown")
    for name in ["app"] + names:
        write(f"grown/{name}", "pass\n")
    with responder("grown", APP_AND_CACHE) as (server, address):
        wait_for(address, "degraded weight=70 omitted=0\noptional cache missing\n")

        # With this hold, a host that lost its place for a moment wouldn't be ready in time.
        signal_with(server, config_of(checks(names), rule=f"all({', '.join(names)})", hold="1h"))
        wait_for(address, READY)


def reload_adds_many_hung_files():
    hung = [f"r{number}" for number in range(2000)]
    names = hung + ["db"]
    os.mkdir("stuck")
    write("stuck/app", "pass\n")
    write("stuck/db", "pass\n")
    _, most = resource.getrlimit(resource.RLIMIT_NOFILE)
    resource.setrlimit(resource.RLIMIT_NOFILE, (most, most))
    with leased("stuck", hung):
        with responder("stuck", APP_ALONE) as (server, address):
            wait_for(address, READY)
            rule = f"all(app, any({', '.join(names)}))"
            signal_with(server, config_of(checks(["app"] + names), rule=rule, hold="30s"))
            reply = reply_after(address, READY, seconds=10, size=0)
            assert reply == "ready weight=100 omitted=2000\n", reply
            assert server.log() == ["the host is ready", "a reload was accepted"]


def flood(address):
    end = time.monotonic() + 30
    with socket.socket(socket.AF_INET, socket.SOCK_DGRAM) as client:
        while time.monotonic() < end:
            client.sendto(b"probe", address)
            client.sendto(b"junk", address)


def scans_and_stops_in_a_flood():
    os.mkdir("flooded")
    write("flooded/app", "pass\n")
    with responder("flooded", APP_ALONE) as (server, address):
        wait_for(address, READY)
        flooders = [multiprocessing.Process(target=flood, args=[address]) for _ in range(2)]
        try:
            for flooder in flooders:
                flooder.start()
            write("flooded/app", "fail\n")
            wait_for(address, down("failed"))
            server.terminate()
            assert server.wait(10) == 0
        finally:
            for flooder in flooders:
                flooder.kill()


if __name__ == "__main__":
    real_files()
    odd_optional_files()
    leased_optional_file()
    more_leased_files_than_descriptors()
    many_checks()
    half_a_second_of_room_among_many_checks()
    many_graces()
    reloads_of_real_files()
    reload_adds_many_checks()
    reload_adds_many_hung_files()
    scans_and_stops_in_a_flood()
