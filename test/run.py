#!/usr/bin/env python3
# Tries the built program on what a simulation can't show: real files, real sockets, the largest
# datagram and a flood. It starts in an empty folder, with the program's path in PROGRAM.
import contextlib
import fcntl
import json
import multiprocessing
import os
import pathlib
import resource
import signal
import socket
import subprocess
import sys
import tempfile
import time

LARGEST_DATAGRAM = 65507


def write_config(path, names, optional_names=(), **others):
    required = [{"name": name, "max_age": "1h"} for name in names]
    optional = [{"name": name, "max_age": "1h", "penalty": 30} for name in optional_names]
    config = {"required": required, "optional": optional, "hold": "0s", "ramp": "0s", **others}
    write(path, json.dumps(config))


@contextlib.contextmanager
def responder(folder, names, optional_names=(), max_descriptors=None, **others):
    write_config("config.json", names, optional_names, **others)
    options = ["--listen", "127.0.0.1:0", "--config", "config.json", "--results", folder]

    def set_limit():
        if max_descriptors:
            resource.setrlimit(resource.RLIMIT_NOFILE, (max_descriptors, max_descriptors))

    command = [os.environ["PROGRAM"]] + options
    with tempfile.NamedTemporaryFile("a", dir=".", suffix=".log", delete=False) as log:
        server = subprocess.Popen(command, stdout=subprocess.PIPE, stderr=log, preexec_fn=set_limit)
    server.log = lambda: pathlib.Path(log.name).read_text().splitlines()
    try:
        yield server, ("127.0.0.1", int(server.stdout.readline().split(b":")[-1]))
        server.terminate()
        assert server.wait(10) == 0
    finally:
        server.kill()
        print(*server.log(), sep="\n", file=sys.stderr)


def probe(address, size=512):
    """Returns the reply's lines. It asks again if a datagram is lost, as one is in a flood."""
    with socket.socket(socket.AF_INET, socket.SOCK_DGRAM) as client:
        client.settimeout(0.1)
        for _ in range(200):
            client.sendto(b"probe".ljust(size), address)
            with contextlib.suppress(socket.timeout):
                return client.recv(65536).decode().splitlines(keepends=True)
    raise AssertionError("no reply")


def wait_for(address, expected, size=512):
    deadline = time.monotonic() + 20
    while (reply := "".join(probe(address, size))) != expected:
        assert time.monotonic() < deadline, reply
        time.sleep(0.05)


def write(path, text):
    with open(path, "w", encoding="utf-8") as file:
        file.write(text)


def leased(folder, names):
    """Makes empty files, which hang whoever opens them until the result is closed."""
    signal.signal(signal.SIGIO, signal.SIG_IGN)
    held = contextlib.ExitStack()
    for name in names:
        file = held.enter_context(open(f"{folder}/{name}", "w"))
        fcntl.fcntl(file, fcntl.F_SETLEASE, fcntl.F_WRLCK)
    return held


def down(reason):
    return f"down weight=0 omitted=0\ncritical app {reason}\n"


READY = "ready weight=100 omitted=0\n"


def real_files():
    with responder("results", ["app"]) as (_, address):
        wait_for(address, down("missing"))
        os.mkdir("results")
        write("results/app", "pass\n")
        wait_for(address, READY)

        # A check that rewrites its file in place never looks broken.
        end = time.monotonic() + 1.5
        while time.monotonic() < end:
            with open("results/app", "w") as file:
                assert probe(address) == [READY]
                file.write("pass\n")

        os.utime("results/app", (0, time.time() + 3600))
        wait_for(address, down("future"))
        os.utime("results/app", (0, time.time() - 7200))
        while (reason := probe(address)[1]) == "critical app future\n":
            time.sleep(0.05)
        assert reason.startswith("critical app stale 72"), reason

        # A pipe that nobody writes to doesn't hang it.
        os.mkfifo("results/pipe")
        os.rename("results/pipe", "results/app")
        wait_for(address, down("unreadable not_file"))

        # The whole folder can be replaced, as when the checks' service restarts.
        os.rename("results", "old")
        os.mkdir("results")
        write("results/app", "pass\n")
        wait_for(address, READY)


def odd_optional_files():
    """A crash or a hang would take the host out too, which no optional check may do."""
    os.mkdir("odd")
    write("odd/app", "pass\n")
    write("outside", "pass\n")

    def dated(seconds):
        write("odd/next", "pass\n")
        os.utime("odd/next", (0, seconds))

    cases = [
        (lambda: dated(2**62), "future"),
        (lambda: dated(-(2**62)), "stale "),
        (lambda: os.symlink("cache", "odd/next"), "unreadable invalid"),
        (lambda: os.symlink("../outside", "odd/next"), "unreadable denied"),
        (lambda: os.mkfifo("odd/next"), "unreadable not_file"),
        (lambda: write("odd/next", "fail a\u2028b\x85c\0d\nready"), "failed a b c d\n"),
    ]
    with responder("odd", ["app"], ["cache"]) as (_, address):
        for make, problem in cases:
            make()
            os.rename("odd/next", "odd/cache")
            deadline = time.monotonic() + 20
            while True:
                status, reason = probe(address)
                assert status == "degraded weight=70 omitted=0\n", status
                if reason.startswith(f"optional cache {problem}"):
                    break
                assert time.monotonic() < deadline, reason
                time.sleep(0.05)


def leased_optional_file():
    """Opening a file that's under a lease, as a file server takes, blocks for up to 45 s."""
    os.mkdir("leased")
    write("leased/app", "pass\n")
    signal.signal(signal.SIGIO, signal.SIG_IGN)  # This asks the holder to give the lease up.
    with open("leased/cache", "w") as held:
        fcntl.fcntl(held, fcntl.F_SETLEASE, fcntl.F_WRLCK)
        with responder("leased", ["app"], ["cache"]) as (_, address):
            reason = "optional cache unreadable busy\n"
            wait_for(address, f"degraded weight=70 omitted=0\n{reason}")
            write("leased/app", "fail\n")
            wait_for(address, down("failed") + reason)


def more_leased_files_than_descriptors():
    names = [f"o{number}" for number in range(300)]
    os.mkdir("crowded")
    write("crowded/app", "pass\n")
    with leased("crowded", names):
        with responder("crowded", ["app"], names, max_descriptors=256) as (_, address):
            degraded = "degraded weight=1 omitted=300\n"
            wait_for(address, degraded, size=0)
            write("crowded/app", "fail\n")
            wait_for(address, "down weight=0 omitted=300\ncritical app failed\n", size=50)
            write("crowded/app", "pass\n")
            wait_for(address, degraded, size=0)


def many_checks():
    names = [f"check{number:04}" for number in range(2000)]
    os.mkdir("many")
    for name in names:
        write(f"many/{name}", "fail " + "x" * 5000)
    reasons = [f"critical {name} failed {'x' * 200}\n" for name in names]
    with responder("many", names) as (_, address):
        for size in [100, 1200, LARGEST_DATAGRAM]:
            status, *shown = probe(address, size)
            assert status == f"down weight=0 omitted={len(names) - len(shown)}\n"
            assert shown == reasons[: len(shown)]
            assert 0 <= size - len(status + "".join(shown)) < len(reasons[0])


def half_a_second_of_room_among_many_checks():
    names = [f"c{number}" for number in range(2000)]
    brief = names[99::100]
    os.mkdir("roomy")
    for name in sorted(names, key=lambda name: name in brief):
        write(f"roomy/{name}", "pass\n")
    required = [{"name": name, "max_age": "1.5s" if name in brief else "1h"} for name in names]
    with responder("roomy", names, required=required) as (server, _):
        began = time.monotonic()
        for turn in range(430):
            write(f"roomy/{brief[turn % 20]}", "pass\n")
            time.sleep(max(0, began + (turn + 1) * 0.049 - time.monotonic()))
        assert server.log() == ["the host is ready"]


def many_graces():
    names = [f"check{number:04}" for number in range(2000)]
    os.mkdir("graced")
    for name in names:
        write(f"graced/{name}", "pass\n")
    required = [{"name": name, "max_age": "1h", "grace": "8s"} for name in names]
    with responder("graced", names, required=required) as (_, address):
        wait_for(address, READY)
        began = time.monotonic()
        for name in names:
            write(f"graced/{name}", "fail\n")
        reasons = "".join(f"tolerated {name} failed\n" for name in names)
        wait_for(address, READY + reasons, size=LARGEST_DATAGRAM)
        wait_for(address, "down weight=0 omitted=2000\n", size=0)
        assert time.monotonic() - began >= 7.9


def reloads_of_real_files():
    os.mkdir("reloaded")
    write("reloaded/app", "pass\n")
    signal.signal(signal.SIGIO, signal.SIG_IGN)
    with responder("reloaded", ["app"]) as (server, address):
        options = ["--check", "--config", "config.json", "--listen", f"127.0.0.1:{address[1]}"]
        assert subprocess.check_output([os.environ["PROGRAM"]] + options) == b"ok\n"

        # Some tools publish a config by swapping a link.
        os.mkdir("published")
        write_config("published/config.json", ["app"], ["cache"])
        os.symlink("published/config.json", "next.json")
        os.rename("next.json", "config.json")
        server.send_signal(signal.SIGHUP)
        degraded = "degraded weight=70 omitted=0\noptional cache missing\n"
        wait_for(address, degraded)

        # A config that hangs holds up neither a probe nor the next reload.
        with open("config.json", "w") as held:
            fcntl.fcntl(held, fcntl.F_SETLEASE, fcntl.F_WRLCK)
            server.send_signal(signal.SIGHUP)
            time.sleep(1)
            assert "".join(probe(address)) == degraded
            write_config("next.json", ["app"])
            os.rename("next.json", "config.json")
            server.send_signal(signal.SIGHUP)
            wait_for(address, READY)


def reload_adds_many_checks():
    names = [f"check{number:04}" for number in range(2000)]
    os.mkdir("grown")
    for name in ["app"] + names:
        write(f"grown/{name}", "pass\n")
    with responder("grown", ["app"], ["cache"]) as (server, address):
        wait_for(address, "degraded weight=70 omitted=0\noptional cache missing\n")

        # With this hold, a host that lost its place for a moment wouldn't be ready in time.
        write_config("config.json", names, rule=f"all({', '.join(names)})", hold="1h")
        server.send_signal(signal.SIGHUP)
        wait_for(address, READY)


def reload_adds_many_hung_files():
    hung = [f"r{number}" for number in range(2000)]
    names = hung + ["db"]
    os.mkdir("stuck")
    write("stuck/app", "pass\n")
    write("stuck/db", "pass\n")
    _, most = resource.getrlimit(resource.RLIMIT_NOFILE)
    resource.setrlimit(resource.RLIMIT_NOFILE, (most, most))
    with leased("stuck", hung):
        with responder("stuck", ["app"]) as (server, address):
            wait_for(address, READY)
            rule = f"all(app, any({', '.join(names)}))"
            write_config("config.json", ["app"] + names, rule=rule, hold="30s")
            server.send_signal(signal.SIGHUP)
            deadline = time.monotonic() + 10
            while (reply := probe(address, size=0)) == [READY]:
                assert time.monotonic() < deadline
                time.sleep(0.02)
            assert reply == ["ready weight=100 omitted=2000\n"], reply
            assert server.log() == ["the host is ready", "a reload was accepted"]


def flood(address):
    end = time.monotonic() + 30
    with socket.socket(socket.AF_INET, socket.SOCK_DGRAM) as client:
        while time.monotonic() < end:
            client.sendto(b"probe", address)
            client.sendto(b"junk", address)


def scans_and_stops_in_a_flood():
    os.mkdir("flooded")
    write("flooded/app", "pass\n")
    with responder("flooded", ["app"]) as (server, address):
        wait_for(address, READY)
        flooders = [multiprocessing.Process(target=flood, args=[address]) for _ in range(2)]
        try:
            for flooder in flooders:
                flooder.start()
            write("flooded/app", "fail\n")
            wait_for(address, down("failed"))
            server.terminate()
            assert server.wait(10) == 0
        finally:
            for flooder in flooders:
                flooder.kill()


if __name__ == "__main__":
    real_files()
    odd_optional_files()
    leased_optional_file()
    more_leased_files_than_descriptors()
    many_checks()
    half_a_second_of_room_among_many_checks()
    many_graces()
    reloads_of_real_files()
    reload_adds_many_checks()
    reload_adds_many_hung_files()
    scans_and_stops_in_a_flood()
