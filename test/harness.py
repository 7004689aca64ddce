# What the scripts in this folder share. They try the built program on what a simulation can't show.
# Each starts in an empty folder, with the program's path in PROGRAM, and they run side by side.
import contextlib
import fcntl
import json
import os
import pathlib
import resource
import signal
import socket
import subprocess
import sys
import tempfile
import time

READY = "ready weight=100 omitted=0\n"


def down(reason):
    return f"down weight=0 omitted=0\ncritical app {reason}\n"


def write(path, text):
    with open(path, "w", encoding="utf-8") as file:
        file.write(text)


def checks(names, max_age="1h", **others):
    return [{"name": name, "max_age": max_age, **others} for name in names]


def config_of(required, optional=(), hold="0s", **others):
    """Returns a config's text. Unless it's given a hold, a healthy host is ready at once."""
    config = {"required": required, "optional": optional, "hold": hold, "ramp": "0s", **others}
    return json.dumps(config)


APP_ALONE = config_of(checks(["app"]))
APP_AND_CACHE = config_of(checks(["app"]), checks(["cache"], penalty=30))


@contextlib.contextmanager
def responder(folder, config, max_descriptors=None):
    """Runs the program on this folder of results, and yields its process and its address."""
    write("config.json", config)
    options = ["--listen", "127.0.0.1:0", "--config", "config.json", "--results", folder]

    def set_limit():
        if max_descriptors:
            resource.setrlimit(resource.RLIMIT_NOFILE, (max_descriptors, max_descriptors))

    command = [os.environ["PROGRAM"]] + options
    with tempfile.NamedTemporaryFile("a", dir=".", suffix=".log", delete=False) as log:
        server = subprocess.Popen(command, stdout=subprocess.PIPE, stderr=log, preexec_fn=set_limit)
    server.log = lambda: pathlib.Path(log.name).read_text().splitlines()
    try:
        yield server, ("127.0.0.1", int(server.stdout.readline().split(b":")[-1]))
        server.terminate()
        assert server.wait(10) == 0
    finally:
        server.kill()
        print(*server.log(), sep="\n", file=sys.stderr)


def signal_with(server, config):
    write("config.json", config)
    server.send_signal(signal.SIGHUP)


def probe(address, size=512):
    """Returns the reply. It asks again if a datagram is lost, as one is in a flood."""
    with socket.socket(socket.AF_INET, socket.SOCK_DGRAM) as client:
        client.settimeout(0.1)
        for _ in range(200):
            client.sendto(b"probe".ljust(size), address)
            with contextlib.suppress(socket.timeout):
                return client.recv(65536).decode()
    raise AssertionError("no reply")


def probe_until(address, is_awaited, seconds=20, size=512):
    """Returns the first reply that `is_awaited` accepts, or the last one if time runs out."""
    deadline = time.monotonic() + seconds
    while not is_awaited(reply := probe(address, size)) and time.monotonic() < deadline:
        time.sleep(0.02)
    return reply


def wait_for(address, expected, size=512):
    reply = probe_until(address, lambda reply: reply == expected, size=size)
    assert reply == expected, reply


def reply_after(address, present, seconds=20, size=512):
    """Returns the first reply that isn't `present`, or that one if time runs out."""
    return probe_until(address, lambda reply: reply != present, seconds, size)


def leased(folder, names):
    """Makes empty files under leases, as a file server takes them. Opening one then blocks until
    the result is closed, or for 45 s."""
    signal.signal(signal.SIGIO, signal.SIG_IGN)  # This asks the holder to give a lease up.
    held = contextlib.ExitStack()
    for name in names:
        file = held.enter_context(open(f"{folder}/{name}", "w"))
        fcntl.fcntl(file, fcntl.F_SETLEASE, fcntl.F_WRLCK)
    return held
