"""Starts the built server and talks to it, for the scripts in this folder.

The test runner sets PROGRAM and PORT.
"""
import hmac
import itertools
import os
import socket
import subprocess
import time
from contextlib import contextmanager

KEY, TOKEN = "the-key-of-the-agents", "the-token-of-the-team"
ADDRESS = ("127.0.0.1", int(os.environ["PORT"]))
REPORTS_IN_FLIGHT = 100


def now():
    """Returns the time in milliseconds, as `timestamp` takes it."""
    return int(time.time() * 1000)


def timestamp(ms):
    """Spells a time as the server does, so that a reply can be matched to its report."""
    return time.strftime(f"%Y-%m-%dT%H:%M:%S.{ms % 1000:03}Z", time.gmtime(ms // 1000))


@contextmanager
def running_server(*options, **settings):
    address = "%s:%d" % ADDRESS
    server = subprocess.Popen(
        [os.environ["PROGRAM"], "--listen", address, "--reports", address, *options],
        env={**os.environ, "REPORT_KEY": KEY, "TEAM_TOKENS": f"ann:{TOKEN}", **settings},
        stdout=subprocess.PIPE,
        stderr=open("server.log", "w"),
    )
    try:
        assert server.stdout.readline().startswith(b"listening"), open("server.log").read()
        yield
        server.terminate()
        assert server.wait(30) == 0
    finally:
        server.kill()


def connect(token=TOKEN):
    stream = socket.create_connection(ADDRESS, timeout=120).makefile("rw")
    assert ask(stream, f"AUTH {token}") == "OK"
    return stream


def ask(stream, command):
    print(command, file=stream, flush=True)
    return stream.readline().strip()


def listing(command):
    stream = connect()
    status, count = ask(stream, command).split()
    assert status == "OK", count
    return [stream.readline().strip() for _ in range(int(count))]


def send_reports(reports):
    """Sends each (pair, start, end, sent, received), again and again until it's confirmed."""
    reports = iter(reports)
    with socket.socket(type=socket.SOCK_DGRAM) as agent:
        agent.connect(ADDRESS)
        agent.settimeout(1)
        while batch := list(itertools.islice(reports, REPORTS_IN_FLIGHT)):
            _send_batch(agent, batch)


def _send_batch(agent, reports):
    waiting = {}
    for sites, start, end, sent, received in reports:
        message = f"REPORT {sites} {start} {end} {sent} {received}"
        signature = hmac.new(KEY.encode(), message.encode(), "sha256").hexdigest()
        waiting[f"OK {sites} {start}\n"] = f"{message} {signature}".encode()

    for _ in range(60):
        for datagram in waiting.values():
            agent.send(datagram)
        try:
            while waiting:
                reply = agent.recv(512).decode()
                assert reply.startswith("OK"), reply
                waiting.pop(reply, None)
            return
        except socket.timeout:
            pass
    raise AssertionError("some reports were never confirmed")
