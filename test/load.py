#!/usr/bin/env python3
"""Runs the built server on the largest network that it allows, and checks its diagnosis.

The test runner sets PROGRAM and PORT. The optional argument is the number of reports for each pair.
"""
import hmac
import os
import socket
import subprocess
import sys
import time
from collections import Counter
from concurrent.futures import ThreadPoolExecutor
from contextlib import contextmanager

PAIRS, LINKS_PER_ROUTE, CLIENTS, REPORTS_IN_FLIGHT = 20_000, 32, 40, 100
REPORTS_PER_PAIR = int(sys.argv[1]) if __name__ == "__main__" and len(sys.argv) > 1 else 1
WARNINGS = ["full"] if PAIRS * REPORTS_PER_PAIR == 1_500_000 else []
KEY, TOKEN = "the-key-of-the-agents", "the-token-of-the-team"
ADDRESS = ("127.0.0.1", int(os.environ["PORT"]))
BEGAN = int(time.time())


def name(text):
    return text.ljust(64, "_")


def pair(number):
    return f"{name('hub')} {name(f'site-{number}')}"


def route(number):
    """Each hundred pairs share a trunk, and all their other links are their own."""
    own = [name(f"link-{number}-{hop}") for hop in range(1, LINKS_PER_ROUTE)]
    return [name(f"trunk-{number // 100}")] + own


def is_lossy(number):
    """The first trunk is bad, and so is one of every other pair's own links."""
    return number < 100 or number % 2 == 0


def timestamp(seconds_ago):
    return time.strftime("%Y-%m-%dT%H:%M:%S.000Z", time.gmtime(BEGAN - seconds_ago))


def connect(token=TOKEN):
    stream = socket.create_connection(ADDRESS, timeout=120).makefile("rw")
    assert ask(stream, f"AUTH {token}") == "OK"
    return stream


def ask(stream, command):
    print(command, file=stream, flush=True)
    return stream.readline().strip()


def add_routes(client):
    stream = connect()
    for number in range(client, PAIRS, CLIENTS):
        reply = ask(stream, f"ROUTE {pair(number)} {timestamp(3600)} {' '.join(route(number))}")
        assert reply == "OK", reply


@contextmanager
def connect_agent():
    with socket.socket(type=socket.SOCK_DGRAM) as agent:
        agent.connect(ADDRESS)
        agent.settimeout(1)
        yield agent


def send_reports(agent, reports):
    """Sends each (pair, start, end, sent, received), again and again until it's confirmed."""
    waiting = {}
    for sites, start, end, sent, received in reports:
        message = f"REPORT {sites} {start} {end} {sent} {received}"
        signature = hmac.new(KEY.encode(), message.encode(), "sha256").hexdigest()
        waiting[f"OK {sites} {start}\n"] = f"{message} {signature}".encode()

    for _ in range(60):
        for datagram in waiting.values():
            agent.send(datagram)
        try:
            while waiting:
                reply = agent.recv(512).decode()
                assert reply.startswith("OK"), reply
                waiting.pop(reply, None)
            return
        except socket.timeout:
            pass
    raise AssertionError("some reports were never confirmed")


def add_reports(part=slice(None)):
    """Sends all of the reports, or a part of them."""
    positions = range(PAIRS * REPORTS_PER_PAIR)[part]
    spans = [(timestamp(age + 1), timestamp(age)) for age in range(REPORTS_PER_PAIR)]
    with connect_agent() as agent:
        for first in range(0, len(positions), REPORTS_IN_FLIGHT):
            batch = [divmod(at, PAIRS) for at in positions[first : first + REPORTS_IN_FLIGHT]]
            send_reports(agent, [
                (pair(number), *spans[age], 400, 200 if is_lossy(number) else 400)
                for age, number in batch
            ])


def listing(command):
    stream = connect()
    status, count = ask(stream, command).split()
    assert status == "OK", count
    return [stream.readline().strip() for _ in range(int(count))]


def check_room(warnings):
    lines = listing("DIAGNOSE 1")
    assert [line for line in lines if line.startswith("full")] == lines[: len(warnings)] == warnings
    assert listing("SITE nowhere") == warnings


def check_diagnosis(_reader):
    lines = listing("DIAGNOSE 60")
    expected = {f"suspect {name('trunk-0')} paths=100"} | {
        f"suspect {','.join(sorted(route(number)[1:]))} paths=1 indistinguishable"
        for number in range(100, PAIRS, 2)
    }
    assert {line for line in lines if line.startswith("suspect ")} == expected
    totals = f" lost={200 * REPORTS_PER_PAIR}/{400 * REPORTS_PER_PAIR} "
    counts = Counter(line.split()[0] for line in lines if totals in line)
    assert counts == {"lossy": sum(map(is_lossy, range(PAIRS))), "trend": len(expected) - 1}
    totals = f"lost={20_000 * REPORTS_PER_PAIR}/{40_000 * REPORTS_PER_PAIR}"
    assert f"trend {name('trunk-0')} {totals} ongoing" in lines


def check_office():
    trunk, *own = route(7)
    lost, sent = 200 * REPORTS_PER_PAIR, 400 * REPORTS_PER_PAIR
    assert listing(f"SITE {name('site-7')} 60") == WARNINGS + [
        f"suspect {trunk} paths=100",
        f"possible {','.join(sorted(own))} paths=1 indistinguishable",
        f"trend {trunk} lost={100 * lost}/{100 * sent} ongoing",
        f"lossy {pair(7)} lost={lost}/{sent} {','.join(route(7))}",
    ]


def check_hub():
    assert listing(f"SITE {name('hub')} 60") == listing("DIAGNOSE 60")


def timed(title, work):
    began = time.monotonic()
    work()
    print(f"{title}: {time.monotonic() - began:.1f} s", flush=True)


@contextmanager
def running_server(**settings):
    address = "%s:%d" % ADDRESS
    server = subprocess.Popen(
        [os.environ["PROGRAM"], "--listen", address, "--reports", address, "--recent", "60"],
        env={**os.environ, "REPORT_KEY": KEY, "TEAM_TOKENS": f"ann:{TOKEN}", **settings},
        stdout=subprocess.PIPE,
        stderr=open("server.log", "w"),
    )
    try:
        assert server.stdout.readline().startswith(b"listening"), open("server.log").read()
        yield
        server.terminate()
        assert server.wait(30) == 0
    finally:
        server.kill()


def main():
    with running_server(), ThreadPoolExecutor(CLIENTS) as pool:
        timed("routes", lambda: list(pool.map(add_routes, range(CLIENTS))))
        assert ask(connect(), "ROUTE one more now a") == "ERR too_many_pairs"
        timed("reports", lambda: add_reports(slice(0, -1)))
        check_room([])
        add_reports(slice(-1, None))
        check_room(WARNINGS)
        timed("one reader", lambda: check_diagnosis(0))
        timed("four readers", lambda: list(pool.map(check_diagnosis, range(4))))
        timed("one office", check_office)
        timed("the hub, and the whole network", check_hub)


if __name__ == "__main__":
    main()
