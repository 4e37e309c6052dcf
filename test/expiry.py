#!/usr/bin/env python3
"""Checks that a server with ample memory for its reports survives their expiry.

With no options, it runs a small case that ends within a minute. slow/expiry.sh has the large ones.
"""
import argparse
import itertools
import sys
import time
from datetime import datetime, timezone

sys.dont_write_bytecode = True
import load

parser = argparse.ArgumentParser()
parser.add_argument("--memory", default="64M")
parser.add_argument("--name-size", type=int, default=64)
parser.add_argument("--reports-per-pair", type=int, default=60)
parser.add_argument("--expire-in", type=int, default=30, help="seconds from the first report")
parser.add_argument("--running", action="store_true", help="leave it running while they expire")
options = parser.parse_args()

OFFICES = [f"office-{n:02}.branch.example.com".ljust(options.name_size, "x") for n in range(60)]
ROUTES = {
    f"{OFFICES[a]} {OFFICES[b]}": f"up-{a} core up-{b}"
    for a, b in itertools.permutations(range(len(OFFICES)), 2)
}
PAIRS = list(ROUTES)


def timestamp(ms):
    return datetime.fromtimestamp(ms // 1000, timezone.utc).strftime(f"%FT%T.{ms % 1000:03}Z")


def now():
    return int(time.time() * 1000)


def fill():
    """Returns the time by which all but the last report have expired."""
    stream = load.connect()
    for pair, links in ROUTES.items():
        assert load.ask(stream, f"ROUTE {pair} {load.timestamp(3600)} {links}") == "OK"

    end = now() - 3_600_000 + 1000 * options.expire_in
    with load.connect_agent() as agent:
        for _ in range(options.reports_per_pair):
            # They follow one another, unless the machine is so slow that they'd arrive too old.
            end = max(end + 1, now() - 3_600_000 + 20_000)
            span = timestamp(end - 1), timestamp(end)
            for first in range(0, len(PAIRS), load.REPORTS_IN_FLIGHT):
                batch = PAIRS[first : first + load.REPORTS_IN_FLIGHT]
                load.send_reports(agent, [(pair, *span, 10, 10) for pair in batch])

        new = now()
        load.send_reports(agent, [(PAIRS[0], timestamp(new - 60_000), timestamp(new), 1000, 500)])
    return end + 3_600_000


def wait_until(ms):
    time.sleep(max(ms - now(), 0) / 1000)


def check_what_still_counts():
    losses = [line for line in load.listing("DIAGNOSE 60") if line.startswith("lossy ")]
    assert losses == [f"lossy {PAIRS[0]} lost=500/1000 up-0,core,up-1"], losses


with load.running_server(STET_MEMORY=options.memory):
    expired = fill()
    if options.running:
        wait_until(expired + 120_000)
        check_what_still_counts()

wait_until(expired + 1000)
for _ in range(2):  # The second start reads back the removals.
    with load.running_server(STET_MEMORY=options.memory):
        check_what_still_counts()
