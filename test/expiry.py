#!/usr/bin/env python3
"""Checks that a server with ample memory for its reports survives their expiry.

With no options, it runs a small case that ends within a minute. slow/expiry.sh has the large ones.
"""
import argparse
import itertools
import sys
import time

sys.dont_write_bytecode = True
from harness import ask, connect, listing, now, running_server, send_reports, timestamp

parser = argparse.ArgumentParser()
parser.add_argument("--memory", default="64M")
parser.add_argument("--name-size", type=int, default=64)
parser.add_argument("--reports-per-pair", type=int, default=60)
parser.add_argument("--expire-in", type=int, default=30, help="seconds from the first report")
parser.add_argument("--running", action="store_true", help="leave it running while they expire")
options = parser.parse_args()

OFFICES = [f"office-{n:02}.branch.example.com".ljust(options.name_size, "x") for n in range(60)]
ROUTES = {
    f"{OFFICES[a]} {OFFICES[b]}": f"up-{a} core up-{b}"
    for a, b in itertools.permutations(range(len(OFFICES)), 2)
}
PAIRS = list(ROUTES)


def fill():
    """Returns the time by which all but the last report have expired."""
    stream, since = connect(), timestamp(now() - 3_600_000)
    for pair, links in ROUTES.items():
        assert ask(stream, f"ROUTE {pair} {since} {links}") == "OK"

    end = now() - 3_600_000 + 1000 * options.expire_in
    for _ in range(options.reports_per_pair):
        # They follow one another, unless the machine is so slow that they'd arrive too old.
        end = max(end + 1, now() - 3_600_000 + 20_000)
        span = timestamp(end - 1), timestamp(end)
        send_reports((pair, *span, 10, 10) for pair in PAIRS)

    new = now()
    send_reports([(PAIRS[0], timestamp(new - 60_000), timestamp(new), 1000, 500)])
    return end + 3_600_000


def wait_until(ms):
    time.sleep(max(ms - now(), 0) / 1000)


def check_what_still_counts():
    losses = [line for line in listing("DIAGNOSE 60") if line.startswith("lossy ")]
    assert losses == [f"lossy {PAIRS[0]} lost=500/1000 up-0,core,up-1"], losses


with running_server(STET_MEMORY=options.memory):
    expired = fill()
    if options.running:
        wait_until(expired + 120_000)
        check_what_still_counts()

wait_until(expired + 1000)
for _ in range(2):  # The second start reads back the removals.
    with running_server(STET_MEMORY=options.memory):
        check_what_still_counts()
