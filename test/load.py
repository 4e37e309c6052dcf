#!/usr/bin/env python3
"""Runs the built server on the largest network that it allows, and checks its diagnosis.

The optional argument is the number of reports for each pair.
"""
import sys
import time
from concurrent.futures import ThreadPoolExecutor

sys.dont_write_bytecode = True
from harness import ask, connect, listing, running_server
from large_network import SERVER_OPTIONS, LargeNetwork, name, pair, route

NETWORK = LargeNetwork(pairs=20_000, reports_per_pair=int(sys.argv[1]) if len(sys.argv) > 1 else 1)
WARNINGS = ["full"] if NETWORK.pairs * NETWORK.reports_per_pair == 1_500_000 else []


def check_room(warnings):
    lines = listing("DIAGNOSE 1")
    assert [line for line in lines if line.startswith("full")] == lines[: len(warnings)] == warnings
    assert listing("SITE nowhere") == warnings


def check_readers_at_once(count):
    with ThreadPoolExecutor(count) as pool:
        list(pool.map(lambda _: NETWORK.check_diagnosis(), range(count)))


def check_office():
    trunk, *own = route(7)
    lost, sent = NETWORK.lossy_totals()
    assert listing(f"SITE {name('site-7')} 60") == WARNINGS + [
        f"suspect {trunk} paths=100",
        f"possible {','.join(sorted(own))} paths=1 indistinguishable",
        f"trend {trunk} lost={100 * lost}/{100 * sent} ongoing",
        f"lossy {pair(7)} lost={lost}/{sent} {','.join(route(7))}",
    ]


def check_hub():
    assert listing(f"SITE {name('hub')} 60") == listing("DIAGNOSE 60")


def timed(title, work):
    began = time.monotonic()
    work()
    print(f"{title}: {time.monotonic() - began:.1f} s", flush=True)


with running_server(*SERVER_OPTIONS):
    timed("routes", NETWORK.add_routes)
    assert ask(connect(), "ROUTE one more now a") == "ERR too_many_pairs"
    timed("reports", lambda: NETWORK.add_reports(slice(0, -1)))
    check_room([])
    NETWORK.add_reports(slice(-1, None))
    check_room(WARNINGS)
    timed("one reader", NETWORK.check_diagnosis)
    timed("four readers", lambda: check_readers_at_once(4))
    timed("one office", check_office)
    timed("the hub, and the whole network", check_hub)
