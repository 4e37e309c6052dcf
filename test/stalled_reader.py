#!/usr/bin/env python3
"""Checks that a reader who stops reading doesn't keep others from their diagnosis."""
import sys

sys.dont_write_bytecode = True
from harness import connect, running_server
from large_network import SERVER_OPTIONS, LargeNetwork

NETWORK = LargeNetwork(pairs=4_000, reports_per_pair=1)
TOKEN = "the-token-of-a-reader"

with running_server(*SERVER_OPTIONS, STET_MEMORY="400M", READER_TOKENS=f"bo:{TOKEN}"):
    NETWORK.add_routes()
    NETWORK.add_reports()

    # Between them, these ask for more than fits in memory.
    stalled = [connect(TOKEN) for _ in range(40)]
    for stream in stalled:
        print("DIAGNOSE", file=stream, flush=True)
    for _ in range(5):
        NETWORK.check_diagnosis()
    for stream in stalled:
        stream.close()
