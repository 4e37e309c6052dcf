#!/usr/bin/env python3
"""Checks that a reader who stops reading doesn't keep others from their diagnosis."""
import sys
from concurrent.futures import ThreadPoolExecutor

sys.dont_write_bytecode = True
import load

load.PAIRS = 4_000
TOKEN = "the-token-of-a-reader"

with load.running_server(STET_MEMORY="400M", READER_TOKENS=f"bo:{TOKEN}"):
    with ThreadPoolExecutor(load.CLIENTS) as pool:
        list(pool.map(load.add_routes, range(load.CLIENTS)))
    load.add_reports()

    # Between them, these ask for more than fits in memory.
    stalled = [load.connect(TOKEN) for _ in range(40)]
    for stream in stalled:
        print("DIAGNOSE", file=stream, flush=True)
    for reader in range(5):
        load.check_diagnosis(reader)
    for stream in stalled:
        stream.close()
