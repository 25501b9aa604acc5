#!/usr/bin/env python3
"""A flood of the largest searches, all namesakes, stalls neither the callers nor the caseworker."""
import concurrent.futures
import sys
import time

from support.line import LARGEST, Call, caseworker, server

SEARCHES = int(sys.argv[1]) if len(sys.argv) > 1 else 300


def file(_):
    call = Call()
    call.file(LARGEST, LARGEST)
    call.close()


def timed(what, action):
    started = time.monotonic()
    result = action()
    print(f"{what}: {time.monotonic() - started:.2f} s")
    return result


with server("--searches-per-hour", "1000000"), concurrent.futures.ThreadPoolExecutor(16) as pool:
    timed(f"filing {SEARCHES}", lambda: list(pool.map(file, range(SEARCHES))))
    maya = caseworker()
    page = pool.submit(timed, "a page", lambda: maya.do("REVIEW"))
    time.sleep(0.05)
    timed("filing meanwhile", lambda: Call().file("name=Amina", "name=Hassan"))
    assert page.result()[-2].startswith("MORE")

    # So common a name is worth little, and past about 1,000 of them the pairs no longer match.
    if SEARCHES <= 1_000:
        compared = timed("comparing", lambda: maya.do("COMPARE 1 2"))
        assert sum(line.startswith("RIVAL") for line in compared) == 2 * (SEARCHES - 2)
    assert timed("approving", lambda: maya.ask("APPROVE 1 2"))[-1].startswith("ERR")
