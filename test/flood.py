#!/usr/bin/env python3
"""A flood of the largest searches, all namesakes, stalls neither the callers nor the caseworker."""
import concurrent.futures
import sys
import time

from support.line import LARGEST, Call, caseworker, file, file_at_once, server

SEARCHES = int(sys.argv[1]) if len(sys.argv) > 1 else 300


def question_fully(maya, search, ticket):
    """Gives a search as many of the longest questions and answers as it may hold."""
    call, longest = Call(), "x" * 1_000
    call.do(f"RESUME {ticket}")
    for number in range(1, 11):
        maya.do(f"ASK {search} {longest}")
        call.do(f"ANSWER {number} {longest}")


def timed(what, action):
    started = time.monotonic()
    result = action()
    print(f"{what}: {time.monotonic() - started:.2f} s")
    return result


with server("--searches-per-hour", "1000000"), concurrent.futures.ThreadPoolExecutor(1) as pool:
    tickets = [file((LARGEST, LARGEST)) for _ in range(2)]
    timed(f"filing {SEARCHES}", lambda: file_at_once([(LARGEST, LARGEST)] * (SEARCHES - 2)))
    maya = caseworker()
    page = pool.submit(timed, "a page", lambda: maya.do("REVIEW"))
    time.sleep(0.05)
    timed("filing meanwhile", lambda: Call().file("name=Amina", "name=Hassan"))
    assert page.result()[-2].startswith("MORE")

    # So common a name is worth little, and past about 1,000 of them the pairs no longer match.
    if SEARCHES <= 1_000:
        for search, ticket in enumerate(tickets, 1):
            timed("ten questions", lambda: question_fully(maya, search, ticket))
        compared = timed("comparing", lambda: maya.do("COMPARE 1 2"))
        assert sum(line.startswith("RIVAL") for line in compared) == 2 * (SEARCHES - 2)
        assert sum(line.startswith(("ASKED", "ANSWERED")) for line in compared) == 40
        timed("asking a rival", lambda: maya.do(f"ASK {SEARCHES} Which school?"))
        rivals = " ".join(map(str, range(3, SEARCHES + 1)))
        [reply] = timed("passing over", lambda: maya.ask(f"APPROVE 1 2 OVER {rivals}"))
        assert reply.startswith("ERR waiting"), reply
    assert timed("approving", lambda: maya.ask("APPROVE 1 2"))[-1].startswith("ERR")
