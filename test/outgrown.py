#!/usr/bin/env python3
"""A pair of the largest searches gets its offer, and then so many namesakes call that it stops matching.

It can still be asked and compared.
"""
import time

from support.line import LARGEST, Call, caseworker, file_at_once, introduce, server

NAMESAKES = 1_100

with server("--searches-per-hour", "1000000"):
    one, other = Call(), Call()
    for call in one, other:
        call.file(LARGEST, LARGEST)
    introduce(one, other)
    file_at_once([(LARGEST, LARGEST)] * NAMESAKES)

    maya, longest = caseworker(), "x" * 1_000
    assert maya.ask("APPROVE 1 2")[-1].startswith("ERR unmatched")
    maya.do(f"ASK 1 {longest}")
    one.do(f"ANSWER 1 {longest}")
    started = time.monotonic()
    compared = maya.do("COMPARE 1 2")
    print(f"comparing: {time.monotonic() - started:.2f} s")
    assert compared[3] == "FIT 4 name=0 family=0 mother=0 father=0 home=0 born=4"
    assert compared[8:] == [
        "OFFER 1 2 agreed",
        "OFFER 2 1 offered",
        f"ASKED 1 1 {longest}",
        f"ANSWERED 1 1 {longest}",
        "OK",
    ]
