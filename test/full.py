#!/usr/bin/env python3
"""Once the server's memory is too full for another search, a caller can still say no.

Even the shortest question or answer has to wait, but a question can be dropped.
"""
from support.line import Call, caseworker, connect, server


def fill():
    """Files searches until there's no room, and returns how many fitted."""
    for filed in range(50_000):
        call = Call()
        call.do(f"ME name=Nur; note={'x' * 4_000}")
        [reply] = call.ask(f"SEEK name=Ali; note={'x' * 4_000}")
        call.close()
        if not reply.startswith("OK"):
            break
    assert reply.startswith("ERR later"), reply
    return filed


with server("--searches-per-hour", "50000", STET_MEMORY="64M"):
    amina, hassan = Call(), Call()
    amina.file("name=Amina", "name=Hassan")
    hassan.file("name=Hassan", "name=Amina")
    connect(amina, hassan)
    maya, longest = caseworker(), "x" * 1_000
    for number in range(1, 10):
        maya.do(f"ASK 1 {longest}")
        assert amina.hear() == f"QUESTION {number} {longest}"
    for number in range(1, 9):
        amina.do(f"ANSWER {number} {longest}")

    # A little room comes and goes at the brim. Rejections may use the reserve, so they go past it.
    for one in range(3, 20):
        filed = fill()
        for other in range(20, 1_020):
            maya.do(f"REJECT {one} {other}")
        if filed == 0:
            break

    for call, request in (maya, "ASK 1 x"), (maya, "ASK 2 x"), (amina, "ANSWER 9 x"):
        [reply] = call.ask(request)
        assert reply.startswith("ERR later"), (request, reply)
    for number in range(1, 10):
        maya.do(f"DROP 1 {number}")

    amina.do("NO 1")
    assert hassan.hear() == "STATUS searching"
    hassan.do("WITHDRAW")
