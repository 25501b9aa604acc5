#!/usr/bin/env python3
"""Once the server's memory is too full for another search, a caller can still say no.

Even the shortest greeting, question or answer has to wait, but a question can be dropped.
"""
from support.line import Call, caseworker, connect, first_refusal, introduce, server

WORDY = f"name=Nur; note={'x' * 4_000}", f"name=Ali; note={'x' * 4_000}"

with server("--searches-per-hour", "50000", STET_MEMORY="64M"):
    amina, hassan = Call(), Call()
    amina.file("name=Amina", "name=Hassan")
    hassan.file("name=Hassan", "name=Amina")
    connect(amina, hassan)
    ann, bill = Call(), Call()
    ann.file("name=Ann", "name=Bill")
    bill.file("name=Bill", "name=Ann")
    introduce(ann, bill, "3 4")
    ann.do("SAY Hello")
    maya, longest = caseworker(), "x" * 1_000
    for number in range(1, 10):
        maya.do(f"ASK 1 {longest}")
        assert amina.hear() == f"QUESTION {number} {longest}"
    for number in range(1, 9):
        amina.do(f"ANSWER {number} {longest}")

    # Searches may be refused while small rows still fit, and a little room comes and goes at the
    # brim. Rejections may use the reserve, so they go on until a connected caller's shortest line
    # has been refused three times running.
    refusals = 0
    for one in range(5, 45):
        refusal = first_refusal([WORDY] * 50_000)
        assert refusal.startswith("ERR later"), refusal
        for other in range(45, 1_045):
            maya.do(f"REJECT {one} {other}")
        if amina.ask("SAY x")[-1].startswith("ERR later"):
            refusals += 1
        else:
            refusals = 0
            assert hassan.hear().startswith("LINE")
        if refusals == 3:
            break

    additions = (maya, "ASK 1 x"), (maya, "ASK 2 x"), (amina, "ANSWER 9 x"), (ann, "SAY x")
    for call, request in additions:
        [reply] = call.ask(request)
        assert reply.startswith("ERR later"), (request, reply)
    for number in range(1, 10):
        maya.do(f"DROP 1 {number}")

    bill.do("NO 1")
    assert ann.hear() == "STATUS searching"
    ann.do("NO 1")
    amina.do("NO 1")
    assert hassan.hear() == "STATUS searching"
    hassan.do("WITHDRAW")
