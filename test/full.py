#!/usr/bin/env python3
"""Once the server's memory is too full for another search, a caller can still say no."""
from support.line import Call, connect, server

with server("--searches-per-hour", "50000", STET_MEMORY="64M"):
    amina, hassan = Call(), Call()
    amina.file("name=Amina", "name=Hassan")
    hassan.file("name=Hassan", "name=Amina")
    connect(amina, hassan)

    for _ in range(50_000):
        call = Call()
        call.do(f"ME name=Nur; note={'x' * 4_000}")
        [reply] = call.ask(f"SEEK name=Ali; note={'x' * 4_000}")
        call.close()
        if not reply.startswith("OK"):
            break
    assert reply.startswith("ERR later"), reply

    amina.do("NO 1")
    assert hassan.hear() == "STATUS searching"
    hassan.do("WITHDRAW")
