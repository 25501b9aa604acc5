#!/usr/bin/env python3
"""After an edit to the spellings, the built server starts, whatever strangers have filed."""
import pathlib

from support.line import LARGEST, SPELLINGS, Call, caseworker, server

FLAGS = ["--searches-per-hour", "1000000"]

with server(*FLAGS):
    for _ in range(350):
        call = Call()
        call.file(LARGEST, LARGEST)
        call.close()
    Call().file("name=Bill", "name=Ann")
    Call().file("name=Ann", "name=William")

edited = pathlib.Path("edited.txt")
edited.write_text(f"{SPELLINGS.read_text()}letters: r = m\nnames: Bill = William\n")
with server(*FLAGS, spellings=edited):
    caseworker().do("APPROVE 351 352")
