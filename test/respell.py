#!/usr/bin/env python3
"""After an edit to the spellings, the built server starts, whatever strangers have filed.

Give a number of the largest searches to try more of them.
"""
import pathlib
import sys

from support.line import LARGEST, SPELLINGS, Call, caseworker, first_refusal, in_details, server, with_note

LARGE_SEARCHES = int(sys.argv[1]) if len(sys.argv) > 1 else 260
FLAGS = ["--searches-per-hour", "1000000"]
ORDINARY = with_note(in_details("Amina Mohamed"))


def edited(*lines):
    file = pathlib.Path("edited.txt")
    file.write_text("\n".join([SPELLINGS.read_text(), *lines]))
    return file


# The edit has to reach every search, so pairs that only match after it stand among the others.
searches, pairs = [], []
for crowd in [LARGEST] * LARGE_SEARCHES, [ORDINARY] * 1_500, [LARGEST, ORDINARY] * 10:
    searches += [(each, each) for each in crowd]
    searches += [("name=Bill", "name=Ann"), ("name=Ann", "name=William")]
    pairs.append(f"{len(searches) - 1} {len(searches)}")

with server(*FLAGS):
    assert not first_refusal(searches)

# In turn, the keys are changed, made longer and made far shorter.
for edit in "letters: r = m", "letters: rz = m", "letters: a = m = n":
    with server(*FLAGS, spellings=edited(edit, "names: Bill = William")):
        maya = caseworker()
        for pair in pairs:
            maya.do(f"COMPARE {pair}")

# A full store takes an edit that needs no more room.
SMALL = [*FLAGS, "--data", "small"]
with server(*SMALL, STET_MEMORY="48M"):
    ticket = Call().file("name=Bill", "name=Ann")
    assert not first_refusal([(LARGEST, LARGEST)] * 40)
    assert first_refusal([(ORDINARY, ORDINARY)] * 10_000)

with server(*SMALL, spellings=edited("letters: r = m"), STET_MEMORY="48M"):
    Call().do(f"RESUME {ticket}")
