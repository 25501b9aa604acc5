#!/usr/bin/env python3
"""With any 300 searches filed, a page of REVIEW or WEAK takes under 5 seconds.

Give a number to draw that many floods.
"""
import random
import sys
import time

from support.floods import draw_compounds, draw_flood
from support.line import DETAILS, HOAX, LARGEST_WORDING, caseworker, file_at_once, in_details, server

FLOODS = int(sys.argv[1]) if len(sys.argv) > 1 else 6


def expect_quick_pages(flood, searches):
    with server("--searches-per-hour", "1000000", "--data", flood):
        file_at_once(searches)
        maya = caseworker()
        for command in "REVIEW", "WEAK":
            request = command
            for _ in range(2):
                started = time.monotonic()
                heard = maya.do(request)
                seconds = time.monotonic() - started
                print(f"{flood}: {len(heard)} lines of {command} in {seconds:.2f} s")
                assert seconds < 5, f"{flood}: a page of {command} took {seconds:.0f} s"
                if len(heard) == 1 or not heard[-2].startswith("MORE"):
                    break
                request = heard[-2].replace("MORE", command)


for seed in range(FLOODS):
    expect_quick_pages(f"drawn-{seed}", draw_flood(random.Random(seed), 300))

# Run-together words have the most keys. They're filed once all different, and once all alike.
for words in 3, 6:
    expect_quick_pages(f"compounds-{words}", draw_compounds(random.Random(words), 300, words))
    [(alike, _)] = draw_compounds(random.Random(words), 1, words)
    expect_quick_pages(f"same-compounds-{words}", [(alike, alike)] * 300)

# These have few keys but many name beginnings, and are too common to match, so no page fills up.
expect_quick_pages("namesakes", [("name=beh deh feh geh jeh leh",) * 2] * 300)
expect_quick_pages("partly-alike", [HOAX] * 300)

# These all match, but weakly, so each pair that WEAK lists has all the others as rivals.
WEAK = in_details(LARGEST_WORDING, DETAILS[:4])
expect_quick_pages("weak", [(WEAK, WEAK)] * 300)
