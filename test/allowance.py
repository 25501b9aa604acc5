#!/usr/bin/env python3
"""One address uses up its allowance before it fills a small memory, whatever it files."""
import random

from support.floods import draw_compounds, draw_flood
from support.line import HOAX, first_refusal, server

# Three times the default, which is to buy about 15 MB. The store is full at 24 of its 32.
LIMIT = 360

floods = [draw_flood(random.Random(seed), LIMIT + 1, word_counts=range(2, 7)) for seed in range(10)]
floods += [draw_compounds(random.Random(words), LIMIT + 1, words) for words in (3, 4, 6)]
for number, flood in enumerate([[HOAX] * (LIMIT + 1), *floods]):
    with server("--searches-per-hour", f"{LIMIT}", "--data", f"flood-{number}", STET_MEMORY="32M"):
        refusal = first_refusal(flood)
        assert refusal.startswith("ERR often"), (number, refusal)
