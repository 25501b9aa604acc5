#!/usr/bin/env python3
"""Hides families in a crowd of searches, and checks that the built server finds them after a kill.

Give a number of searches to try a larger crowd.
"""
import itertools
import random
import sys
import time

from support.line import Call, caseworker, connect, file, file_at_once, introduce, server

SEARCHES = int(sys.argv[1]) if len(sys.argv) > 1 else 10_000
FAMILIES = SEARCHES // 50
FLAGS = ["--searches-per-hour", "1000000"]

chance = random.Random(1)
SYLLABLES = [consonant + vowel for consonant in "bdfjklmnrstz" for vowel in "aiu"]
NAMES = chance.sample(["".join(parts) for parts in itertools.product(SYLLABLES, repeat=3)], 3_000)

# About one person in twenty has the commonest name.
POPULARITY = list(itertools.accumulate(1 / (rank + 3) for rank in range(len(NAMES))))


def person():
    details = ["name", "family", "mother", "father", "home"]
    names = chance.choices(NAMES, cum_weights=POPULARITY, k=len(details))
    return dict(zip(details, names)), chance.randrange(1950, 2020)


def by_ear(name):
    for letter, others in ("u", ["ou", "oo", "o"]), ("i", ["ee", "y"]), ("k", ["q"]), ("m", ["mm"]):
        name = name.replace(letter, chance.choice([letter, *others]))
    return name


def describe(who, forgetful):
    """A forgetful description leaves out one detail, and guesses at the year."""
    details, born = who
    forgotten = chance.choice(["family", "mother", "father", "home"]) if forgetful else None
    born += chance.randint(-3, 3) if forgetful else 0
    known = [f"{detail}={by_ear(name)}" for detail, name in details.items() if detail != forgotten]
    return "; ".join([*known, f"born={born}"])


def search(caller, sought):
    return describe(caller, forgetful=False), describe(sought, forgetful=True)


def review(maya, command="REVIEW"):
    """Returns the score of each pair that's waiting, and the longest that a page took."""
    scores, request, slowest = {}, command, 0
    while request:
        started = time.monotonic()
        heard, request = maya.do(request), None
        slowest = max(slowest, time.monotonic() - started)
        for kind, one, other, *rest in (line.split() for line in heard[:-1]):
            if kind == "MORE":
                request = f"{command} {one} {other}"
            else:
                scores[int(one), int(other)] = int(rest[0].removeprefix("score="))
    return scores, slowest


families = [(person(), person()) for _ in range(FAMILIES)]
crowd = [search(person(), person()) for _ in range(SEARCHES - 2 * FAMILIES)]

with server(*FLAGS):
    # These are filed in turn, so that family n has the searches 2n + 1 and 2n + 2.
    tickets = [file(search(*pair)) for one, other in families for pair in [(one, other), (other, one)]]
    assert len(set(file_at_once(crowd, callers=32))) == len(crowd)

    # The last two give only their names, and one in 400 callers is a Hodan, so they match weakly.
    for _ in range(SEARCHES // 400):
        file(("name=Hodan", "name=Osman"))
    file(("name=Hodan", "name=Warsame"))
    file(("name=Warsame", "name=Hodan"))
    last = SEARCHES + SEARCHES // 400 + 2

started = time.monotonic()
with server(*FLAGS) as process:
    print(f"{SEARCHES} searches: started in {time.monotonic() - started:.1f} s")
    scores, slowest = review(caseworker())
    relatives = {(2 * n + 1, 2 * n + 2) for n in range(FAMILIES)}
    strangers = scores.keys() - relatives
    print(f"missed {len(relatives - scores.keys())} of {FAMILIES} families")
    print(f"listed {len(strangers)} pairs of strangers; the slowest page took {slowest:.2f} s")
    assert relatives <= scores.keys()
    assert len(strangers) <= FAMILIES // 20

    weak, slowest = review(caseworker(), "WEAK")
    print(f"listed {len(weak)} weak pairs; the slowest page took {slowest:.2f} s")
    assert (last - 1, last) in weak
    assert all(one < other and 7 <= score <= 9 for (one, other), score in weak.items())

    one, other = Call(), Call()
    for call, ticket in zip([one, other], tickets):
        call.do(f"RESUME {ticket}")
        assert call.hear() == "STATUS searching"
    connect(one, other)

    # As many of the longest lines as may wait for one caller.
    longest = "x" * (4_096 - len("SAY "))
    other.close()
    for _ in range(1_000):
        one.do(f"SAY {longest}")
    assert one.ask("SAY more")[-1].startswith("ERR full")
    other = Call()
    other.do(f"RESUME {tickets[1]}")
    assert other.hear() == "STATUS connected 1"
    for number in range(1, 1_001):
        assert other.hear() == f"LINE {number} {longest}"

    # As many again are left as greetings, for one caller who says yes and one who says no.
    for first, answer, status in (3, "YES", "connected 1"), (5, "NO", "searching"):
        one, other = Call(), Call()
        for call, ticket in zip([one, other], tickets[first - 1 :]):
            call.do(f"RESUME {ticket}")
            assert call.hear() == "STATUS searching"
        introduce(one, other, f"{first} {first + 1}")
        for _ in range(1_000):
            one.do(f"SAY {longest}")
        assert one.ask("SAY more")[-1].startswith("ERR full")
        assert other.do(f"{answer} 1") == ["OK"]
        assert other.hear() == f"STATUS {status}"
        for number in range(1, 1_001) if answer == "YES" else []:
            assert other.hear() == f"LINE {number} {longest}"
        assert other.do("CLEAR 1000") == ["OK"]

    process.terminate()
    assert process.wait(10) == 0
