#!/usr/bin/env python3
"""The examples in README.md go just as they're shown, but for their tickets and dates."""
import re

from support.line import TOP, Call, server

README = (TOP / "README.md").read_text()
CASEWORKERS = re.search(r"export CASEWORKERS=(\S+)", README)[1]
TICKET = re.compile(r"(?:[0-9a-f]{4}-){7}[0-9a-f]{4}")


def masked(line):
    return re.sub(r"\d{4}-\d\d-\d\d$", "DATE", TICKET.sub("TICKET", line))


def play(script):
    calls, tickets, is_skipping = {}, {}, False
    for who, is_typed, shown in script:
        if who not in calls or shown.startswith("RESUME"):
            calls[who] = Call()
        if is_typed:
            calls[who].send(TICKET.sub(lambda ticket: tickets[ticket[0]], shown))
        elif shown == "...":
            is_skipping = True
        else:
            heard = calls[who].hear()
            while is_skipping and heard not in (shown, "OK"):
                heard = calls[who].hear()
            is_skipping = False
            assert masked(heard) == masked(shown), (who, shown, heard)
            tickets.update(zip(TICKET.findall(shown), TICKET.findall(heard)))


for title in "A reunion", "A near tie":
    section = README.split(f"\n## {title}\n")[1].split("\n## ")[0]
    script = re.findall(r"^    (amina|hassan|other|maya)(>?) +(.*)", section, re.MULTILINE)
    assert script, title
    with server("--data", title, CASEWORKERS=CASEWORKERS):
        play(script)
