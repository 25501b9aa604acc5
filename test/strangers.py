#!/usr/bin/env python3
"""Strangers who describe themselves and then just wait don't use up the server's memory."""
from support.line import LARGEST, Call, server

with server(STET_MEMORY="64M"):
    strangers = [Call() for _ in range(600)]
    for stranger in strangers:
        stranger.do(f"ME {LARGEST}")

    Call().file("name=Amina", "name=Hassan")
    strangers[0].do("SEEK name=Nur")
