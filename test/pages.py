#!/usr/bin/env python3
"""With 300 hoaxes filed, a page of REVIEW takes under 5 seconds."""
import concurrent.futures
import time

from support.line import Call, caseworker, hoax, server


def file(descriptions):
    call = Call()
    call.file(*descriptions)
    call.close()


def expect_quick_pages(flood, searches):
    with server("--searches-per-hour", "1000000", "--data", flood):
        with concurrent.futures.ThreadPoolExecutor(16) as pool:
            list(pool.map(file, searches))

        maya, request = caseworker(), "REVIEW"
        for _ in range(2):
            started = time.monotonic()
            heard = maya.do(request)
            seconds = time.monotonic() - started
            print(f"{flood}: {len(heard)} lines in {seconds:.2f} s")
            assert seconds < 5, f"{flood}: a page took {seconds:.0f} s"
            if len(heard) == 1 or not heard[-2].startswith("MORE"):
                break
            request = heard[-2].replace("MORE", "REVIEW")


expect_quick_pages("partly-alike", [(hoax("j", "r"), hoax("f", "l"))] * 300)
