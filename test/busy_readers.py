#!/usr/bin/env python3
"""Makes edits while eight readers keep overlapping, which they stop doing only after a minute."""
import concurrent.futures
import random
import threading
import time

from helpers import create, run


def edit_among_readers():
    create("busy", *map(str, random.Random(1).sample(range(10**9), 30_000)))
    reported, is_done, deadline = [], threading.Event(), time.monotonic() + 60

    def keep_reading():
        while not is_done.is_set():
            assert time.monotonic() < deadline, "the edits were kept out"
            words = set(reported)
            assert words <= set(run("busy", "list").splitlines())

    with concurrent.futures.ThreadPoolExecutor(8) as pool:
        readers = [pool.submit(keep_reading) for _ in range(8)]
        for number in range(10):
            assert run("busy", "add", f"tap{number}") == "added 1, removed 0\n"
            reported.append(f"tap{number}")
            time.sleep(0.05)
        is_done.set()
        for reader in readers:
            reader.result()


edit_among_readers()
