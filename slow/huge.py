#!/usr/bin/env python3
"""Tries the built program, $PROGRAM, on a file of over 1 GiB, whose header records two regions'
checksums. Run it in an empty folder. It takes a few minutes, and 4 GB of memory."""
import os
import shutil
import subprocess

PROGRAM = os.environ["PROGRAM"]
PAGE = 4096
REGION = 512 * 512 * PAGE


def run(*arguments, text=b""):
    done = subprocess.run([PROGRAM, "list", *arguments], input=text, capture_output=True)
    return done.returncode, done.stdout


def changed_pages():
    with open("before", "rb") as before, open("list/graph", "rb") as after:
        pages = ((start, before.read(PAGE), after.read(PAGE)) for start in range(0, 2 * REGION, PAGE))
        return [(start, old, new) for start, old, new in pages if old and old != new]


def write_page(start, page):
    with open("list/graph", "r+b") as file:
        file.seek(start)
        file.write(page)


long_line = b"abcdefg" * 9_000_000 + b"\n"
assert run("create") == (0, b"")
assert run("add", "--from", "-", text=long_line) == (0, b"added 1, removed 0\n")
shutil.copy("list/graph", "before")
assert run("add", "x") == (0, b"added 1, removed 0\n")
right = (0, long_line + b"x\n")
assert run("list") == right

# A page that's out of date is reported, unless it's one that the command doesn't need.
reported = []
for start, old, new in changed_pages():
    write_page(start, old)
    result = run("list")
    assert result in [right, (4, b"")], start
    if result != right:
        reported.append(start)
    write_page(start, new)

assert {0, PAGE, REGION + PAGE} < set(reported) and max(reported) > REGION + PAGE
assert run("list") == right
