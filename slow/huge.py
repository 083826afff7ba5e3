#!/usr/bin/env python3
"""Tries the built program, $PROGRAM, on a file of over 1 GiB, whose header records two regions'
checksums. Run it in an empty folder. It takes a few minutes, and 4 GB of memory."""
import pathlib
import shutil
import sys

sys.path.append(str(pathlib.Path(__file__).parent.parent / "test"))
from helpers import attempt, run

PAGE = 4096
REGION = 512 * 512 * PAGE


def changed_pages():
    with open("before", "rb") as before, open("answers/graph", "rb") as after:
        pages = ((start, before.read(PAGE), after.read(PAGE)) for start in range(0, 2 * REGION, PAGE))
        return [(start, old, new) for start, old, new in pages if old and old != new]


def write_page(start, page):
    with open("answers/graph", "r+b") as file:
        file.seek(start)
        file.write(page)


long_word = "abcdefg" * 9_000_000
assert run("answers", "create") == ""
assert run("answers", "add", "--from", "-", lines=[long_word]) == "added 1, removed 0\n"
shutil.copy("answers/graph", "before")
assert run("answers", "add", "x") == "added 1, removed 0\n"
listing = long_word + "\nx\n"
assert run("answers", "list") == listing

# A page that's out of date is reported, unless it's one that the command doesn't need.
reported = []
for start, old, new in changed_pages():
    write_page(start, old)
    result = attempt("answers", "list")
    assert (result.code, result.stdout) in [(0, listing), (4, "")], start
    if result.code == 4:
        reported.append(start)
    write_page(start, new)

assert {0, PAGE, REGION + PAGE} < set(reported) and max(reported) > REGION + PAGE
assert run("answers", "list") == listing
