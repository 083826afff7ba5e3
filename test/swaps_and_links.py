#!/usr/bin/env python3
"""Replaces or links a list with real commands, both while an edit is being worked out and while
it's being saved."""
import fcntl
import os
import signal
import time

from helpers import create, create_large_and_stopped, finish, pause_while_saving, run, shell, start, write_random_words

REPLACED = "wordgraph: the list was replaced while this command was using it, so nothing was changed\n"


def is_locked(folder):
    handle = os.open(folder, os.O_RDONLY)
    try:
        fcntl.flock(handle, fcntl.LOCK_SH | fcntl.LOCK_NB)
        return False
    except BlockingIOError:
        return True
    finally:
        os.close(handle)


def pause_while_editing(name):
    """Starts to add a million words, and pauses once that has its turn."""
    edit = start(name, "add", "--from", "million.txt")
    while edit.poll() is None and not is_locked(name):
        time.sleep(0.01)
    time.sleep(0.2)
    edit.send_signal(signal.SIGSTOP)
    return edit


def resume_after(script, command):
    try:
        shell(script)
    finally:
        command.send_signal(signal.SIGCONT)
    return finish(command)


def start_again():
    shell("rm -rf v1 v2 old current; ln -s v1 current")
    create("v1", "old")
    create("v2", "precious")


def expect_replaced(result, name, case):
    """The command was refused, and the name leads to v2's words."""
    assert result == (3, "", REPLACED), (case, result)
    assert run(name, "has", "old", "precious", code=1) == "no old\nyes precious\n", case
    assert run(name, "list") == "precious\n" and run(name, "check") == "ok\n", case


def swap_during_edits():
    for swap, old_list in [
        ("ln -sfn v2 current", "v1"),
        ("mv v1 old; mv v2 v1", "old"),
        ("mkdir old; mv v1/graph old; mv v2/graph v1", "old"),
        ("cp v2/graph v1/graph", None),
        ("touch -r v1/graph v2/graph; cp -p v2/graph v1/graph", None),
        ("rm -r v1; cp -r v2 v1", None),
    ]:
        start_again()
        expect_replaced(resume_after(swap, pause_while_editing("current")), "current", swap)
        assert old_list is None or run(old_list, "list") == "old\n", swap


def swap_during_saves():
    create("small", "old")
    create_large_and_stopped()
    for original, arguments in [
        ("small", ["add", "--from", "big.txt"]),
        ("large", ["compact"]),
        ("stopped", ["add", "tap"]),
        ("stopped", ["has", "old"]),
    ]:
        for swap in ["mv v2/graph v1/graph", "rm v1/graph; cp v2/graph v1/graph", "rm -r v1; cp -r v2 v1"]:
            start_again()
            result = resume_after(swap, pause_while_saving(original, "v1", *arguments))
            expect_replaced(result, "v1", (arguments, swap))


def link_a_snapshot():
    start_again()
    result = resume_after("cp -al v1 old", pause_while_editing("v1"))
    assert (result.code, result.stdout) == (3, "") and "second name" in result.stderr, result
    assert run("v1", "list") == run("old", "list") == "old\n"

    shell("cd v1; " + result.stderr.split("`")[1])
    assert run("v1", "remove", "old") == "added 0, removed 1\n"
    assert run("old", "add", "precious") == "added 1, removed 0\n"
    assert (run("v1", "list"), run("old", "list")) == ("", "old\nprecious\n")


write_random_words("million.txt", 1_000_000)
swap_during_edits()
swap_during_saves()
link_a_snapshot()
