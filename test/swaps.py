#!/usr/bin/env python3
"""Replaces or links a list with real commands while the built program, $PROGRAM, adds a million
words to it, edits among busy readers, and follows README.md's advice on backups. It runs in an empty folder."""
import concurrent.futures
import fcntl
import os
import pathlib
import random
import signal
import subprocess
import threading
import time

from helpers import PROGRAM, run, shell

rng = random.Random(1)


def is_locked(folder):
    handle = os.open(folder, os.O_RDONLY)
    try:
        fcntl.flock(handle, fcntl.LOCK_SH | fcntl.LOCK_NB)
        return False
    except BlockingIOError:
        return True
    finally:
        os.close(handle)


def during_an_edit(name, command):
    """Runs the command once an edit is under way, and returns the edit's exit code and streams."""
    with subprocess.Popen(
        [PROGRAM, name, "add", "--from", "big.txt"], stdout=subprocess.PIPE, stderr=subprocess.PIPE, text=True
    ) as edit:
        while edit.poll() is None and not is_locked(name):
            time.sleep(0.01)
        time.sleep(0.2)
        edit.send_signal(signal.SIGSTOP)
        try:
            shell(command)
        finally:
            edit.send_signal(signal.SIGCONT)
        stdout, stderr = edit.communicate()
    return edit.returncode, stdout, stderr


def start_again():
    shell("rm -rf v1 v2 old current; ln -s v1 current")
    for name, word in [("v1", "old"), ("v2", "precious")]:
        run(name, "create")
        run(name, "add", word)


def swap_lists():
    for command, old_list in [
        ("ln -sfn v2 current", "v1"),
        ("mv v1 old; mv v2 v1", "old"),
        ("mkdir old; mv v1/graph old; mv v2/graph v1", "old"),
        ("cp v2/graph v1/graph", None),
        ("touch -r v1/graph v2/graph; cp -p v2/graph v1/graph", None),
        ("rm -r v1; cp -r v2 v1", None),
    ]:
        start_again()
        code, stdout, stderr = during_an_edit("current", command)
        assert run("current", "has", "old", "precious", code=1) == "no old\nyes precious\n", command
        assert (code, stdout) == (3, "") and "replaced" in stderr, (command, code, stdout, stderr)
        assert run("current", "list") == "precious\n" and run("current", "check") == "ok\n", command
        assert old_list is None or run(old_list, "list") == "old\n", command


def link_a_snapshot():
    start_again()
    code, stdout, stderr = during_an_edit("v1", "cp -al v1 old")
    assert (code, stdout) == (3, "") and "second name" in stderr, (code, stdout, stderr)
    assert run("v1", "list") == run("old", "list") == "old\n"

    shell("cd v1; " + stderr.split("`")[1])
    assert run("v1", "remove", "old") == "added 0, removed 1\n"
    assert run("old", "add", "precious") == "added 1, removed 0\n"
    assert (run("v1", "list"), run("old", "list")) == ("", "old\nprecious\n")


def edit_among_readers():
    """Makes edits while eight readers keep overlapping, which they stop doing only after a minute."""
    run("busy", "create")
    run("busy", "add", *map(str, rng.sample(range(10**9), 30_000)))
    reported, is_done, deadline = [], threading.Event(), time.monotonic() + 60

    def keep_reading():
        while not is_done.is_set():
            assert time.monotonic() < deadline, "the edits were kept out"
            words = set(reported)
            assert words <= set(run("busy", "list").splitlines())

    with concurrent.futures.ThreadPoolExecutor(8) as pool:
        readers = [pool.submit(keep_reading) for _ in range(8)]
        for number in range(10):
            assert run("busy", "add", f"tap{number}") == "added 1, removed 0\n"
            reported.append(f"tap{number}")
            time.sleep(0.05)
        is_done.set()
        for reader in readers:
            reader.result()


def back_up_and_restore():
    readme = (pathlib.Path(__file__).parent.parent / "README.md").read_text(encoding="utf-8")
    back_up, restore = [line for line in readme.splitlines() if line.startswith("    mkdir ") and "backup" in line]

    def stop_an_edit():
        """Leaves a journal, since the graph file can't grow."""
        limit = f'trap "" XFSZ; ulimit -f 64; exec "$PROGRAM" answers add {"z" * 20_000}'
        assert subprocess.run(["sh", "-c", limit], capture_output=True).returncode == 3
        assert os.path.exists("answers/journal")

    run("answers", "create")
    run("answers", "add", "kept")
    os.chmod("answers", 0o700)
    stop_an_edit()
    shell(back_up)
    run("answers", "add", "later")
    assert subprocess.run(["sh", "-c", back_up], capture_output=True).returncode != 0

    stop_an_edit()
    shell(restore)
    for name, words in [("answers", "kept\n"), ("backup", "kept\n"), ("answers.old", "kept\nlater\n")]:
        assert run(name, "list") == words and run(name, "check") == "ok\n", name
        assert os.stat(name).st_mode & 0o777 == 0o700, name


with open("big.txt", "w") as file:
    file.writelines(rng.randbytes(6).hex() + "\n" for _ in range(1_000_000))
swap_lists()
link_a_snapshot()
edit_among_readers()
back_up_and_restore()
