#!/usr/bin/env python3
"""Replaces a list with real commands while the built program, $PROGRAM, is writing to its graph
file, and follows README.md's advice for a graph file that's stuck. It runs in an empty folder."""
import os
import pathlib
import random
import signal
import subprocess

from helpers import PROGRAM, run, shell

REPLACED = "wordgraph: the list was replaced while this command was using it, so nothing was changed\n"


def stop_while_saving(start, arguments):
    """Runs a command on v1, a copy of `start`, and stops it between its first write to the graph file
    and the removal of its journal."""
    for _ in range(20):
        shell(f"rm -rf v1; cp -r {start} v1")
        os.utime("v1/graph", (0, 0))
        command = subprocess.Popen([PROGRAM, "v1", *arguments], stdout=subprocess.PIPE, stderr=subprocess.PIPE, text=True)
        while command.poll() is None and os.stat("v1/graph").st_mtime == 0:
            pass
        command.send_signal(signal.SIGSTOP)
        if command.returncode is None:
            os.waitid(os.P_PID, command.pid, os.WSTOPPED | os.WEXITED | os.WNOWAIT)
        if os.path.exists("v1/journal"):
            return command
        command.kill()
        command.communicate()
    raise AssertionError(f"{arguments} was never caught saving")


def kill_while_saving(start, arguments):
    command = stop_while_saving(start, arguments)
    command.kill()
    command.communicate()


def swap_during_saves():
    for start, arguments in [
        ("small", ["add", "--from", "big.txt"]),
        ("large", ["compact"]),
        ("stopped", ["add", "tap"]),
        ("stopped", ["has", "old"]),
    ]:
        for swap in ["mv v2/graph v1/graph", "rm v1/graph; cp v2/graph v1/graph", "rm -r v1; cp -r v2 v1"]:
            shell("rm -rf v2; cp -r new v2")
            command = stop_while_saving(start, arguments)
            try:
                shell(swap)
            finally:
                command.send_signal(signal.SIGCONT)
            stdout, stderr = command.communicate()
            case = (arguments, swap, command.returncode, stdout, stderr)
            assert run("v1", "has", "old", "precious", code=1) == "no old\nyes precious\n", case
            assert run("v1", "list") == "precious\n" and run("v1", "check") == "ok\n", case
            assert (command.returncode, stdout, stderr) == (3, "", REPLACED), case


def rescue_a_stuck_file():
    readme = (pathlib.Path(__file__).parent.parent / "README.md").read_text(encoding="utf-8")
    [advice] = [line for line in readme.splitlines() if line.startswith("    mkdir -m 700 rescue ")]

    def rescue():
        script = 'wordgraph() { "$PROGRAM" "$@"; }\n' + advice
        done = subprocess.run(["sh", "-c", script], capture_output=True, text=True)
        return done.returncode, done.stdout

    shell("cp -r stopped answers; mkdir old; mv answers/graph old; cp new/graph answers")
    stuck = subprocess.run([PROGRAM, "answers", "list"], capture_output=True, text=True)
    assert stuck.returncode == 4 and "its journal is from another graph file" in stuck.stderr, stuck

    # The journal stays if the graph file isn't good.
    shell("printf x >> answers/graph")
    assert rescue() == (4, "") and os.path.exists("answers/journal")

    shell("rm -r rescue; cp new/graph answers")
    assert rescue() == (0, "ok\n")
    assert run("answers", "add", "tap") == "added 1, removed 0\n"
    assert run("answers", "list") == "precious\ntap\n" and run("answers", "check") == "ok\n"

    shell("mv rescue/old-journal old/journal")
    assert run("old", "check") == "ok\n"
    shell("cmp old/graph large/graph")


rng = random.Random(1)
with open("big.txt", "w") as file:
    file.writelines(rng.randbytes(6).hex() + "\n" for _ in range(300_000))
for name, words in [("small", ["old"]), ("large", ["old", "--from", "big.txt"]), ("new", ["precious"])]:
    run(name, "create")
    run(name, "add", *words)
kill_while_saving("large", ["compact"])
os.rename("v1", "stopped")

swap_during_saves()
rescue_a_stuck_file()
