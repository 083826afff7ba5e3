#!/usr/bin/env python3
"""Replaces a list with real commands while the built program, $PROGRAM, is writing to its graph
file. It runs in an empty folder."""
import os
import random
import signal
import subprocess

PROGRAM = os.environ["PROGRAM"]
REPLACED = "wordgraph: the list was replaced while this command was using it, so nothing was changed\n"


def run(*arguments):
    return subprocess.run([PROGRAM, *arguments], stdout=subprocess.PIPE, text=True).stdout


def shell(command):
    subprocess.run(["sh", "-ec", command], check=True)


def stop_while_saving(start, arguments):
    """Runs a command on v1, a copy of `start`, and stops it between its first write to the graph file
    and the removal of its journal."""
    for _ in range(20):
        shell(f"rm -rf v1; cp -r {start} v1")
        os.utime("v1/graph", (0, 0))
        command = subprocess.Popen([PROGRAM, "v1", *arguments], stdout=subprocess.PIPE, stderr=subprocess.PIPE, text=True)
        while command.poll() is None and os.stat("v1/graph").st_mtime == 0:
            pass
        command.send_signal(signal.SIGSTOP)
        if command.returncode is None:
            os.waitid(os.P_PID, command.pid, os.WSTOPPED | os.WEXITED | os.WNOWAIT)
        if os.path.exists("v1/journal"):
            return command
        command.kill()
        command.communicate()
    raise AssertionError(f"{arguments} was never caught saving")


def kill_while_saving(start, arguments):
    command = stop_while_saving(start, arguments)
    command.kill()
    command.communicate()


def swap_during_saves():
    for start, arguments in [
        ("small", ["add", "--from", "big.txt"]),
        ("large", ["compact"]),
        ("stopped", ["add", "tap"]),
        ("stopped", ["has", "old"]),
    ]:
        for swap in ["mv v2/graph v1/graph", "rm v1/graph; cp v2/graph v1/graph", "rm -r v1; cp -r v2 v1"]:
            shell("rm -rf v2; cp -r new v2")
            command = stop_while_saving(start, arguments)
            try:
                shell(swap)
            finally:
                command.send_signal(signal.SIGCONT)
            stdout, stderr = command.communicate()
            case = (arguments, swap, command.returncode, stdout, stderr)
            assert run("v1", "has", "old", "precious") == "no old\nyes precious\n", case
            assert run("v1", "list") == "precious\n" and run("v1", "check") == "ok\n", case
            assert (command.returncode, stdout, stderr) == (3, "", REPLACED), case


rng = random.Random(1)
with open("big.txt", "w") as file:
    file.writelines(rng.randbytes(6).hex() + "\n" for _ in range(300_000))
for name, words in [("small", ["old"]), ("large", ["old", "--from", "big.txt"]), ("new", ["precious"])]:
    run(name, "create")
    run(name, "add", *words)
kill_while_saving("large", ["compact"])
os.rename("v1", "stopped")

swap_during_saves()
