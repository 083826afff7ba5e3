#!/usr/bin/env python3
"""Runs README.md's commands as they're written there."""
import os
import pathlib
import re
import subprocess
import textwrap

from helpers import attempt, create, create_large_and_stopped, run, shell

README = (pathlib.Path(__file__).parent.parent / "README.md").read_text(encoding="utf-8")


def blocks_under(heading):
    """Returns the indented blocks between this heading and the next."""
    [section] = [part for part in re.split(r"(?m)^#+ ", README) if part.startswith(heading + "\n")]
    return [textwrap.dedent(block) for block in re.findall(r"(?m)(?<=\n\n)(?:^    .*\n)+", section)]


def follow(commands):
    """Returns the exit code and what was printed."""
    script = 'wordgraph() { "$PROGRAM" "$@"; }\n' + commands
    done = subprocess.run(["sh", "-ec", script], capture_output=True, encoding="utf-8")
    return done.returncode, done.stdout


def try_the_examples():
    """Each command follows a $, and the lines after it are what it prints."""
    for heading in [
        "Loading, revising and searching a list",
        "Finding answers the way a hunt reads them",
        "Applying several files",
    ]:
        _, *examples = re.split(r"(?m)^\$ ", "".join(blocks_under(heading)))
        assert examples, heading
        for example in examples:
            command, output = example.split("\n", 1)
            code = 1 if re.search(r"(?m)^no ", output) else 0
            assert follow(command) == (code, output), command


def back_up_and_restore():
    back_up, restore = blocks_under("Backing up and restoring")

    def stop_an_edit():
        """Leaves a journal, since the graph file can't grow."""
        assert follow(f'trap "" XFSZ; ulimit -f 64; wordgraph answers add {"z" * 20_000}') == (3, "")
        assert os.path.exists("answers/journal")

    create("answers", "kept")
    os.chmod("answers", 0o700)
    stop_an_edit()
    assert follow(back_up) == (0, "")
    run("answers", "add", "later")
    assert follow(back_up) == (1, "")

    stop_an_edit()
    assert follow(restore) == (0, "")
    for name, words in [("answers", "kept\n"), ("backup", "kept\n"), ("answers.old", "kept\nlater\n")]:
        assert run(name, "list") == words and run(name, "check") == "ok\n", name
        assert os.stat(name).st_mode & 0o777 == 0o700, name


def rescue_a_stuck_file():
    [rescue] = blocks_under("Getting back a graph file that's stuck beside another's journal")
    create("new", "precious")
    create_large_and_stopped()
    shell("cp -r stopped answers; mkdir old; mv answers/graph old; cp new/graph answers")
    stuck = attempt("answers", "list")
    assert stuck.code == 4 and "its journal is from another graph file" in stuck.stderr, stuck

    # The journal stays if the graph file isn't good.
    shell("printf x >> answers/graph")
    assert follow(rescue) == (4, "") and os.path.exists("answers/journal")

    shell("rm -r rescue; cp new/graph answers")
    assert follow(rescue) == (0, "ok\n")
    assert run("answers", "add", "tap") == "added 1, removed 0\n"
    assert run("answers", "list") == "precious\ntap\n" and run("answers", "check") == "ok\n"

    shell("mv rescue/old-journal old/journal")
    assert run("old", "check") == "ok\n"
    shell("cmp old/graph large/graph")


for scene in [try_the_examples, back_up_and_restore, rescue_a_stuck_file]:
    os.mkdir(scene.__name__)
    os.chdir(scene.__name__)
    scene()
    os.chdir("..")
