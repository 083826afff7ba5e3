#!/usr/bin/env python3
"""Compares the built program, $PROGRAM, with a Python set on a large list, on a very long word,
after thousands of files of changes and after edits that are really killed, and puts back pages that
are out of date. It runs in an empty folder."""
import collections
import os
import random
import re
import subprocess
import time

PROGRAM = os.environ["PROGRAM"]
LETTERS = "etaoinshrdlcumwfgypbvkjxqzé字"
ENDINGS = ["", "s", "ed", "ing", "er", "ers", "ly", "ness"]
rng = random.Random(1)
stems = ["".join(rng.choices(LETTERS, k=rng.randint(2, 8))) for _ in range(150_000)]


def random_words(count):
    return {rng.choice(stems) + rng.choice(ENDINGS) for _ in range(count)}


def run(*arguments, lines=()):
    text = "".join(line + "\n" for line in lines)
    done = subprocess.run([PROGRAM, "list", *arguments], input=text.encode(), stdout=subprocess.PIPE)
    assert done.returncode == 0, (arguments, done.returncode)
    return done.stdout.decode().splitlines()


def stat(name):
    return int(dict(line.rsplit(" ", 1) for line in run("stats"))[name])


def fewest_states(words):
    """Builds a plain trie, and counts its different subtrees."""
    trie, seen = {}, {}
    for word in words:
        node = trie
        for byte in word.encode():
            node = node.setdefault(byte, {})
        node[-1] = {}

    def number(node):
        key = tuple((label, label < 0 or number(child)) for label, child in sorted(node.items()))
        return seen.setdefault(key, len(seen))

    number(trie)
    return len(seen)


def expect_words(words):
    assert run("list") == sorted(words)
    assert run("check") == ["ok"]


def edit_and_search():
    words = random_words(600_000)
    assert run("add", "--from", "-", lines=words) == [f"added {len(words)}, removed 0"]
    expect_words(words)

    ordered = sorted(words)
    assert run("fill", "?é??s") == [word for word in ordered if re.fullmatch(".é..s", word)]
    tiles = collections.Counter("retains字")
    assert run("rack", "retains字??") == [
        word for word in ordered if sum((collections.Counter(word) - tiles).values()) <= 2
    ]

    full_size = stat("file bytes")
    gone = set(rng.sample(ordered, len(words) * 4 // 5))
    run("remove", "--from", "-", lines=gone)
    words -= gone
    expect_words(words)
    assert stat("states") == fewest_states(words)
    assert stat("file bytes") < full_size
    return words


def edit_from_a_search(words):
    """Edits the list while a search's output is half read, as `list | xargs ... remove` does."""
    with subprocess.Popen([PROGRAM, "list", "list"], stdout=subprocess.PIPE, encoding="utf-8") as search:
        first = search.stdout.readline().rstrip("\n")
        subprocess.run([PROGRAM, "list", "remove", first], stdout=subprocess.DEVNULL, check=True, timeout=30)
        assert [first] + search.stdout.read().splitlines() == sorted(words)
    assert search.returncode == 0
    words = words - {first}
    expect_words(words)
    return words


def apply_many_files(words):
    """Applies large files that undo each other, and then thousands of small ones."""
    extra = sorted(random_words(200_000))
    rounds = [dict.fromkeys(extra, "+"), dict.fromkeys(extra[1000:], "-")]
    rounds += [{word: rng.choice("+-") for word in rng.sample(extra[:2000], 5)} for _ in range(5000)]
    words, names, report = set(words), [], []
    for number, signs in enumerate(rounds):
        name = f"round{number}.txt"
        with open(name, "w", encoding="utf-8") as file:
            file.write("\n".join(sign + word for word, sign in signs.items()))
        added = {word for word, sign in signs.items() if sign == "+" and word not in words}
        removed = {word for word, sign in signs.items() if sign == "-" and word in words}
        words |= added
        words -= removed
        names.append(name)
        report.append(f"{name}: added {len(added)}, removed {len(removed)}")

    assert run("apply", *names) == report
    expect_words(words)
    assert stat("states") == fewest_states(words)
    assert stat("free bytes") <= stat("file bytes") // 4
    return words


def kill_during_commits(words):
    for delay in [0, 0.001, 0.002, 0.005, 0.02]:
        added = random_words(20_000)
        with open("added", "w", encoding="utf-8") as file:
            file.write("\n".join(added))
        edit = subprocess.Popen([PROGRAM, "list", "add", "-f", "added"], stdout=subprocess.DEVNULL)
        while edit.poll() is None and not os.path.exists("list/journal"):
            pass
        time.sleep(delay)
        edit.kill()
        edit.wait()

        # The edit has happened exactly if its journal is gone.
        if not os.path.exists("list/journal"):
            words = words | added
        expect_words(words)
    return words


def read_graph():
    with open("list/graph", "rb") as file:
        return file.read()


def put_back_old_pages(words):
    """Adds a word, and undoes the write to each changed page in turn, as a lost write would."""
    os.mkdir("mixed")
    for word in sorted(random_words(4) - words):
        before = read_graph()
        run("add", word)
        words = words | {word}
        after = read_graph()
        listing = "".join(each + "\n" for each in sorted(words)).encode()
        for start in range(0, len(before), 4096):
            end = start + 4096
            if before[start:end] == after[start:end]:
                continue
            with open("mixed/graph", "wb") as file:
                file.write(after[:start] + before[start:end] + after[end:])
            assert subprocess.run([PROGRAM, "mixed", "check"], capture_output=True).returncode == 4

            # A command that doesn't need the page may succeed, but only with the right words.
            for _ in ["as it is", "after packing"]:
                done = subprocess.run([PROGRAM, "mixed", "list"], capture_output=True)
                assert (done.returncode, done.stdout) in [(0, listing), (4, b"")]
                subprocess.run([PROGRAM, "mixed", "compact"], capture_output=True)
    return words


def edit_a_long_word(words):
    long_word = "ab字" * 200_000
    run("add", "--from", "-", lines=[long_word])
    expect_words(words | {long_word})
    run("remove", "--from", "-", lines=words | {long_word})
    expect_words([])
    assert stat("file bytes") == 4 * 4096


run("create")
words = put_back_old_pages(edit_from_a_search(edit_and_search()))
edit_a_long_word(kill_during_commits(apply_many_files(words)))
