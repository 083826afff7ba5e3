#!/usr/bin/env python3
"""Compares the built program, $PROGRAM, with a Python set on a large list, on a very long word,
after thousands of files of changes and after edits that are really killed, and puts back pages that
are out of date. It runs in an empty folder."""
import collections
import os
import random
import re
import time

from helpers import attempt, finish, run, start

LETTERS = "etaoinshrdlcumwfgypbvkjxqzé字"
ENDINGS = ["", "s", "ed", "ing", "er", "ers", "ly", "ness"]
rng = random.Random(1)
stems = ["".join(rng.choices(LETTERS, k=rng.randint(2, 8))) for _ in range(150_000)]


def random_words(count):
    return {rng.choice(stems) + rng.choice(ENDINGS) for _ in range(count)}


def stat(name):
    return int(dict(line.rsplit(" ", 1) for line in run("answers", "stats").splitlines())[name])


def fewest_states(words):
    """Builds a plain trie, and counts its different subtrees."""
    trie, seen = {}, {}
    for word in words:
        node = trie
        for byte in word.encode():
            node = node.setdefault(byte, {})
        node[-1] = {}

    def number(node):
        key = tuple((label, label < 0 or number(child)) for label, child in sorted(node.items()))
        return seen.setdefault(key, len(seen))

    number(trie)
    return len(seen)


def expect_words(words):
    assert run("answers", "list").splitlines() == sorted(words)
    assert run("answers", "check").splitlines() == ["ok"]


def edit_and_search():
    words = random_words(600_000)
    assert run("answers", "add", "--from", "-", lines=words).splitlines() == [f"added {len(words)}, removed 0"]
    expect_words(words)

    ordered = sorted(words)
    assert run("answers", "fill", "?é??s").splitlines() == [word for word in ordered if re.fullmatch(".é..s", word)]
    tiles = collections.Counter("retains字")
    assert run("answers", "rack", "retains字??").splitlines() == [
        word for word in ordered if sum((collections.Counter(word) - tiles).values()) <= 2
    ]

    full_size = stat("file bytes")
    gone = set(rng.sample(ordered, len(words) * 4 // 5))
    run("answers", "remove", "--from", "-", lines=gone)
    words -= gone
    expect_words(words)
    assert stat("states") == fewest_states(words)
    assert stat("file bytes") < full_size
    return words


def edit_from_a_search(words):
    """Edits the list while a search's output is half read, as `list | xargs ... remove` does."""
    with start("answers", "list") as search:
        first = search.stdout.readline().decode().rstrip("\n")
        run("answers", "remove", first, timeout=30)
        assert [first] + search.stdout.read().decode().splitlines() == sorted(words)
    assert search.returncode == 0
    words = words - {first}
    expect_words(words)
    return words


def apply_many_files(words):
    """Applies large files that undo each other, and then thousands of small ones."""
    extra = sorted(random_words(200_000))
    rounds = [dict.fromkeys(extra, "+"), dict.fromkeys(extra[1000:], "-")]
    rounds += [{word: rng.choice("+-") for word in rng.sample(extra[:2000], 5)} for _ in range(5000)]
    words, names, report = set(words), [], []
    for number, signs in enumerate(rounds):
        name = f"round{number}.txt"
        with open(name, "w", encoding="utf-8") as file:
            file.write("\n".join(sign + word for word, sign in signs.items()))
        added = {word for word, sign in signs.items() if sign == "+" and word not in words}
        removed = {word for word, sign in signs.items() if sign == "-" and word in words}
        words |= added
        words -= removed
        names.append(name)
        report.append(f"{name}: added {len(added)}, removed {len(removed)}")

    assert run("answers", "apply", *names).splitlines() == report
    expect_words(words)
    assert stat("states") == fewest_states(words)
    assert stat("free bytes") <= stat("file bytes") // 4
    return words


def kill_during_commits(words):
    for delay in [0, 0.001, 0.002, 0.005, 0.02]:
        added = random_words(20_000)
        with open("added", "w", encoding="utf-8") as file:
            file.write("\n".join(added))
        edit = start("answers", "add", "-f", "added")
        while edit.poll() is None and not os.path.exists("answers/journal"):
            pass
        time.sleep(delay)
        edit.kill()
        finish(edit)

        # The edit has happened exactly if its journal is gone.
        if not os.path.exists("answers/journal"):
            words = words | added
        expect_words(words)
    return words


def read_graph():
    with open("answers/graph", "rb") as file:
        return file.read()


def put_back_old_pages(words):
    """Adds a word, and undoes the write to each changed page in turn, as a lost write would."""
    os.mkdir("mixed")
    for word in sorted(random_words(4) - words):
        before = read_graph()
        run("answers", "add", word)
        words = words | {word}
        after = read_graph()
        listing = "".join(each + "\n" for each in sorted(words))
        for at in range(0, len(before), 4096):
            end = at + 4096
            if before[at:end] == after[at:end]:
                continue
            with open("mixed/graph", "wb") as file:
                file.write(after[:at] + before[at:end] + after[end:])
            run("mixed", "check", code=4)

            # A command that doesn't need the page may succeed, but only with the right words.
            for _ in ["as it is", "after packing"]:
                done = attempt("mixed", "list")
                assert (done.code, done.stdout) in [(0, listing), (4, "")]
                attempt("mixed", "compact")
    return words


def edit_a_long_word(words):
    long_word = "ab字" * 200_000
    run("answers", "add", "--from", "-", lines=[long_word])
    expect_words(words | {long_word})
    run("answers", "remove", "--from", "-", lines=words | {long_word})
    expect_words([])
    assert stat("file bytes") == 4 * 4096


run("answers", "create")
words = put_back_old_pages(edit_from_a_search(edit_and_search()))
edit_a_long_word(kill_during_commits(apply_many_files(words)))
