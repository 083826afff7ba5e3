#!/usr/bin/env python3
"""Compares the loose searches of the built program, $PROGRAM, with plain scans of three million
words and phrases, and their processor time with that of `list`. It runs in an empty folder."""
import collections
import random
import re
import resource

from helpers import run

rng = random.Random(1)

FOLDING = {code: None for code in [0xA0, 0xA1, 0xBF, *range(0x300, 0x370), *range(0x2010, 0x2028)]}
FOLDING.update({code: chr(code).lower() if chr(code).isalnum() else None for code in range(128)})
for accented, plain in zip("ÀÁÂÃÄÅ Ç ÈÉÊË ÌÍÎÏ Ñ ÒÓÔÕÖØ ÙÚÛÜ ÝŸ".split(), "aceinouy"):
    FOLDING.update({ord(letter): plain for letter in accented + accented.lower()})


def key(text):
    return text.translate(FOLDING)


def make_words():
    """Thousands of first letters make the root wide, which is slow if each guess opens it again."""
    stems = ["".join(rng.choices("etaoinshrdlcuéñßж", k=rng.randint(2, 7))) for _ in range(20_000)]
    stems += [chr(0x4E00 + number) for number in range(8000)]
    firsts = [
        rng.choice(["", "", "“", "¿", "..."]) + rng.choice([str.lower, str.upper, str.title])(stem)
        for stem in rng.choices(stems, k=100_000)
    ]
    lasts = ["", "!"] + [gap + stem for stem in stems[:30] for gap in ["", " ", "-", "\u0301’"]]
    words = {"RED HERRING", "red-herring", "?!", "..."}
    while len(words) < 3_000_000:
        words.update(map(str.__add__, firsts, rng.choices(lasts, k=len(firsts))))
    return sorted(words)


def seconds_used():
    usage = resource.getrusage(resource.RUSAGE_CHILDREN)
    return usage.ru_utime + usage.ru_stime


def timed(*arguments, **options):
    """Returns the lines that were printed, and the seconds of processor time that it took."""
    start = seconds_used()
    printed = run("answers", *arguments, **options)
    return printed.splitlines(), seconds_used() - start


def expect(expected, *arguments, within, **options):
    printed, seconds = timed(*arguments, **options)
    assert printed == expected, arguments
    assert seconds < within, (arguments, seconds, within)


def search_a_large_list():
    words = make_words()
    by_key = collections.defaultdict(list)
    for word in words:
        by_key[key(word)].append(word)
    del by_key[""]

    def fitting(test):
        return sorted(word for each in filter(test, by_key) for word in by_key[each])

    def answer(guess):
        found = by_key.get(key(guess))
        return "\t".join([f"yes {guess}", *found]) if found else f"no {guess}"

    run("answers", "add", "--from", "-", lines=words)
    _, listing = timed("list")
    at_once, a_few_lists = listing / 4, listing * 5

    expect([answer("redherring")], "has", "--loose", "redherring", within=at_once)
    expect(["RED HERRING", "red-herring"], "fill", "--loose", "red?erring", within=at_once)
    guesses = [word.swapcase() + rng.choice(["", " ", "e"]) for word in rng.sample(words, 10_000)]
    answers = [answer(guess) for guess in guesses]
    expect(answers, "has", "--loose", "-f", "-", lines=guesses, code=1, within=a_few_lists)

    # Each of the first two patterns has twenty stars.
    long_keys = fitting(lambda each: len(each) > 10 and each[-1] == "s")
    expect(long_keys, "fill", "--loose", "**?" * 10 + "S", within=a_few_lists)
    expect([], "fill", "--loose", "*?" * 19 + "*z", code=1, within=a_few_lists)
    with_sets = fitting(re.compile("[^ea].*[nß]..*t.*").fullmatch)
    expect(with_sets, "fill", "--loose", "[^ÉA]* [Ñß]?*-T*", within=a_few_lists)

    tiles = collections.Counter("retain")
    anagrams = fitting(lambda each: len(each) == 8 and sum((collections.Counter(each) - tiles).values()) == 2)
    expect(anagrams, "rack", "--loose", "--all", "Ré-tain??", within=a_few_lists)
    clashes = ["\t".join(group) for group in by_key.values() if len(group) > 1]
    assert run("answers", "clashes").splitlines() == clashes


def search_for_long_words():
    long_words = ["AB-字" * 200_000, "ab字" * 200_000]
    run("answers", "add", "--from", "-", lines=long_words)
    guess = "A b字" * 200_000
    answer = "\t".join([f"yes {guess}", *long_words])
    assert run("answers", "has", "--loose", "-f", "-", lines=[guess]).splitlines() == [answer]
    assert run("answers", "fill", "--loose", "ab字ab" + "*a" * 19 + "*字").splitlines() == long_words


run("answers", "create")
search_a_large_list()
search_for_long_words()
