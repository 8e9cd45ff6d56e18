#!/usr/bin/env python3
"""Measures how often two players who follow the hints beat each rival, for README.md's table.

Run it as `PROGRAM=tmp/main slow/rivals.py`. It plays seeds 0 to 199, or 200 from the one given.
"""
import os
import random
import re
import sys
from concurrent.futures import ThreadPoolExecutor

sys.path.insert(0, os.path.join(os.path.dirname(__file__), "..", "test"))
from door import Door, is_prompted
from player import choose_repair
from referee import KINDS
from screens import endings_in, hinted_rules, keys_in, lineup_in

SHAPES = ("cvcv", "cvcd", "cvcvc", "ccvcd", "cvcvd", "cvccv", "vcvcd", "cvcvcd", "cvccvd", "cvcvdd")


def at_random(hints, rng):
    return rng.choice(hints)


def most_broken(hints, _rng):
    return max(hints, key=lambda hint: hint.percent_broken)


def sayable_word(keys, rng):
    by_initial = {kind[0]: re.findall(pattern, keys) for kind, pattern in KINDS.items()}
    return "".join(rng.choice(by_initial[initial]) for initial in rng.choice(SHAPES))


def choose_move(door, pick, rng):
    suspects = lineup_in(door.say("suspects")).words
    if len(suspects) > 3:
        hints = [hint for hint in hinted_rules(door.say("hint")) if hint.cover > 3]
        if hints:
            return pick(hints, rng).rule
    return "guess " + rng.choice(suspects)


def is_won(seed, rival, pick):
    rng, door = random.Random(seed), Door("--seed", seed, "--rival", rival)
    text = door.say(sayable_word(keys_in(door.read()), rng))
    while is_prompted(text):
        if is_prompted(text, "Repair "):
            text = door.say(choose_repair(door, rng))
        else:
            text = door.say(choose_move(door, pick, rng))
    assert door.wait() == 0
    return endings_in(text)[-1].title == "You win!"


def count_wins(rival, pick, seeds):
    with ThreadPoolExecutor(os.cpu_count()) as pool:
        return sum(pool.map(lambda seed: is_won(seed, rival, pick), seeds))


if __name__ == "__main__":
    first = int(sys.argv[1]) if len(sys.argv) > 1 else 0
    wins = {}
    for rival in ("rookie", "regular", "champion"):
        for pick in (at_random, most_broken):
            wins[rival, pick] = count_wins(rival, pick, range(first, first + 200))
            print(f"{rival:10}{pick.__name__:13}{wins[rival, pick]:4} of 200", flush=True)
    assert 110 <= wins["rookie", at_random] <= 180
    assert wins["champion", most_broken] <= 45
