#!/usr/bin/env python3
"""Plays whole duels against the built program through pipes, answering each prompt as it comes.

Afterward it checks the ending's histories against what it typed, and has referee.py check every
announcement against those histories, and secrecy.py look for the computer's passwords before the
ending. Pass a number to play more duels.
"""
import os
import random
import sys
from concurrent.futures import ThreadPoolExecutor

from checks import check_ending, check_reminders_are_free
from door import Door, is_prompted
from player import choose_move, choose_repair
from screens import keys_in
from secrecy import check_secrecy


def play(seed, budget, *options):
    """Plays and checks one duel, and returns its keys."""
    rng, door = random.Random(seed), Door("--seed", seed, *(["--edits", budget] if budget != 6 else []), *options)
    keys = keys_in(door.read())
    typed = ["".join(rng.choices(keys, k=rng.randint(4, 6)))]
    text = door.say(typed[0])
    while is_prompted(text):
        if is_prompted(text, "Repair "):
            typed.append(choose_repair(door, rng))
            text = door.say(typed[-1])
        else:
            text = door.say(choose_move(door, rng))
    assert door.wait() == 0
    print(text)
    check_ending(door.transcript, typed, budget)
    check_reminders_are_free(door)
    check_secrecy(door)
    return keys


# With the larger budget, duels last until the strangest rules are open.
count = int(sys.argv[1]) if len(sys.argv) > 1 else 12
duels = [(seed, 6) for seed in range(count)] + [(count + seed, 15) for seed in range(count)]
duels += [(0, 15, "--rival", rival) for rival in ("rookie", "champion")]
with ThreadPoolExecutor(os.cpu_count()) as pool:
    keypads = set(pool.map(lambda duel: play(*duel), duels))
assert count < 12 or len(keypads) == 6, "a clubhouse wasn't visited"
