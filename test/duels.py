#!/usr/bin/env python3
"""Plays whole duels against the built program through pipes, answering each prompt as it comes.

It takes its moves from the hints. Afterward it checks the ending's histories against what it typed,
and each price against an edit distance of its own. Pass a number to play more duels.
"""
import os
import random
import re
import subprocess
import sys
import threading

BUDGET = 6
PROMPTS = ("Invent a", "Your move:", "Repair ")


def distance(a, b):
    if not a or not b:
        return len(a) + len(b)
    return min(distance(a[1:], b) + 1, distance(a, b[1:]) + 1, distance(a[1:], b[1:]) + (a[0] != b[0]))


class Door:
    def __init__(self, seed):
        command = [os.environ["PROGRAM"], "--seed", str(seed)]
        self.process = subprocess.Popen(command, stdin=subprocess.PIPE, stdout=subprocess.PIPE, text=True)
        watchdog = threading.Timer(60, self.process.kill)
        watchdog.daemon = True
        watchdog.start()

    def read(self):
        """Returns what's printed up to the next prompt, or up to the end."""
        text = ""
        for line in self.process.stdout:
            assert line.endswith("\n") and len(line) <= 81, line
            text += line
            if line.startswith(PROMPTS):
                break
        return text

    def say(self, line):
        print(line, file=self.process.stdin, flush=True)
        return self.read()


def choose_move(door, rng):
    lineup = door.say("suspects").splitlines()
    if "can only be" in lineup[0]:
        return "guess " + lineup[0].split()[-1].rstrip(".")
    ideas = re.findall(r"^  (.+?)  +\d+%", door.say("hint"), re.M)
    if not ideas or ("these" in lineup[0] and rng.random() < 0.6):
        return "guess " + rng.choice(lineup[1].split())
    return rng.choice(ideas)


def check_history(column):
    """Checks one column of the ending, and returns its passwords."""
    original, *rows, final, left = column
    words, spent = [original], 0
    for cell in rows:
        if cell not in ("|", "BROKEN", "GUESSED"):
            word, cost = cell.split()
            assert -int(cost) == distance(words[-1], word), column
            words.append(word)
            spent -= int(cost)
    assert final == words[-1] and spent <= BUDGET and left == f"{BUDGET - spent} left", column
    return words


def play(seed):
    rng, door = random.Random(seed), Door(seed)
    keys = re.findall(r"\[(.)\]", door.read())
    typed = ["".join(rng.choices(keys, k=rng.randint(4, 6)))]
    text = door.say(typed[0])
    while text.splitlines()[-1].startswith(PROMPTS):
        if text.splitlines()[-1].startswith("Repair "):
            typed.append(rng.choice(door.say("hint").splitlines()[1].split()))
            text = door.say(typed[-1])
        else:
            text = door.say(choose_move(door, rng))
    assert door.process.wait() == 0

    rows = text.split("COMPUTER\n")[1].split("\n\n")[0].splitlines()
    assert check_history([row[:13].strip() for row in rows]) == typed, text
    check_history([row[13:22].strip() for row in rows])
    return text


for seed in range(int(sys.argv[1]) if len(sys.argv) > 1 else 12):
    print(play(seed))
