#!/usr/bin/env python3
"""Plays whole ladders against the built program, and keeps its own lives, house and allowed words.

Each duel is checked as in duels.py. Pass a number to play more ladders.
"""
import itertools
import random
import sys

from checks import check_ending, check_reminders_are_free
from door import Door, is_prompted
from player import choose_move, choose_repair
from referee import HUMAN, events_in, meaning
from screens import endings_in, keys_in, retired_in, summary_in
from secrecy import check_secrecy

RIVALS = ("rookie", "regular", "champion")


class Climber(Door):
    def __init__(self, seed, budget):
        super().__init__("--seed", seed, "--edits", budget, "--ladder")
        self.rng, self.budget = random.Random(seed), budget
        self.house_rules, self.retired = [], set()
        keys = keys_in(self.read())
        self.allowed = ["".join(word) for length in (4, 5, 6) for word in itertools.product(keys, repeat=length)]

    def peek(self):
        """Returns the computer's password, from the ending of a replay that stops here."""
        return endings_in(self.replay(self.lines))[-1].computer.final

    def duel(self, rung):
        """Plays and checks one duel, and returns what it printed."""
        opening = self.transcript.split("=== Duel")[-1]
        labels = [f"{at + 1}. house: {rule}" for at, rule in enumerate(self.house_rules)]
        assert rung in opening and all(label in opening for label in labels), opening
        assert retired_in(opening) == sorted(self.retired), opening

        start, typed = len(self.transcript), [self.rng.choice(self.allowed)]
        text = self.say(typed[0])
        assert text.count(f"hiding among {len(self.allowed):,} words") == 2, text

        # An honest player would seldom meet the champion.
        honest_turns = self.rng.randint(2, 11)
        while is_prompted(text, ("Your move:", "Repair ")):
            if is_prompted(text, "Repair "):
                typed.append(choose_repair(self, self.rng))
                text = self.say(typed[-1])
            else:
                text = self.say(choose_move(self, self.rng) if honest_turns else "guess " + self.peek())
                honest_turns -= 1

        text = self.transcript[start:]
        for board in text.split("=== Round")[1:]:
            assert all(piece in board.split("???")[0] for piece in [rung, *labels]), board
        held = set(typed + check_ending(text, typed, self.budget, self.house_rules))
        assert not held & self.retired, text
        self.retired |= held
        self.allowed = [word for word in self.allowed if word not in held]
        return text

    def keep_one(self, rules):
        """Tries the strangest rules first."""
        for number, rule in reversed(list(enumerate(rules, len(self.house_rules) + 1))):
            assert f"{number}. {rule}" in self.say("rules")
            left = list(filter(meaning(rule), self.allowed))
            reply = self.say(f"keep {number}" if len(left) >= 1000 else f"keep {number}\nrules")
            if len(left) >= 1000:
                self.house_rules.append(rule)
                self.allowed = left
                return
            assert f"leave only {len(left)} word" in reply, reply
        self.say("keep none")


def climb(seed, budget):
    """Plays and checks one ladder, and returns whether it was won."""
    climber, wins, lives, rows = Climber(seed, budget), 0, 3, []
    while wins < 3 and lives > 0:
        text = climber.duel(f"the {RIVALS[wins]}, with {lives} li")
        events = events_in(text)
        is_won = events[-1].side == HUMAN
        how = "by a guess" if events[-1].kind == "guess" else "on edits"
        rows.append((RIVALS[wins], "you" if is_won else "the computer", how))
        wins, lives = wins + is_won, lives - (not is_won)
        assert ("Welcome to" in text) == (wins == 3) and ("shuts the door" in text) == (lives == 0), text

        rules = [event.move for event in events if event.kind == "rule"]
        is_asked = is_prompted(text, 'Type "keep N"')
        assert is_asked == bool(is_won and wins < 3 and rules), text
        if is_asked:
            climber.keep_one(rules)

    assert climber.wait() == 0 and climber.replay(climber.lines) == climber.transcript
    check_reminders_are_free(climber)
    check_secrecy(climber)
    assert summary_in(text) == rows, text
    print(seed, climber.house_rules, rows)
    return wins == 3


count = int(sys.argv[1]) if len(sys.argv) > 1 else 4
endings = {climb(seed, (6, 2, 15, 1)[seed % 4]) for seed in range(count)}
assert endings == {False, True}, "a ladder has to be won, and one lost"
