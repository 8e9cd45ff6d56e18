#!/usr/bin/env python3
"""Plays whole duels against the built program through pipes, answering each prompt as it comes.

It takes its moves from the hints, and now and then repeats a guess. Afterward it checks the ending's
histories against what it typed, and has referee.py check every announcement against those histories,
and secrecy.py look for the computer's passwords before the ending. Pass a number to play more duels.
"""
import os
import random
import re
import sys
from concurrent.futures import ThreadPoolExecutor

from door import Door, is_prompted
from referee import HUMAN, audit, distance, events_in
from secrecy import check_secrecy


def choose_move(door, rng):
    # These include the computer's guesses, and those of a ladder's earlier duels.
    guessed = [event.move for event in events_in(door.transcript) if event.kind == "guess"]
    if guessed and rng.random() < 0.4:
        return "guess " + rng.choice(guessed)
    lineup = door.say("suspects").splitlines()
    if "can only be" in lineup[0]:
        return "guess " + lineup[0].split()[-1].rstrip(".")
    ideas = re.findall(r"^  (.+?)  +\d+%", door.say("hint"), re.M)
    if not ideas or rng.random() < (0.6 if "these" in lineup[0] else 0.25):
        return "guess " + rng.choice(lineup[1].split())
    return rng.choice(ideas)


def check_history(column, budget):
    """Checks one column of the ending, and returns its passwords."""
    original, *rows, final, left = column
    words, spent = [original], 0
    for cell in rows:
        if cell not in ("|", "BROKEN", "GUESSED"):
            word, cost = cell.split()
            assert -int(cost) == distance(words[-1], word), column
            words.append(word)
            spent -= int(cost)
    assert final == words[-1] and spent <= budget and left == f"{budget - spent} left", column
    return words


def play(seed, budget, *options):
    """Plays and checks one duel, and returns its keys."""
    rng, door = random.Random(seed), Door("--seed", seed, *(["--edits", budget] if budget != 6 else []), *options)
    keys = re.findall(r"\[(.)\]", door.read())
    typed = ["".join(rng.choices(keys, k=rng.randint(4, 6)))]
    text = door.say(typed[0])
    while is_prompted(text):
        if is_prompted(text, "Repair "):
            typed.append(rng.choice(door.say("hint").splitlines()[1].split()))
            text = door.say(typed[-1])
        else:
            text = door.say(choose_move(door, rng))
    assert door.wait() == 0
    print(text)
    check_ending(door.transcript, typed, budget)
    check_reminders_are_free(door)
    check_secrecy(door)
    return "".join(keys)


def check_reminders_are_free(door):
    """Checks that a replay without the lines that drew a reminder prints all the rest."""
    lines, rest = [], door.transcript
    for line, reply in zip(door.lines, door.replies):
        if reply.startswith("You've already guessed"):
            rest = rest.replace(reply, "", 1)
        else:
            lines.append(line)
    assert door.replay(lines) == rest, door.transcript


def check_ending(text, typed, budget, house_rules=()):
    """Checks all that one duel printed, and returns the computer's passwords."""
    rows = text.split("COMPUTER\n")[1].split("\n\n")[0].splitlines()
    assert check_history([row[:13].strip() for row in rows], budget) == typed, text
    theirs = check_history([row[13:22].strip() for row in rows], budget)

    events = events_in(text)
    winner = audit(events, [typed, theirs], house_rules)
    assert ("=== You win!" if winner == HUMAN else "=== The computer wins") in text
    turns = [event for event in events if event.kind in ("rule", "guess")]
    for row, event in zip(rows[1 + len(house_rules):-2], turns, strict=True):
        mover = "you" if event.side == HUMAN else "computer"
        assert (f". {mover}: {event.move}" if event.kind == "rule" else f" {mover} guessed {event.move}:") in row
    return theirs


if __name__ == "__main__":
    # With the larger budget, duels last until the strangest rules are open.
    count = int(sys.argv[1]) if len(sys.argv) > 1 else 12
    duels = [(seed, 6) for seed in range(count)] + [(count + seed, 15) for seed in range(count)]
    duels += [(0, 15, "--rival", rival) for rival in ("rookie", "champion")]
    with ThreadPoolExecutor(os.cpu_count()) as pool:
        keypads = set(pool.map(lambda duel: play(*duel), duels))
    assert count < 12 or len(keypads) == 6, "a clubhouse wasn't visited"
