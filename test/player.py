"""A player who takes its moves from the hints, and now and then repeats a guess."""
from referee import events_in
from screens import hinted_repairs, hinted_rules, lineup_in


def choose_move(door, rng):
    # These include the computer's guesses, and those of a ladder's earlier duels.
    guessed = [event.move for event in events_in(door.transcript) if event.kind == "guess"]
    if guessed and rng.random() < 0.4:
        return "guess " + rng.choice(guessed)
    lineup = lineup_in(door.say("suspects"))
    if len(lineup.words) == 1:
        return "guess " + lineup.words[0]
    hints = hinted_rules(door.say("hint"))
    if not hints or rng.random() < (0.6 if lineup.is_whole else 0.25):
        return "guess " + rng.choice(lineup.rows[0])
    return rng.choice(hints).rule


def choose_repair(door, rng):
    return rng.choice(hinted_repairs(door.say("hint")))
