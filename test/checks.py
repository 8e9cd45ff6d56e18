"""Checks of a finished duel, whether it stood alone or was part of a ladder."""
from referee import HUMAN, audit, distance, events_in
from screens import endings_in


def check_ending(text, typed, budget, house_rules=()):
    """Checks all that one duel printed, and returns the computer's passwords."""
    [ending] = endings_in(text)
    assert check_history(ending.human, budget) == typed, text
    theirs = check_history(ending.computer, budget)

    events = events_in(text)
    winner = audit(events, [typed, theirs], house_rules)
    assert ending.title == ("You win!" if winner == HUMAN else "The computer wins"), text
    turns = [event for event in events if event.kind in ("rule", "guess")]
    for caption, event in zip(ending.captions[len(house_rules):], turns, strict=True):
        mover = "you" if event.side == HUMAN else "computer"
        assert (f". {mover}: {event.move}" if event.kind == "rule" else f" {mover} guessed {event.move}:") in caption
    return theirs


def check_history(column, budget):
    """Checks one column of the ending, and returns its passwords in order."""
    words, spent = [column.original], 0
    for word, cost in column.repairs():
        assert cost == distance(words[-1], word), column
        words.append(word)
        spent += cost
    assert column.final == words[-1] and spent <= budget and column.balance == f"{budget - spent} left", column
    return words


def check_reminders_are_free(door):
    """Checks that a replay without the lines that drew a reminder prints all the rest."""
    lines, rest = [], door.transcript
    for line, reply in zip(door.lines, door.replies):
        if reply.startswith("You've already guessed"):
            rest = rest.replace(reply, "", 1)
        else:
            lines.append(line)
    assert door.replay(lines) == rest, door.transcript
