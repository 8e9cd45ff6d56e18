"""Looks for the computer's passwords in all that's printed before their duel's ending."""
import re

from referee import distance, events_in
from screens import LINEUP, endings_in, lineup_in, own_score, suspect_count


def revealed_in(text):
    """Returns the computer's passwords, from every ending."""
    return sorted({word for ending in endings_in(text) for word in ending.computer.passwords()})


def prying_lines(seen, secrets):
    """Returns lines for the prompt that `seen` ends with, which draw each answer and refusal there."""
    retired = revealed_in(seen)
    prompt = seen.splitlines()[-1]
    if prompt.startswith("Invent a"):
        return ["help", "rules", "?", *retired]
    if prompt.startswith('Type "keep N"'):
        return ["help", "rules", "?", "keep 0"]

    questions = ["help", "menu", "rules", "suspects"]  # The scripts' players ask for hints themselves.
    if prompt.startswith("Repair "):
        own, edits_left = own_score(seen)
        too_far = [word for word in secrets if distance(own, word) > edits_left]
        return [*questions, "?", "not stutter", own, *retired, *too_far]
    return [*questions, "?", "contain ?", "not contain ?", "guess", "guess ?", "length 9", "not length 9"]


def without_lineups(text):
    """A lineup may have the password, so long as it hides it among as many words as it should."""
    def check(match):
        count = suspect_count(text[:match.start()])
        assert len(set(lineup_in(match[0]).words)) == min(count, 45), match[0]
        return ""
    return LINEUP.sub(check, text)


def without_fair_mentions(text, lines):
    """Drops the words that are shown as suspects, hints, guesses or the player's own password."""
    typed = "|".join({re.escape(line.removeprefix("guess ")) for line in lines})
    for place in (
        rf"(?:^  You +|^Repair |Your own password, )(?:{typed})\b",
        rf"(?:^You guess|^You've already guessed| you guessed) (?:{typed})\b",
        r"(?:^The computer guesses| computer guessed) \w+",
        r"^For \d+ edits?, you could have:\n(?: +\w+){1,4}$",
        r"^The cheapest repair, such as \w+ to \w+",  # This is in the ending of an earlier duel.
    ):
        text = re.sub(place, "", text, flags=re.M)
    return without_lineups(text)


def find(word, text):
    """Finds a word in any case, either way round, and with anything but keys between its own."""
    spelled = "|".join(r"[\W_]*".join(keys) for keys in (word, word[::-1]))
    # Letters alone can be part of an English word.
    return re.search(rf"\b(?:{spelled})\b" if word.isalpha() else spelled, text, re.I)


def check_secrecy(door):
    """Replays a finished duel or ladder, prying at every prompt, and checks what that prints."""
    secrets = revealed_in(door.transcript)
    seen, lines = door.transcript.removesuffix("".join(door.replies)), []
    for line, reply in zip(door.lines, door.replies):
        lines += [*prying_lines(seen, secrets), line]
        seen += reply

    transcript = door.replay(lines)
    endings = endings_in(transcript)
    assert endings and events_in(transcript) == events_in(door.transcript), transcript
    for ending in endings:
        early = without_fair_mentions(transcript[:ending.start], lines)
        for word in ending.computer.passwords():
            leak = find(word, early)
            assert not leak, f"{word} is shown early: {early[:leak.end() + 80][-400:]}"
