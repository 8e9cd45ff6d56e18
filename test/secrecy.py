"""Looks for the computer's passwords in all that's printed before their duel's ending."""
import re

from referee import distance, events_in

ENDING = re.compile(r"^=== (?:You win!|The computer wins|You slip away) =(?s:.+?)COMPUTER\n((?:.+\n)+)", re.M)
SCORE = re.compile(r"^  You +(\w+) +(\d+) edits? left", re.M)
LINEUP = re.compile(r"^The computer's password (?:can only be (\w+)\.|is one of .+:\n((?:(?: +\w+)+\n)+))", re.M)


def passwords_in(ending):
    """Returns the words in the computer's column."""
    return {word for row in ending[1].splitlines()[:-1] for word in re.findall(r"[a-z\d]{4,6}", row[13:22])}


def prying_lines(seen, secrets):
    """Returns lines for the prompt that `seen` ends with, which draw each answer and refusal there."""
    retired = sorted({word for ending in ENDING.finditer(seen) for word in passwords_in(ending)})
    prompt = seen.splitlines()[-1]
    if prompt.startswith("Invent a"):
        return ["help", "rules", "?", *retired]
    if prompt.startswith('Type "keep N"'):
        return ["help", "rules", "?", "keep 0"]

    questions = ["help", "menu", "rules", "suspects"]  # The scripts' players ask for hints themselves.
    if prompt.startswith("Repair "):
        own, edits_left = SCORE.findall(seen)[-1]
        too_far = [word for word in secrets if distance(own, word) > int(edits_left)]
        return [*questions, "?", "not stutter", own, *retired, *too_far]
    return [*questions, "?", "contain ?", "not contain ?", "guess", "guess ?", "length 9", "not length 9"]


def without_lineups(text):
    """A lineup may have the password, so long as it hides it among as many words as it should."""
    def check(lineup):
        count = re.findall(r"^  Computer .+ left, [a-z ]+([\d,]*)", text[:lineup.start()], re.M)[-1]
        assert len(set((lineup[1] or lineup[2]).split())) == min(int(count.replace(",", "") or 1), 45), lineup[0]
        return ""
    return LINEUP.sub(check, text)


def without_fair_mentions(text, lines):
    """Drops the words that are shown as suspects, hints, guesses or the player's own password."""
    typed = "|".join({re.escape(line.removeprefix("guess ")) for line in lines})
    for place in (
        rf"(?:^  You +|^Repair |Your own password, )(?:{typed})\b",
        rf"(?:^You guess|^You've already guessed| you guessed) (?:{typed})\b",
        r"(?:^The computer guesses| computer guessed) \w+",
        r"^For \d+ edits?, you could have:\n(?: +\w+){1,4}$",
        r"^The cheapest repair, such as \w+ to \w+",  # This is in the ending of an earlier duel.
    ):
        text = re.sub(place, "", text, flags=re.M)
    return without_lineups(text)


def find(word, text):
    """Finds a word in any case, either way round, and with anything but keys between its own."""
    spelled = "|".join(r"[\W_]*".join(keys) for keys in (word, word[::-1]))
    # Letters alone can be part of an English word.
    return re.search(rf"\b(?:{spelled})\b" if word.isalpha() else spelled, text, re.I)


def check_secrecy(door):
    """Replays a finished duel or ladder, prying at every prompt, and checks what that prints."""
    secrets = sorted({word for ending in ENDING.finditer(door.transcript) for word in passwords_in(ending)})
    seen, lines = door.transcript.removesuffix("".join(door.replies)), []
    for line, reply in zip(door.lines, door.replies):
        lines += [*prying_lines(seen, secrets), line]
        seen += reply

    transcript = door.replay(lines)
    endings = list(ENDING.finditer(transcript))
    assert endings and events_in(transcript) == events_in(door.transcript), transcript
    for ending in endings:
        early = without_fair_mentions(transcript[:ending.start()], lines)
        for word in passwords_in(ending):
            leak = find(word, early)
            assert not leak, f"{word} is shown early: {early[:leak.end() + 80][-400:]}"
