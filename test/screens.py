"""Reads the program's screens, for every script. referee.py reads the announcements for itself."""
import re
from collections import namedtuple

ENDING = re.compile(r"^=== (You win!|The computer wins|You slip away) =(?s:.+?)^(  YOU +)COMPUTER\n((?:.+\n)+)", re.M)
COMPUTER_COLUMN_WIDTH = 9
LINEUP = re.compile(r"^The computer's password (?:can only be (\w+)\.|is one of (.+):\n((?:(?: +\w+)+\n)+))", re.M)

Hint = namedtuple("Hint", "rule percent_broken cover")

# `rows` are the words as they're laid out. `is_whole` is whether no suspect is left out.
Lineup = namedtuple("Lineup", "words rows is_whole")

# `start` is where it begins in the text. `captions` has one for each of a column's `cells`.
Ending = namedtuple("Ending", "start title human computer captions")


class Column(namedtuple("Column", "original cells final balance")):
    """One side's history in an ending, with a cell for each rule and guess."""

    def repairs(self):
        """Returns each new password, with what it cost."""
        changes = [cell.split() for cell in self.cells if cell not in ("|", "BROKEN", "GUESSED")]
        return [(word, -int(cost)) for word, cost in changes]

    def passwords(self):
        return {self.original, self.final, *(word for word, _ in self.repairs())}


def keys_in(text):
    return "".join(re.findall(r"\[(.)\]", text))


def hinted_rules(text):
    rows = re.findall(r"^  (.+?)  +(\d+)% of suspects +([\d,]+)$", text, re.M)
    return [Hint(rule, int(percent), number(cover)) for rule, percent, cover in rows]


def hinted_repairs(text):
    return text.splitlines()[1].split()


def lineup_in(text):
    only, how_many, grid = LINEUP.match(text).groups()
    rows = [row.split() for row in (only or grid).splitlines()]
    return Lineup([word for row in rows for word in row], rows, bool(only) or how_many == "these")


def own_score(text):
    """Returns the player's password and edits left, from the last board."""
    password, edits_left = re.findall(r"^  You +(\w+) +(\d+) edits? left", text, re.M)[-1]
    return password, int(edits_left)


def suspect_count(text):
    """Returns how many words the computer hides among, on the last board."""
    return number(re.findall(r"^  Computer .+ left, [a-z ]+([\d,]*)", text, re.M)[-1] or "1")


def retired_in(text):
    return text.partition("retired:\n")[2].split("\n\n")[0].split()


def endings_in(text):
    return [read_ending(match) for match in ENDING.finditer(text)]


def read_ending(match):
    title, human_heading, table = match.groups()
    computer_at = len(human_heading)
    captions_at = computer_at + COMPUTER_COLUMN_WIDTH
    rows = table.splitlines()

    def column(start, end):
        original, *cells, final, balance = [row[start:end].strip() for row in rows]
        return Column(original, cells, final, balance)

    captions = [row[captions_at:] for row in rows[1:-2]]
    return Ending(match.start(), title, column(0, computer_at), column(computer_at, captions_at), captions)


def summary_in(text):
    """Returns the rival, the winner and how it was won, for each of a ladder's duels."""
    return re.findall(r"^  \d\. the (\w+) +won by (.+), (.+)$", text, re.M)


def number(text):
    return int(text.replace(",", ""))
