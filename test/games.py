"""Makes the saved games that the scripts begin from."""

import functools
import json
from pathlib import Path

SEED = 0x1A2B3C4D
WORDS = (Path(__file__).parent.parent / "site/src/words.txt").read_text().split()

# This is fullest_childhood, from site/src/helpers.tests.
LETTERS = "rsdolsepedoleamibd"
GAPS = [1, 0, 1, 0, 1, 7, 8, 7, 7, 7, 10, 11, 12, 14, 15, 7, 7, 13]


def strung(letters):
    return [{"serial": i, "letter": ord(letter)} for i, letter in enumerate(letters)]


def unfinished_game(charms, finds=(), offers="xyz"):
    offered = list(offers.encode()) if len(charms) < 21 else None
    game = {"seed": 1, "bracelet": {"charms": charms}, "finds": list(finds), "offers": offered}
    return json.dumps(game)


def game_with(letters, found):
    """Returns a game on these letters, in which the words were found at age 0."""
    return unfinished_game(strung(letters), [{"word": word, "age": 0} for word in found])


def can_spell(letters, word):
    """This shares nothing with the page's speller, so that one slip can't change both."""
    places = range(len(letters))
    for letter in word:
        near = {(place + step) % len(letters) for place in places for step in (-1, 0, 1)}
        places = [place for place in near if letters[place] == letter]
    return bool(places)


@functools.cache
def fullest_game():
    """Returns a finished game, in which each word was found as soon as it could be."""
    charms = strung("tea")
    years = ["tea"]
    for letter, gap in zip(LETTERS, GAPS):
        charms.insert(gap + 1, {"serial": len(charms), "letter": ord(letter)})
        years.append([chr(charm["letter"]) for charm in charms])
    finds = {}
    for age, letters in enumerate(years):
        for word in WORDS:
            if can_spell(letters, word):
                finds.setdefault(word, {"word": word, "age": age})
    assert len(finds) > 200
    game = {"seed": SEED, "bracelet": {"charms": charms}, "finds": list(finds.values())}
    return json.dumps(game | {"is_finished": True})


def fullest_at(age):
    """Returns the fullest game as it was on the morning of that birthday."""
    game = json.loads(fullest_game())
    charms = [charm for charm in game["bracelet"]["charms"] if charm["serial"] < age + 3]
    finds = [find for find in game["finds"] if find["age"] < age]
    return unfinished_game(charms, finds, offers="sxd")
