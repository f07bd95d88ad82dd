#!/usr/bin/env -S python3 -B
"""Fills the built page's box with over 100 bracelets of over 200 finds, and kills the browser."""

import base64
import json
import time
import zlib
from pathlib import Path

import chromium
import harness
from crash import CLICK_FIRST, FINISH_WRITES

BRACELETS = 102
SEED = 0x1A2B3C4D
WORDS = (Path(__file__).parent.parent / "site/src/words.txt").read_text().split()

# This is fullest_childhood, from site/src/helpers.tests.
CHOICES = zip("rsdolsepedoleamibd", [1, 0, 1, 0, 1, 7, 8, 7, 7, 7, 10, 11, 12, 14, 15, 7, 7, 13])

READ_NAMES = """async () => {
  while (!document.querySelector(".tile")) await new Promise((resolve) => setTimeout(resolve, 20));
  return [...document.querySelectorAll(".tile h3")].map((name) => name.textContent);
}"""


def can_spell(letters, word):
    places = range(len(letters))
    for letter in word:
        near = {(place + step) % len(letters) for place in places for step in (-1, 0, 1)}
        places = [place for place in near if letters[place] == letter]
    return bool(places)


def fullest_game():
    charms = [{"serial": i, "letter": letter} for i, letter in enumerate(b"tea")]
    years = ["tea"]
    for letter, gap in CHOICES:
        charms.insert(gap + 1, {"serial": len(charms), "letter": ord(letter)})
        years.append([chr(charm["letter"]) for charm in charms])
    finds = {}
    for age, letters in enumerate(years):
        for word in WORDS:
            if can_spell(letters, word):
                finds.setdefault(word, {"word": word, "age": age})
    assert len(finds) > 200
    game = {"seed": SEED, "bracelet": {"charms": charms}, "finds": list(finds.values())}
    return json.dumps(game | {"is_finished": True})


def numbered_gift(link, number):
    """Returns the link's fragment, with another seed and name."""
    parcel = base64.urlsafe_b64decode(link.split("#gift=")[1][:-8] + "==")
    parcel = parcel.replace(SEED.to_bytes(4, "little"), (SEED + number).to_bytes(4, "little"))
    body = base64.urlsafe_b64encode(parcel.replace(b"No. 000", b"No. %03d" % number)).rstrip(b"=")
    return f"gift={body.decode()}{zlib.crc32(body):08x}"


def open_latest(tab):
    tab.call(CLICK_FIRST, "[href='/#box']")
    tab.call(CLICK_FIRST, ".tile")


def rename(tab, name):
    tab.click("Rename")
    tab.wait_for_button("Save the name")
    tab.call("() => document.querySelector('dialog input').select()")
    tab.browser.send("Input.insertText", tab.session, text=name)
    tab.click("Save the name")


def test_a_full_box_outlasts_a_crash(address, disk):
    with chromium.launch(address, disk) as browser:
        tab = chromium.Tab(browser, None, f"localStorage.game ??= {json.dumps(fullest_game())};")
        open_latest(tab)
        rename(tab, "No. 000")
        tab.click("Give this bracelet")
        tab.wait_for_button("Done")
        link = tab.call("() => document.querySelector('textarea').value")
        assert len(link) < 2000, link
        tab.click("Done")

        for number in range(1, BRACELETS):
            start = time.monotonic()
            tab.call("(fragment) => (location.hash = fragment)", numbered_gift(link, number))
            tab.click("Keep it")
            names = tab.call(READ_NAMES)
        print(f"The last gift took {time.monotonic() - start:.2f} s to open and keep.")
        assert names == [f"No. {number:03d}" for number in reversed(range(BRACELETS))], names

        open_latest(tab)
        tab.click("Remove", "Remove it")
        open_latest(tab)
        rename(tab, "Renamed")
        time.sleep(2)
        tab.call(FINISH_WRITES)

    with chromium.launch(address + "#box", disk) as browser:
        tab = chromium.Tab(browser, None, "")
        after = tab.call(READ_NAMES)
        print(f"The box opened {tab.call('() => performance.now()') / 1000:.2f} s after the page.")
        assert after == ["Renamed"] + names[2:], after


def main(address):
    with chromium.new_disk() as disk:
        test_a_full_box_outlasts_a_crash(address, disk)


if __name__ == "__main__":
    harness.run(main)
