#!/usr/bin/env -S python3 -B
"""Kills the browser soon after each kind of move, and checks that the move is still there."""

import json
import time

import chromium
import harness

READ_GAME = """() =>
  [...document.querySelectorAll(".charm, .paper")].map((part) => part.textContent).join(" ")"""

CLICK_FIRST = """async (selector) => {
  while (!document.querySelector(selector)) await new Promise((resolve) => setTimeout(resolve, 20));
  document.querySelector(selector).click();
}"""

# A read waits for the writes before it, so a slow disk doesn't fail the test.
FINISH_WRITES = """async () => {
  for (const { name } of await indexedDB.databases()) {
    const opening = indexedDB.open(name);
    await new Promise((resolve) => (opening.onsuccess = resolve));
    for (const store of opening.result.objectStoreNames) {
      const counting = opening.result.transaction(store).objectStore(store).count();
      await new Promise((resolve) => (counting.onsuccess = resolve));
    }
  }
}"""


def expect_shown(tab, text):
    deadline = time.monotonic() + 20
    while text not in (shown := tab.call(READ_GAME)):
        assert time.monotonic() < deadline, f"{text!r} isn't in {shown!r}."
        time.sleep(0.05)


def find_a_word(tab):
    tab.click("T sun", "E heart", "A star", "Ring it")


def have_a_birthday(tab):
    for selector in (".sticky .primary", ".offer", ".gap"):
        tab.call(CLICK_FIRST, selector)
    tab.click("Add the charm")


def take_it_back(tab):
    tab.click("Take back this birthday")


def close_the_clasp(tab):
    tab.click("Close the clasp and listen", "Close it")


def start_over(tab):
    tab.click("Start over", "Begin again")


def test_every_move_outlasts_a_crash(address, disk):
    charms = [{"serial": i, "letter": letter} for i, letter in enumerate(b"tea" + b"q" * 17)]
    charms.insert(0, charms.pop())  # So the first gap doesn't part TEA.
    game = json.dumps({"seed": 1, "bracelet": {"charms": charms}, "offers": list(b"qxz")})
    prelude = f"localStorage.game ??= {json.dumps(game)};"
    shown = ""
    moves = (find_a_word, have_a_birthday, take_it_back, have_a_birthday, close_the_clasp, start_over)
    for move in moves:
        with chromium.launch(address, disk) as browser:
            tab = chromium.Tab(browser, None, prelude)
            expect_shown(tab, shown)
            print(move.__name__, flush=True)
            move(tab)
            time.sleep(2)
            tab.call(FINISH_WRITES)
            shown = tab.call(READ_GAME)

    # The record only shows at the end of a game that falls short of it.
    with chromium.launch(address, disk) as browser:
        # Without the prelude, the stand-in is a random new game, which may look like the saved one.
        tab = chromium.Tab(browser, None, prelude)
        expect_shown(tab, shown)
        for _ in range(18):
            have_a_birthday(tab)
        tab.click("Close the clasp and listen")
        if "Stuck?" in tab.call(READ_GAME):
            tab.click("Close it")
        expect_shown(tab, "Your longest medley had 1 word.")


def main(address):
    with chromium.new_disk() as disk:
        test_every_move_outlasts_a_crash(address, disk)


if __name__ == "__main__":
    harness.run(main)
